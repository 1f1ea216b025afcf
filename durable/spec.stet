// Defines what the blocks hold, and what finished steps do to them, for the claims. None of this is
// compiled.

part of durable

// Both blocks are the layout's size.
pub spec fn DurableLayout.takes(self, first: [u8], second: [u8]) -> Bool {
  first.size == @block_bytes() and second.size == @block_bytes()
}

spec fn DurableLayout.is_first_misfit(self, wrong: WrongSize, first: [u8], second: [u8]) -> Bool {
  wrong.expected == @block_bytes()
    and wrong.given == if first.size != @block_bytes() { first.size } else { second.size }
}

// A block's cells are all clear. Its spare bits may hold anything.
pub spec fn DurableLayout.is_erased(self, cells: [u8]) -> Bool {
  @block_layout.spec_is_erased(cells)
}

// What `read` returns.
pub spec fn DurableLayout.value(self, first: [u8], second: [u8]) -> u64 {
  cells = arrangement.newer_block(first, second) else return 0
  @block_layout.value(cells)
}

// What the two blocks hold.
internal spec data Blocks { first: List<u8>, second: List<u8> }

internal spec fn DurableLayout.value_of(self, blocks: Blocks) -> u64 {
  @value(blocks.first, blocks.second)
}

internal spec fn Blocks.cells(self, block: Block) -> [u8] {
  if block == :first { @first } else { @second }
}

internal spec fn Blocks.after(self, steps: [Step]) -> Blocks {
  last = steps.last() else return self
  @after(steps[..steps.size - 1]).after_step(last)
}

internal spec fn Blocks.after_step(self, step: Step) -> Blocks {
  match step {
    :set(block, mask) => @with_cells(block, with_bits(@cells(block), mask))
    :erase(block) => @with_cells(block, repeated_byte(0, @cells(block).size))
  }
}

spec fn Blocks.with_cells(self, block: Block, cells: [u8]) -> Blocks {
  if block == :first { Blocks { ..self, first: cells } } else { Blocks { ..self, second: cells } }
}

// Each mask has only cells that are clear when its turn comes.
internal spec fn DurableLayout.can_follow(self, blocks: Blocks, steps: [Step]) -> Bool {
  every at, step in steps {
    if step is :set(block, mask) {
      @block_layout.can_set(blocks.after(steps[..at]).cells(block), mask)
    }
  }
}

// The steps leave both blocks erased, and none of them erases a block that's erased by then.
internal spec fn DurableLayout.wipes(self, before: Blocks, steps: [Step]) -> Bool {
  after = before.after(steps)
  @can_follow(before, steps)
    and @is_erased(after.first)
    and @is_erased(after.second)
    and every at, step in steps {
      if step is :erase(block) { not @is_erased(before.after(steps[..at]).cells(block)) }
    }
}

// The block that holds the value.
internal spec fn Blocks.current(self) -> Block? {
  match (generation_of(@first), generation_of(@second)) {
    (none, none) => none
    (some(_), none) => :first
    (none, some(_)) => :second
    (some(a), some(b)) => if b == (a + 1) % generations { :second } else { :first }
  }
}

// The current block has more than a mark, so a reset can't just erase it.
spec fn DurableLayout.needs_hand_over(self, blocks: Blocks) -> Bool {
  blocks.current() is some(current)
    and not @block_layout.spec_has_at_most_mark(blocks.cells(current))
}

// How many writes a change of value counts as, unless it's the first in a block.
pub spec fn DurableLayout.cost(self, from: u64, to: u64) -> Int {
  @block_layout.slot_layout.cost(from, to)
}

// What `writes_left` returns.
internal spec fn DurableLayout.reserve(self, blocks: Blocks) -> Int {
  if blocks.current() is some(current) { return @block_layout.reserve(blocks.cells(current)) }
  if @is_erased(blocks.first) or @is_erased(blocks.second) { @writes() } else { 0 }
}

// Three steps are enough to erase a block, write a draft and mark it. A fourth cancels a draft in
// the other block, and only goes with an erase. So both blocks are used, and neither has the value,
// since a draft has no mark and the current block is never the one to erase.
spec fn DurableLayout.most_steps(self, blocks: Blocks) -> Int {
  is_used = not @is_erased(blocks.first) and not @is_erased(blocks.second)
  if is_used and blocks.current() is none { 4 } else { 3 }
}

internal spec fn has_erase(steps: [Step]) -> Bool {
  any step in steps { step is :erase(_) }
}

// An update takes no more than its cost from the reserve, and only erases if that's short. One that
// erases, or is the first of all, counts as a single write in a new block.
internal spec fn DurableLayout.spends_fairly(
  self,
  before: Blocks,
  steps: [Step],
  value: u64,
) -> Bool {
  cost = if before.current() is none { Int(value != 0) } else { @cost(@value_of(before), value) }
  left = @reserve(before.after(steps))
  is_first = has_erase(steps) or (before.current() is none and steps.size > 0)
  left >= @reserve(before) - cost
    and (not has_erase(steps) or @reserve(before) < cost)
    and (not is_first or left == @writes() - 1)
}

// An erase passes the turn to the other block, and nothing else moves it.
internal spec fn DurableLayout.erases_in_turn(self, before: Blocks, steps: [Step]) -> Bool {
  after = before.after(steps)
  if not has_erase(steps) {
    return @turn(before) is none or @turn(after) == @turn(before)
  }

  every step in steps {
    if step is :erase(block) {
      @turn(before) != block.other() and @turn(after) == block.other()
    }
  }
}

// The block that the next move has to erase, if that's settled.
internal spec fn DurableLayout.turn(self, blocks: Blocks) -> Block? {
  current = try blocks.current()
  if @block_layout.spec_has_at_most_draft(blocks.cells(current.other())) {
    none
  } else {
    current.other()
  }
}
