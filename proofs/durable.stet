part of durable

spec fn target_of(step: Step) -> Block {
  match step {
    :set(block, _) | :erase(block) => block
  }
}

spec fn mask_of(step: Step) -> List<u8> {
  if step is :set(_, mask) { mask } else { [] }
}

spec fn sets(step: Step, block: Block, mask: [u8]) -> Bool {
  step is :set(target, bits) and target == block and bits == mask
}

spec fn are_steps_for(steps: [Step], write: Write, block: Block) -> Bool {
  if write.prepare is some(mask) {
    steps.size == 2 and sets(steps[0], block, mask) and sets(steps[1], block, write.commit)
  } else {
    steps.size == 1 and sets(steps[0], block, write.commit)
  }
}

proof fn write_works(
  layout: DurableLayout,
  before: Blocks,
  steps: [Step],
  write: Write,
  target: Block,
  value: u64,
) {
  require are_steps_for(steps, write, target),
    layout.block_layout.stores(write, before.cells(target), value)
  claim layout.can_follow(before, steps)
  claim before.after(steps) == before.with_cells(target, write.committed(before.cells(target)))

  prove before.after(steps[..0]) == before
}

proof fn cut_spares_other_block(before: Blocks, step: Step, torn: Blocks) {
  spec other = target_of(step).other()

  require before.step_can_leave(step, torn)

  claim torn.cells(other) == before.cells(other)

  bitmap.same_bytes(before.cells(other), torn.cells(other), 0, before.cells(other).size)
}

// After a cut of a write, its block reads as it did before the write, or as it would after it.
proof fn cut_write(
  layout: DurableLayout,
  before: Blocks,
  steps: [Step],
  write: Write,
  target: Block,
  value: u64,
  at: Int,
  torn: Blocks,
) {
  spec cells = before.cells(target)
  spec after = before.with_cells(target, write.committed(cells))

  require are_steps_for(steps, write, target),
    layout.block_layout.is_all_or_nothing(write, cells, torn.cells(target))
  require before.is_sound(), after.is_sound(), layout.value_of(after) == value

  claim layout.survives_cut(before, steps, at, torn, value)

  if before.can_leave(steps, at, torn) {
    prove before.after(steps[..0]) == before
    prove before.after(steps[..1]) == before.after_step(steps[0])
    cut_spares_other_block(before.after(steps[..at]), steps[at], torn)
    prove layout.block_layout.reads_alike(cells, torn.cells(target))
      or layout.block_layout.reads_alike(write.committed(cells), torn.cells(target))
  }
}

proof fn write_survives(
  layout: DurableLayout,
  before: Blocks,
  steps: [Step],
  write: Write,
  target: Block,
  value: u64,
) {
  spec after = before.with_cells(target, write.committed(before.cells(target)))

  require are_steps_for(steps, write, target),
    layout.block_layout.stores(write, before.cells(target), value)
  require before.is_sound(), after.is_sound(), layout.value_of(after) == value

  claim layout.survives_cuts(before, steps, value)

  prove every at: Size, first: [u8], second: [u8] {
    layout.survives_cut(before, steps, at, Blocks { first, second }, value)
  } by {
    cut_write(layout, before, steps, write, target, value, at, Blocks { first, second })
  }
}

// No read can see a step that leaves its block with no mark, if that block wasn't current. That
// goes for an erase, and for the cancel of a draft.
spec fn Blocks.hides(self, step: Step) -> Bool {
  @current() != target_of(step) and marks_set(@after_step(step).cells(target_of(step))) == 0
}

// The step's block is left with the generation that it had, or with none.
proof fn cut_hidden_step(layout: DurableLayout, before: Blocks, step: Step, torn: Blocks) {
  require before.is_sound(), before.hides(step), before.step_can_leave(step, torn)
  claim torn.is_sound() and layout.value_of(torn) == layout.value_of(before)

  cut_spares_other_block(before, step, torn)
}

proof fn first_step_comes_first(before: Blocks, steps: [Step], count: Int) {
  require 1 <= count <= steps.size
  claim before.after(steps[..count]) == before.after_step(steps[0]).after(steps[1..][..count - 1])

  if count > 1 { first_step_comes_first(before, steps, count - 1) }
}

proof fn hidden_step_can_go_first(
  layout: DurableLayout,
  before: Blocks,
  steps: [Step],
  value: u64,
) {
  require before.is_sound(), steps.size > 0, before.hides(steps[0])
  require layout.survives_cuts(before.after_step(steps[0]), steps[1..], value)
  claim layout.survives_cuts(before, steps, value)

  // A finished step is one of its own cuts, so the other steps start from the old value.
  after = before.after_step(steps[0])
  cut_hidden_step(layout, before, steps[0], after)
  prove every at: Size, first: [u8], second: [u8] {
    layout.survives_cut(before, steps, at, Blocks { first, second }, value)
  } by {
    torn = Blocks { first, second }
    if before.can_leave(steps, at, torn) {
      if at == 0 {
        // A cut of the hidden step leaves the old value.
        cut_hidden_step(layout, before, steps[0], torn)
      } else {
        first_step_comes_first(before, steps, at)
        prove layout.survives_cut(after, steps[1..], at - 1, torn, value)
      }
    }
  }
}

proof fn stay_works(
  layout: DurableLayout,
  before: Blocks,
  steps: [Step],
  write: Write,
  current: Block,
  value: u64,
) {
  require before.current() == current, are_steps_for(steps, write, current)
  require layout.block_layout.continues(write, before.cells(current), value)
  claim layout.can_follow(before, steps) and layout.value_of(before.after(steps)) == value
  claim if before.is_sound() { layout.survives_cuts(before, steps, value) }
  claim before.after(steps) == before.with_cells(current, write.committed(before.cells(current)))
  claim before.after(steps).current() == current and not has_erase(steps)

  write_works(layout, before, steps, write, current, value)
  if before.is_sound() { write_survives(layout, before, steps, write, current, value) }
}

// The generation that makes a block the newer of the two.
spec fn Blocks.next_generation(self, block: Block) -> Generation {
  if generation_of(@cells(block.other())) is some(last) { (last + 1) % generations } else { 0 }
}

// The steps are an erase if one is needed, the draft if there is one, and the next generation's
// mark.
spec fn DurableLayout.takes_over(
  self,
  before: Blocks,
  steps: [Step],
  next: Block,
  needs_erase: Bool,
  draft: List<u8>?,
) -> Bool {
  steps.last() is some(:set(_, mark))
    and @block_layout.is_one_cell(mark, before.next_generation(next))
    and (not needs_erase or steps[0] == :erase(next))
    and are_steps_for(steps[Int(needs_erase)..], Write { prepare: draft, commit: mark }, next)
}

// What a block holds when its draft is written, which is after its erase if it needs one.
spec fn DurableLayout.cells_to_start(self, before: Blocks, next: Block, value: u64) -> [u8] {
  cells = before.cells(next)
  if @block_layout.spec_can_start(cells, value) { cells } else { repeated_byte(0, @block_bytes()) }
}

// The steps have a block take over with the value, and erase it only if it can't start without.
spec fn DurableLayout.takes_over_with(
  self,
  before: Blocks,
  steps: [Step],
  next: Block,
  draft: List<u8>?,
  value: u64,
) -> Bool {
  needs_erase = not @block_layout.spec_can_start(before.cells(next), value)
  cells = @cells_to_start(before, next, value)
  @takes_over(before, steps, next, needs_erase, draft) and @block_layout.drafts(draft, cells, value)
}

proof fn takeover_works(
  layout: DurableLayout,
  before: Blocks,
  steps: [Step],
  next: Block,
  draft: List<u8>?,
  value: u64,
) {
  require layout.takes(before.first, before.second), before.current() != next
  require layout.takes_over_with(before, steps, next, draft, value)
  claim layout.can_follow(before, steps) and layout.value_of(before.after(steps)) == value
  claim if before.is_sound() { layout.survives_cuts(before, steps, value) }
  claim before.after(steps).current() == next
  claim before.after(steps).cells(next.other()) == before.cells(next.other())
  claim layout.reserve(before.after(steps)) == layout.writes() - 1

  needs_erase = not layout.block_layout.spec_can_start(before.cells(next), value)
  ready = if needs_erase { before.after_step(:erase(next)) } else { before }
  rest = if needs_erase { steps[1..] } else { steps }
  write = Write { prepare: draft, commit: mask_of(steps[steps.size - 1]) }
  block.mark_commits(
    layout.block_layout,
    write,
    ready.cells(next),
    value,
    before.next_generation(next),
  )
  write_works(layout, ready, rest, write, next, value)
  if needs_erase { first_step_comes_first(before, steps, steps.size) }
  if before.is_sound() {
    write_survives(layout, ready, rest, write, next, value)
    if needs_erase { hidden_step_can_go_first(layout, before, steps, value) }
  }
}

spec fn DurableLayout.needs_cancel(self, before: Blocks, next: Block, value: u64) -> Bool {
  not @block_layout.spec_can_start(before.cells(next), value)
    and @block_layout.spec_has_at_most_draft(before.cells(next.other()))
}

// The steps are a cancel if one is needed, and then a takeover.
spec fn DurableLayout.moves(
  self,
  before: Blocks,
  steps: [Step],
  next: Block,
  draft: List<u8>?,
  value: u64,
) -> Bool {
  if not @needs_cancel(before, next, value) {
    return @takes_over_with(before, steps, next, draft, value)
  }

  steps.first() is some(:set(target, mask))
    and target == next.other()
    and @block_layout.is_cancel(mask)
    and @takes_over_with(before, steps[1..], next, draft, value)
}

proof fn move_works(
  layout: DurableLayout,
  before: Blocks,
  steps: [Step],
  next: Block,
  draft: List<u8>?,
  value: u64,
) {
  require layout.takes(before.first, before.second), before.current() != next
  require layout.moves(before, steps, next, draft, value)

  spec after = before.after(steps)
  claim layout.can_follow(before, steps) and layout.value_of(after) == value
  claim if before.is_sound() { layout.survives_cuts(before, steps, value) }
  claim after.current() == next and layout.reserve(after) == layout.writes() - 1
  claim layout.erases_in_turn(before, steps)

  if layout.needs_cancel(before, next, value) {
    block.draft_is_canceled(layout.block_layout, before.cells(next.other()), mask_of(steps[0]))
    takeover_works(layout, before.after_step(steps[0]), steps[1..], next, draft, value)
    first_step_comes_first(before, steps, steps.size)
    if before.is_sound() { hidden_step_can_go_first(layout, before, steps, value) }
  } else {
    takeover_works(layout, before, steps, next, draft, value)
  }
}

// The other block takes over with no draft, and then both are erased.
spec fn DurableLayout.hands_over(self, before: Blocks, steps: [Step], current: Block) -> Bool {
  next = current.other()
  steps.size >= 3
    and @takes_over(before, steps[..steps.size - 2], next, not @is_erased(before.cells(next)), none)
    and steps[steps.size - 2] == :erase(current)
    and steps[steps.size - 1] == :erase(next)
}

proof fn hand_over_wipes(layout: DurableLayout, before: Blocks, steps: [Step], current: Block) {
  require layout.takes(before.first, before.second), before.current() == current
  require layout.hands_over(before, steps, current)
  claim layout.wipes(before, steps)

  next = current.other()
  at = steps.size - 3
  ready = if at == 0 { before } else { before.after_step(:erase(next)) }
  marked = ready.after_step(steps[at])
  prove before.after(steps[..0]) == before
  prove before.after(steps[..at]) == ready
  prove before.after(steps[..at + 1]) == marked
  prove before.after(steps[..at + 2]) == marked.after_step(:erase(current))
  prove layout.is_erased(repeated_byte(0, before.first.size))
  block.erased_block_takes_a_mark(
    layout.block_layout,
    ready.cells(next),
    mask_of(steps[at]),
    before.next_generation(next),
  )
}

// The value is the old one until the other block has its mark, and 0 from then on.
proof fn cut_hand_over(
  layout: DurableLayout,
  before: Blocks,
  steps: [Step],
  current: Block,
  at: Int,
  torn: Blocks,
) {
  spec next = current.other()

  require layout.takes(before.first, before.second), before.is_sound(), before.current() == current
  require layout.is_erased(before.cells(next)), layout.hands_over(before, steps, current)

  claim layout.survives_cut(before, steps, at, torn, 0)

  (mark, generation) = (mask_of(steps[0]), before.next_generation(next))
  marked = before.after_step(steps[0])
  block.erased_block_takes_a_mark(layout.block_layout, before.cells(next), mark, generation)
  bitmap.mask_sets_its_cells(before.cells(next), mark)
  block.mark_alone_reads_zero(layout.block_layout, before.cells(next), marked.cells(next))
  prove marked.is_sound() and marked.current() == next and layout.value_of(marked) == 0
  prove before.after(steps[..0]) == before
  prove before.after(steps[..1]) == marked
  if before.can_leave(steps, at, torn) {
    if at == 0 {
      cut_spares_other_block(before, steps[0], torn)
      block.mark_alone_reads_zero(layout.block_layout, before.cells(next), torn.cells(next))
    } else if at == 1 {
      cut_hidden_step(layout, marked, steps[1], torn)
    } else {
      prove before.after(steps[..2]) == marked.after_step(:erase(current))
      cut_spares_other_block(marked.after_step(:erase(current)), steps[2], torn)
      prove marks_set(torn.cells(current)) == 0
      block.mark_alone_reads_zero(layout.block_layout, before.cells(next), torn.cells(next))
      prove every bit in 0..generations {
        if arrangement.cell(torn.cells(next), bit) { bit == generation }
      }
    }
  }
}

proof fn hand_over_survives(layout: DurableLayout, before: Blocks, steps: [Step], current: Block) {
  require layout.takes(before.first, before.second), before.is_sound(), before.current() == current
  require layout.hands_over(before, steps, current)
  claim layout.survives_cuts(before, steps, 0)

  next = current.other()
  needs_erase = not layout.is_erased(before.cells(next))
  ready = if needs_erase { before.after_step(:erase(next)) } else { before }
  rest = if needs_erase { steps[1..] } else { steps }
  prove layout.is_erased(ready.cells(next))
  prove every at: Size, first: [u8], second: [u8] {
    layout.survives_cut(ready, rest, at, Blocks { first, second }, 0)
  } by {
    cut_hand_over(layout, ready, rest, current, at, Blocks { first, second })
  }

  if needs_erase { hidden_step_can_go_first(layout, before, steps, 0) }
}

// Blocks with no mark read as 0, and erasing them can't make one.
proof fn erasing_unmarked_blocks_survives(layout: DurableLayout, before: Blocks, steps: [Step]) {
  require before.is_sound(), before.current() is none, every step in steps { step is :erase(_) }
  claim layout.survives_cuts(before, steps, 0)
  decreases steps.size

  if steps.first() is some(:erase(next)) {
    erasing_unmarked_blocks_survives(layout, before.after_step(:erase(next)), steps[1..])
    hidden_step_can_go_first(layout, before, steps, 0)
  }
}

// A block that has only a mark reads as 0 through its own erase, once the other has no mark.
proof fn erasing_last_mark_survives(
  layout: DurableLayout,
  before: Blocks,
  steps: [Step],
  last: Block,
) {
  require before.is_sound(), layout.block_layout.spec_has_at_most_mark(before.cells(last))
  require marks_set(before.cells(last.other())) == 0, steps.size == 1, steps[0] == :erase(last)
  claim layout.survives_cuts(before, steps, 0)

  prove every at: Size, first: [u8], second: [u8] {
    layout.survives_cut(before, steps, at, Blocks { first, second }, 0)
  } by {
    torn = Blocks { first, second }
    if before.can_leave(steps, at, torn) {
      prove before.after(steps[..at]) == before
      block.mark_alone_reads_zero(layout.block_layout, before.cells(last), torn.cells(last))
    }
  }
}

// The steps of a reset that has nothing to hand over.
proof fn erase_used_blocks_survives(layout: DurableLayout, before: Blocks, steps: [Step]) {
  require before.is_sound(), every step in steps { step is :erase(_) }
  require if before.current() is some(last) {
    layout.block_layout.spec_has_at_most_mark(before.cells(last))
      and if layout.is_erased(before.cells(last.other())) {
        steps == [:erase(last)]
      } else {
        steps == [:erase(last.other()), :erase(last)]
      }
  }

  claim layout.survives_cuts(before, steps, 0)

  match before.current() {
    none => erasing_unmarked_blocks_survives(layout, before, steps)
    some(last) if steps.size == 1 => {
      // The other block is erased already.
      erasing_last_mark_survives(layout, before, steps, last)
    }
    some(last) => {
      erasing_last_mark_survives(layout, before.after_step(steps[0]), steps[1..], last)
      hidden_step_can_go_first(layout, before, steps, 0)
    }
  }
}

proof fn each_write_takes_a_cell(kind: Kind, bits: Width, writes: Writes) {
  claim bytes_for(kind, bits, writes) * 8 >= writes

  register.each_write_takes_a_cell(bits, writes.ceil_div(2))
  flag_set.each_write_takes_a_cell(bits, writes)
}

proof fn more_writes_take_more_bytes(kind: Kind, bits: Width, fewer: Writes, more: Writes) {
  require fewer <= more
  claim bytes_for(kind, bits, fewer) <= bytes_for(kind, bits, more)

  register.more_writes_take_more_cells(bits, fewer.ceil_div(2), more.ceil_div(2))
  flag_set.more_writes_take_more_cells(bits, fewer, more)
}
