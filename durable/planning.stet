// Works out the steps of an update or a reset.
//
// A caller may stop between two steps and ask again, so each plan has to recognize what its own
// earlier steps left: a block with the value but no mark, or in a reset one with only a mark.

part of durable

// In a small layout, it saves time to make room for this many steps at the start.
const longest_plan = 4

// The steps that start the next block with a value.
fn DurableLayout.move(self, first: [u8], second: [u8], value: u64) -> List<Step> {
  require first.size == @block_bytes(), second.size == first.size, value <= largest(@bits())

  spec before = Blocks { first, second }
  claim succeeds and 1 <= result.size <= @most_steps(before)
  claim succeeds and result.count(step => step is :erase(_)) <= 1
  claim succeeds and @can_follow(before, result) and @value_of(before.after(result)) == value
  claim if succeeds and before.is_sound() { @survives_cuts(before, result, value) }
  claim succeeds and @reserve(before.after(result)) == @writes() - 1
  claim succeeds and @erases_in_turn(before, result)
  claim if succeeds and has_erase(result) and before.current() is none { @reserve(before) == 0 }

  next = @next_block(first, second, value)
  (cells, other) = (next.of(first, second), next.other().of(first, second))
  needs_erase = not @block_layout.can_start(cells, value)
  draft = @block_layout.draft_mask(if needs_erase { @erased() } else { cells }, value)
  spec planned = draft  // The steps take the mask, but the proof still needs it.

  // A cancel is only needed when neither block has a value and neither can start this one, as after
  // two unfinished first writes. The second is then erased while the first may hold a draft. If a
  // later move took that draft up, the first would miss its turn, and the second be erased again.
  needs_cancel = needs_erase and @block_layout.has_at_most_draft(other)

  var steps = List<Step>()
  steps.reserve(longest_plan)
  if needs_cancel { steps.push(:set(next.other(), @block_layout.cancel_mask())) }
  @add_takeover(edit steps, first, second, next, needs_erase, draft)
  proof move_works(self, before, steps, next, planned, value)
  steps
}

// The block that the value would move to. If either would do, it avoids an erase if it can.
fn DurableLayout.next_block(self, first: [u8], second: [u8], value: u64) -> Block {
  require first.size == @block_bytes(), second.size == first.size

  if current_block(first, second) is some(current) { return current.other() }
  if @block_layout.can_start(first, value) { :first } else { :second }
}

// The steps of a reset, if the current block has more than a mark. A cut erase of that block could
// leave any value. So the other takes over first, with nothing in it but a mark. That reads as 0,
// however its own erase is cut.
fn DurableLayout.hand_over_and_erase(
  self,
  first: [u8],
  second: [u8],
  current: Block,
) -> List<Step> {
  require first.size == @block_bytes(), second.size == first.size

  spec before = Blocks { first, second }
  proved require before.current() == current
  claim @hands_over(before, result, current)
  claim 1 <= result.size <= 4 and @wipes(before, result)
  claim if before.is_sound() { @survives_cuts(before, result, 0) }

  next = current.other()
  needs_erase = not @block_layout.is_erased(next.of(first, second))
  var steps = List<Step>()
  steps.reserve(longest_plan)
  @add_takeover(edit steps, first, second, next, needs_erase, draft: none)
  steps.push(:erase(current))
  steps.push(:erase(next))
  proof {
    hand_over_wipes(self, before, steps, current)
    if before.is_sound() { hand_over_survives(self, before, steps, current) }
  }

  steps
}

// The steps of a reset that has nothing to hand over. If a block is current, it has only a mark. It
// goes last, or the other's value could come back.
fn DurableLayout.erase_used_blocks(self, first: [u8], second: [u8], current: Block?) -> List<Step> {
  require first.size == @block_bytes(), second.size == first.size

  spec before = Blocks { first, second }
  proved require before.current() == current
  claim result.size <= 2 and @wipes(before, result)
  claim if before.is_sound() and not @needs_hand_over(before) { @survives_cuts(before, result, 0) }

  last = current else :second
  earlier = last.other()
  var steps = List<Step>()
  if not @block_layout.is_erased(earlier.of(first, second)) { steps.push(:erase(earlier)) }
  if not @block_layout.is_erased(last.of(first, second)) { steps.push(:erase(last)) }
  proof {
    prove before.after(steps[..0]) == before
    prove @is_erased(repeated_byte(0, first.size))
    if before.is_sound() and not @needs_hand_over(before) {
      erase_used_blocks_survives(self, before, steps)
    }
  }

  steps
}

// Adds the steps that make a block current, for a move or a reset. No read sees any but the last,
// which marks it with the generation after the other block's.
fn DurableLayout.add_takeover(
  self,
  edit steps: List<Step>,
  first: [u8],
  second: [u8],
  next: Block,
  needs_erase: Bool,
  take draft: List<u8>?,
) {
  require first.size == @block_bytes(), second.size == first.size
  claim (old steps).is_prefix_of(steps)
  claim @takes_over(Blocks { first, second }, steps[(old steps).size..], next, needs_erase, draft)

  generation = generation_after(read_generation(next.other().of(first, second)))
  if needs_erase { steps.push(:erase(next)) }
  if take draft is some(mask) { steps.push(:set(next, mask)) }
  steps.push(:set(next, @block_layout.mark_mask(generation)))
}

// The steps of an update that stays in the current block.
fn steps_for(take write: Write, block: Block) -> List<Step> {
  claim are_steps_for(result, write, block)

  Write { prepare, commit } = take write
  match take prepare {
    some(mask) => [:set(block, mask), :set(block, commit)]
    none => [:set(block, commit)]
  }
}
