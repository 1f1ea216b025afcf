// Works out the steps of an update or a reset.
//
// A caller may stop between two steps and ask again, so each plan has to recognize what its own
// earlier steps left: a block with the value but no mark, or in a reset one with only a mark.

part of durable

// A cut erase of the current block could leave any value. So the other block takes over first, with
// nothing in it but a mark. That reads as 0, however its own erase is cut.
fn DurableLayout.hand_over_and_erase(
  self,
  first: [u8],
  second: [u8],
  current: Block,
) -> List<Step> {
  require first.size == @block_bytes(), second.size == first.size

  spec before = Blocks { first, second }
  proved require before.current() == current
  claim 1 <= result.size <= 4 and @wipes(before, result)
  claim if before.is_sound() { @survives_cuts(before, result, 0) }

  next = current.other()
  generation = generation_after(read_generation(current.of(first, second)))
  mark = @block_layout.mark_mask(generation)
  spec planned = mark
  var steps: List<Step> = [:set(next, mark), :erase(current), :erase(next)]
  if not @block_layout.is_erased(next.of(first, second)) { steps.insert(0, :erase(next)) }
  proof hand_over_wipes(self, before, steps, current, planned, generation)
  proof if before.is_sound() {
    hand_over_survives(self, before, steps, current, planned, generation)
  }

  steps
}

// The steps that start the next block with a value.
fn DurableLayout.move(self, first: [u8], second: [u8], value: u64) -> List<Step> {
  require first.size == @block_bytes(), second.size == first.size, value <= largest(@bits())

  spec before = Blocks { first, second }
  claim succeeds and 1 <= result.size <= @most_steps(before)
  claim succeeds and result.count(step => step is :erase(_)) <= 1
  claim succeeds and @can_follow(before, result) and @value_of(before.after(result)) == value
  claim if succeeds and before.is_sound() { @survives_cuts(before, result, value) }
  claim succeeds and @reserve(before.after(result)) == @writes() - 1
  claim succeeds and @erases_in_turn(before, result)
  claim if succeeds and has_erase(result) and before.current() is none { @reserve(before) == 0 }

  next = @next_block(first, second, value)
  (cells, other) = (next.of(first, second), next.other().of(first, second))
  generation = generation_after(read_generation(other))
  needs_erase = not @block_layout.can_start(cells, value)
  write = @block_layout.first_write(if needs_erase { @erased() } else { cells }, value, generation)
  spec planned = write
  var steps = steps_for(write, next)
  if needs_erase { steps.insert(0, :erase(next)) }

  // The other block's erase comes next, and it would miss that turn if a move took up its draft.
  if needs_erase and @block_layout.has_at_most_draft(other) {
    steps.insert(0, :set(next.other(), @block_layout.cancel_mask()))
    proof {
      block.draft_is_canceled(@block_layout, other, @block_layout.cancel_mask())
      move_works(self, before.after_step(steps[0]), steps[1..], planned, next, generation, value)
      cancel_works(self, before, steps, next.other(), @block_layout.cancel_mask(), value)
    }

    return steps
  }

  proof move_works(self, before, steps, planned, next, generation, value)
  steps
}

fn steps_for(take write: Write, block: Block) -> List<Step> {
  claim are_steps_for(result, write, block)

  Write { prepare, commit } = take write
  match take prepare {
    some(mask) => [:set(block, mask), :set(block, commit)]
    none => [:set(block, commit)]
  }
}

// The block that the value would move to. If either would do, it avoids an erase if it can.
fn DurableLayout.next_block(self, first: [u8], second: [u8], value: u64) -> Block {
  require first.size == @block_bytes(), second.size == first.size

  if current_block(first, second) is some(current) { return current.other() }
  if @block_layout.can_start(first, value) { :first } else { :second }
}
