// Shows that after an update's or a reset's first step, asking again gives all the others, and that
// a cut during a reset adds no steps.

part of durable

// A list in a running program has at most 2^48 items, but one in a proof has no limit. So a lemma
// that passes blocks to the real code has to say that a program could hold them, as any caller
// does.
spec fn DurableLayout.can_be_called_with(self, blocks: Blocks) -> Bool {
  @takes(blocks.first, blocks.second) and blocks.first.size <= 1 << 48
}

internal proof fn reset_resumes(
  layout: DurableLayout,
  before: Blocks,
  after: Blocks,
  steps: [Step],
  rest: [Step],
) {
  require layout.can_be_called_with(before)
  require steps == layout.reset(before.first, before.second), steps.size > 0
  require after == before.after_step(steps[0]), rest == layout.reset(after.first, after.second)
  claim rest == steps[1..]

  // Each call's steps follow from its blocks, so the rest of the proof needs no code.
  reset_has_its_steps(layout, before)
  reset_has_its_steps(layout, after)
  reset_steps_resume(layout, before, after, steps, rest)
}

spec fn DurableLayout.are_reset_steps(self, blocks: Blocks, steps: [Step]) -> Bool {
  last = blocks.current() else :second
  if blocks.current() is not none and not @block_layout.spec_has_at_most_mark(blocks.cells(last)) {
    return generation_of(blocks.cells(last)) is some(generation)
      and steps.size >= 3
      and steps[steps.size - 3] is :set(_, mark)
      and @block_layout.is_one_cell(mark, (generation + 1) % generations)
      and @hands_over(blocks, steps, last, mark)
  }

  steps.size == @reset_size(blocks)
    and (@is_erased(blocks.cells(last.other())) or steps[0] == :erase(last.other()))
    and (@is_erased(blocks.cells(last)) or steps[steps.size - 1] == :erase(last))
}

proof fn reset_has_its_steps(layout: DurableLayout, blocks: Blocks) {
  require layout.can_be_called_with(blocks)
  claim layout.are_reset_steps(blocks, layout.reset(blocks.first, blocks.second))
}

proof fn reset_steps_resume(
  layout: DurableLayout,
  before: Blocks,
  after: Blocks,
  steps: [Step],
  rest: [Step],
) {
  require layout.takes(before.first, before.second),
    layout.are_reset_steps(before, steps),
    steps.size > 0
  require after == before.after_step(steps[0]), layout.are_reset_steps(after, rest)
  claim rest == steps[1..]

  prove layout.is_erased(repeated_byte(0, before.first.size))

  if steps[0] is :set(next, mark) {
    generation = ((generation_of(before.cells(next.other())) else 0) + 1) % generations
    block.erased_block_takes_a_mark(layout.block_layout, before.cells(next), mark, generation)
    bitmap.mask_sets_its_cells(before.cells(next), mark)
    block.mark_alone_reads_zero(layout.block_layout, before.cells(next), after.cells(next))
    prove after.current() == next
  } else if steps.size == 4 {
    prove after.current() == before.current() and rest.size == 3
    if steps[1] is :set(_, mark) and rest[0] is :set(_, again) {
      bitmap.same_bytes(mark, again, 0, mark.size)
    }
  }
}

// How many steps a reset takes.
spec fn DurableLayout.reset_size(self, blocks: Blocks) -> Int {
  if blocks.current() is some(current)
      and not @block_layout.spec_has_at_most_mark(blocks.cells(current)) {
    return 3 + Int(not @is_erased(blocks.cells(current.other())))
  }

  Int(not @is_erased(blocks.first)) + Int(not @is_erased(blocks.second))
}

proof fn cut_first_step_adds_none(
  layout: DurableLayout,
  before: Blocks,
  steps: [Step],
  torn: Blocks,
) {
  require layout.takes(before.first, before.second), before.is_sound()
  require layout.are_reset_steps(before, steps), before.can_leave(steps, 0, torn)
  claim layout.reset_size(torn) <= layout.reset_size(before)

  target = target_of(steps[0])
  (cells, other) = (before.cells(target), before.cells(target.other()))
  prove before.after(steps[..0]) == before
  cut_spares_other_block(before, steps[0], torn)
  if steps[0] is :set(_, mark) {
    generation = ((generation_of(other) else 0) + 1) % generations
    prove layout.block_layout.is_one_cell(mark, generation)
      and layout.is_erased(cells)
      and before.current() == target.other()
    bitmap.mask_sets_its_cells(cells, mark)
    if arrangement.cell(torn.cells(target), generation) {
      block.mark_alone_reads_zero(layout.block_layout, cells, torn.cells(target))
      prove every bit in 0..generations {
        arrangement.cell(torn.cells(target), bit) == (bit == generation)
      }

      prove torn.current() == target
    } else {
      bitmap.same_bytes(cells, torn.cells(target), 0, cells.size)
    }
  } else {
    prove every bit in 0..cells.size * 8 {
      if arrangement.cell(torn.cells(target), bit) { arrangement.cell(cells, bit) }
    }

    if layout.block_layout.spec_has_at_most_mark(cells) {
      block.mark_alone_reads_zero(layout.block_layout, cells, torn.cells(target))
    }

    prove torn.current() == before.current() or torn.current() is none
  }
}

internal proof fn cut_reset_adds_no_step(
  layout: DurableLayout,
  before: Blocks,
  steps: [Step],
  at: Size,
  torn: Blocks,
) {
  require layout.can_be_called_with(before), before.is_sound()
  require steps == layout.reset(before.first, before.second), before.can_leave(steps, at, torn)
  claim layout.reset(torn.first, torn.second).size <= steps.size - at
  decreases at

  if at == 0 {
    // Both resets take `reset_size` steps.
    reset_has_its_steps(layout, before)
    reset_has_its_steps(layout, torn)
    cut_first_step_adds_none(layout, before, steps, torn)
  } else {
    after = before.after_step(steps[0])
    prove before.can_leave(steps, 0, after)
    prove layout.survives_cut(before, steps, 0, after, 0)
    reset_resumes(layout, before, after, steps, layout.reset(after.first, after.second))
    first_step_comes_first(before, steps, at)
    cut_reset_adds_no_step(layout, after, steps[1..], at - 1, torn)
  }
}

internal proof fn update_resumes(
  layout: DurableLayout,
  before: Blocks,
  after: Blocks,
  value: u64,
  steps: [Step],
  rest: [Step],
) {
  require layout.can_be_called_with(before)
  require value <= largest(layout.bits())
  require steps == layout.update(before.first, before.second, value), steps.size > 0
  require after == before.after_step(steps[0]),
    rest == layout.update(after.first, after.second, value)
  claim rest == steps[1..]

  if steps.size == 1 {
    // The update is finished, so the blocks already read as the value.
    prove before.after(steps) == after
  } else if before.current() is some(current)
      and layout.block_layout.next_write(before.cells(current), value) is some(write) {
    prove are_steps_for(steps, write, current)
    block.next_write_resumes(
      layout.block_layout,
      write,
      layout.block_layout.next_write(after.cells(current), value),
      before.cells(current),
      value,
    )
  } else {
    prove steps == layout.move(before.first, before.second, value)
    move_resumes(layout, before, after, value, steps)
  }
}

proof fn move_resumes(
  layout: DurableLayout,
  before: Blocks,
  after: Blocks,
  value: u64,
  steps: [Step],
) {
  require layout.can_be_called_with(before)
  require value <= largest(layout.bits())
  require steps == layout.move(before.first, before.second, value), steps.size > 1
  require after == before.after_step(steps[0])
  claim after.current() == before.current()
  claim if before.current() is some(current) { after.cells(current) == before.cells(current) }
  claim layout.move(after.first, after.second, value) == steps[1..]

  next = layout.next_block(before.first, before.second, value)
  (cells, other) = (before.cells(next), before.cells(next.other()))
  generation = generation_after(read_generation(other))
  if layout.block_layout.spec_can_start(cells, value) {
    write = layout.block_layout.first_write(cells, value, generation)
    prove are_steps_for(steps, write, next)
    block.first_write_resumes(layout.block_layout, write, write, cells, value, generation)
    rest = layout.block_layout.first_write(after.cells(next), value, generation)
    block.first_write_resumes(layout.block_layout, write, rest, cells, value, generation)
  } else if layout.block_layout.spec_has_at_most_draft(other) {
    block.draft_is_canceled(layout.block_layout, other, layout.block_layout.cancel_mask())
  } else {
    prove after.cells(next) == layout.erased()
  }

  prove layout.next_block(after.first, after.second, value) == next
}
