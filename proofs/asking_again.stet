// Shows that after an update's or a reset's first step, asking again gives all the others, and that
// a cut during a reset adds no steps.

part of durable

// A list in a running program has at most 2^48 items, but one in a proof has no limit. So a lemma
// that passes blocks to the real code has to say that a program could hold them, as any caller
// does.
spec fn DurableLayout.can_be_called_with(self, blocks: Blocks) -> Bool {
  @takes(blocks.first, blocks.second) and blocks.first.size <= 1 << 48
}

internal proof fn reset_resumes(
  layout: DurableLayout,
  before: Blocks,
  after: Blocks,
  steps: [Step],
  rest: [Step],
) {
  require layout.can_be_called_with(before)
  require steps == layout.reset(before.first, before.second), steps.size > 0
  require after == before.after_step(steps[0]), rest == layout.reset(after.first, after.second)
  claim rest == steps[1..]

  // Each call's steps follow from its blocks, so the rest of the proof needs no code.
  reset_has_its_steps(layout, before)
  reset_has_its_steps(layout, after)
  reset_steps_resume(layout, before, after, steps, rest)
}

spec fn DurableLayout.are_reset_steps(self, blocks: Blocks, steps: [Step]) -> Bool {
  last = blocks.current() else :second
  if @needs_hand_over(blocks) { return @hands_over(blocks, steps, last) }
  steps.size == @reset_size(blocks)
    and (@is_erased(blocks.cells(last.other())) or steps[0] == :erase(last.other()))
    and (@is_erased(blocks.cells(last)) or steps[steps.size - 1] == :erase(last))
}

proof fn reset_has_its_steps(layout: DurableLayout, blocks: Blocks) {
  require layout.can_be_called_with(blocks)
  claim layout.are_reset_steps(blocks, layout.reset(blocks.first, blocks.second))
}

proof fn reset_steps_resume(
  layout: DurableLayout,
  before: Blocks,
  after: Blocks,
  steps: [Step],
  rest: [Step],
) {
  require layout.takes(before.first, before.second),
    layout.are_reset_steps(before, steps),
    steps.size > 0
  require after == before.after_step(steps[0]), layout.are_reset_steps(after, rest)
  claim rest == steps[1..]

  prove layout.is_erased(repeated_byte(0, before.first.size))

  if steps[0] is :set(next, mark) {
    generation = before.next_generation(next)
    block.erased_block_takes_a_mark(layout.block_layout, before.cells(next), mark, generation)
    bitmap.mask_sets_its_cells(before.cells(next), mark)
    block.mark_alone_reads_zero(layout.block_layout, before.cells(next), after.cells(next))
    prove after.current() == next
  } else if steps.size == 4 {
    prove after.current() == before.current() and rest.size == 3
    if steps[1] is :set(_, mark) and rest[0] is :set(_, again) {
      bitmap.same_bytes(mark, again, 0, mark.size)
    }
  }
}

// How many steps a reset takes.
spec fn DurableLayout.reset_size(self, blocks: Blocks) -> Int {
  if blocks.current() is some(current) and @needs_hand_over(blocks) {
    return 3 + Int(not @is_erased(blocks.cells(current.other())))
  }

  Int(not @is_erased(blocks.first)) + Int(not @is_erased(blocks.second))
}

proof fn cut_first_step_adds_none(
  layout: DurableLayout,
  before: Blocks,
  steps: [Step],
  torn: Blocks,
) {
  require layout.takes(before.first, before.second), before.is_sound()
  require layout.are_reset_steps(before, steps), before.can_leave(steps, 0, torn)
  claim layout.reset_size(torn) <= layout.reset_size(before)

  target = target_of(steps[0])
  (cells, other) = (before.cells(target), before.cells(target.other()))
  prove before.after(steps[..0]) == before
  cut_spares_other_block(before, steps[0], torn)
  if steps[0] is :set(_, mark) {
    generation = before.next_generation(target)
    prove layout.block_layout.is_one_cell(mark, generation)
      and layout.is_erased(cells)
      and before.current() == target.other()
    bitmap.mask_sets_its_cells(cells, mark)
    if arrangement.cell(torn.cells(target), generation) {
      block.mark_alone_reads_zero(layout.block_layout, cells, torn.cells(target))
      prove every bit in 0..generations {
        arrangement.cell(torn.cells(target), bit) == (bit == generation)
      }

      prove torn.current() == target
    } else {
      bitmap.same_bytes(cells, torn.cells(target), 0, cells.size)
    }
  } else {
    prove every bit in 0..cells.size * 8 {
      if arrangement.cell(torn.cells(target), bit) { arrangement.cell(cells, bit) }
    }

    if layout.block_layout.spec_has_at_most_mark(cells) {
      block.mark_alone_reads_zero(layout.block_layout, cells, torn.cells(target))
    }

    prove torn.current() == before.current() or torn.current() is none
  }
}

internal proof fn cut_reset_adds_no_step(
  layout: DurableLayout,
  before: Blocks,
  steps: [Step],
  at: Size,
  torn: Blocks,
) {
  require layout.can_be_called_with(before), before.is_sound()
  require steps == layout.reset(before.first, before.second), before.can_leave(steps, at, torn)
  claim layout.reset(torn.first, torn.second).size <= steps.size - at
  decreases at

  if at == 0 {
    // Both resets take `reset_size` steps.
    reset_has_its_steps(layout, before)
    reset_has_its_steps(layout, torn)
    cut_first_step_adds_none(layout, before, steps, torn)
  } else {
    after = before.after_step(steps[0])
    prove before.can_leave(steps, 0, after)
    prove layout.survives_cut(before, steps, 0, after, 0)
    reset_resumes(layout, before, after, steps, layout.reset(after.first, after.second))
    first_step_comes_first(before, steps, at)
    cut_reset_adds_no_step(layout, after, steps[1..], at - 1, torn)
  }
}

internal proof fn update_resumes(
  layout: DurableLayout,
  before: Blocks,
  after: Blocks,
  value: u64,
  steps: [Step],
  rest: [Step],
) {
  require layout.can_be_called_with(before)
  require value <= largest(layout.bits())
  require steps == layout.update(before.first, before.second, value), steps.size > 0
  require after == before.after_step(steps[0]),
    rest == layout.update(after.first, after.second, value)
  claim rest == steps[1..]

  if steps.size == 1 {
    // The update is finished, so the blocks already read as the value.
    prove before.after(steps) == after
  } else if before.current() is some(current)
      and layout.block_layout.next_write(before.cells(current), value) is some(write) {
    prove are_steps_for(steps, write, current)
    block.next_write_resumes(
      layout.block_layout,
      write,
      layout.block_layout.next_write(after.cells(current), value),
      before.cells(current),
      value,
    )
  } else {
    prove steps == layout.move(before.first, before.second, value)
    move_resumes(layout, before, after, value, steps)
  }
}

proof fn move_resumes(
  layout: DurableLayout,
  before: Blocks,
  after: Blocks,
  value: u64,
  steps: [Step],
) {
  require layout.can_be_called_with(before)
  require value <= largest(layout.bits())
  require steps == layout.move(before.first, before.second, value), steps.size > 1
  require after == before.after_step(steps[0])
  claim after.current() == before.current()
  claim if before.current() is some(current) { after.cells(current) == before.cells(current) }
  claim layout.move(after.first, after.second, value) == steps[1..]

  next = layout.spec_next_block(before, value)
  draft = layout.block_layout.draft_mask(layout.cells_to_start(before, next, value), value)
  move_has_its_steps(layout, before, value)
  move_keeps_its_course(layout, before, after, steps, next, draft, value)

  again = layout.block_layout.draft_mask(layout.cells_to_start(after, next, value), value)
  rest = layout.move(after.first, after.second, value)
  move_has_its_steps(layout, after, value)
  same_takeover(layout, after, steps[1..], rest, next, again, value)
}

spec fn DurableLayout.spec_next_block(self, blocks: Blocks, value: u64) -> Block {
  if blocks.current() is some(current) { return current.other() }
  if @block_layout.spec_can_start(blocks.first, value) { :first } else { :second }
}

proof fn move_has_its_steps(layout: DurableLayout, blocks: Blocks, value: u64) {
  require layout.can_be_called_with(blocks), value <= largest(layout.bits())

  spec next = layout.spec_next_block(blocks, value)
  spec draft = layout.block_layout.draft_mask(layout.cells_to_start(blocks, next, value), value)
  claim layout.moves(blocks, layout.move(blocks.first, blocks.second, value), next, draft, value)
}

// After a move's first step, the others are a takeover by the same block. If that step was the
// draft, they have none.
proof fn move_keeps_its_course(
  layout: DurableLayout,
  before: Blocks,
  after: Blocks,
  steps: [Step],
  next: Block,
  draft: List<u8>?,
  value: u64,
) {
  require layout.takes(before.first, before.second), next == layout.spec_next_block(before, value)
  require layout.moves(before, steps, next, draft, value), steps.size > 1
  require after == before.after_step(steps[0])
  claim after.current() == before.current() and layout.spec_next_block(after, value) == next
  claim if before.current() is some(current) { after.cells(current) == before.cells(current) }
  claim not layout.needs_cancel(after, next, value)
  claim if layout.block_layout.spec_can_start(before.cells(next), value) {
    layout.takes_over_with(after, steps[1..], next, none, value)
  } else {
    layout.takes_over_with(after, steps[1..], next, draft, value)
      and layout.cells_to_start(after, next, value) == layout.cells_to_start(before, next, value)
  }

  if layout.block_layout.spec_can_start(before.cells(next), value) {
    block.draft_resumes(layout.block_layout, draft, before.cells(next), value)
  } else if layout.needs_cancel(before, next, value) {
    block.draft_is_canceled(layout.block_layout, before.cells(next.other()), mask_of(steps[0]))
  } else {
    prove layout.is_erased(after.cells(next))
  }
}

// The blocks and the draft settle all of a takeover's steps.
proof fn same_takeover(
  layout: DurableLayout,
  blocks: Blocks,
  a: [Step],
  b: [Step],
  next: Block,
  draft: List<u8>?,
  value: u64,
) {
  require layout.takes_over_with(blocks, a, next, draft, value)
  require layout.takes_over_with(blocks, b, next, draft, value)
  claim a == b

  (mark, again) = (mask_of(a[a.size - 1]), mask_of(b[b.size - 1]))
  bitmap.same_bytes(mark, again, 0, mark.size)
}
