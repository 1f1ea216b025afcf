part of durable

spec fn sets(step: Step, block: Block, mask: [u8]) -> Bool {
  step is :set(target, bits) and target == block and bits == mask
}

spec fn are_steps_for(steps: [Step], write: Write, block: Block) -> Bool {
  if write.prepare is some(mask) {
    steps.size == 2 and sets(steps[0], block, mask) and sets(steps[1], block, write.commit)
  } else {
    steps.size == 1 and sets(steps[0], block, write.commit)
  }
}

proof fn write_works(
  layout: DurableLayout,
  before: Blocks,
  steps: [Step],
  write: Write,
  target: Block,
  value: u64,
) {
  require are_steps_for(steps, write, target),
    layout.block.stores(write, before.cells(target), value)
  claim layout.can_follow(before, steps)
  claim before.after(steps) == before.with_cells(target, write.committed(before.cells(target)))

  prove before.after(steps[..0]) == before
  prove before.after(steps[..1]) == before.after_step(steps[0])
}

proof fn first_step_comes_first(before: Blocks, steps: [Step], count: Int) {
  require 1 <= count <= steps.size
  claim before.after(steps[..count]) == before.after_step(steps[0]).after(steps[1..][..count - 1])

  if count > 1 { first_step_comes_first(before, steps, count - 1) }
}

proof fn stay_works(
  layout: DurableLayout,
  before: Blocks,
  steps: [Step],
  write: Write,
  current: Block,
  value: u64,
) {
  require before.current() == current, are_steps_for(steps, write, current)
  require layout.block.continues(write, before.cells(current), value)
  claim layout.can_follow(before, steps) and layout.value_of(before.after(steps)) == value

  write_works(layout, before, steps, write, current, value)
}

proof fn move_works(
  layout: DurableLayout,
  before: Blocks,
  steps: [Step],
  write: Write,
  next: Block,
  generation: Int,
  value: u64,
) {
  require layout.takes(before.first, before.second), before.current() != next
  require before.first.size <= 1 << 48
  require if generation_of(before.cells(next.other())) is some(last) {
    generation == (last + 1) % generations
  }

  require every cells: [u8] {
    if layout.block.is_erased(cells) { layout.block.starts(write, cells, value, generation) }
  }

  require if layout.block.is_erased(before.cells(next)) {
    are_steps_for(steps, write, next)
  } else {
    steps.size > 0 and steps[0] == :erase(next) and are_steps_for(steps[1..], write, next)
  }

  claim layout.can_follow(before, steps) and layout.value_of(before.after(steps)) == value

  if layout.block.is_erased(before.cells(next)) {
    write_works(layout, before, steps, write, next, value)
  } else {
    erased = before.after_step(steps[0])
    prove layout.block.is_erased(erased.cells(next))
    write_works(layout, erased, steps[1..], write, next, value)
    prove every at in 1..steps.size {
      before.after(steps[..at]) == erased.after(steps[1..][..at - 1])
    } by {
      first_step_comes_first(before, steps, at)
    }

    first_step_comes_first(before, steps, steps.size)
  }
}
