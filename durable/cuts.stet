// Defines what a power cut can leave, and what it means to survive one, for the claims. None of
// this is compiled.

part of durable

// Neither mark has more than one cell set. That's true of erased blocks, and of all that updates
// and cuts can make of them, but perhaps not of another program's leftovers.
internal spec fn Blocks.is_sound(self) -> Bool {
  marks_set(@first) <= 1 and marks_set(@second) <= 1
}

internal spec fn DurableLayout.survives_cuts(
  self,
  before: Blocks,
  steps: [Step],
  value: u64,
) -> Bool {
  every at: Size, first: [u8], second: [u8] {
    @survives_cut(before, steps, at, Blocks { first, second }, value)
  }
}

// If a cut during step `at` can leave `torn`, that's sound, and reads as the old value or the new.
internal spec fn DurableLayout.survives_cut(
  self,
  before: Blocks,
  steps: [Step],
  at: Int,
  torn: Blocks,
  value: u64,
) -> Bool {
  opaque

  if not before.can_leave(steps, at, torn) { return true }
  torn.is_sound() and (@value_of(torn) == @value_of(before) or @value_of(torn) == value)
}

// The earlier steps are finished, and step `at` is cut.
internal spec fn Blocks.can_leave(self, steps: [Step], at: Int, torn: Blocks) -> Bool {
  0 <= at < steps.size and @after(steps[..at]).step_can_leave(steps[at], torn)
}

// The step has changed any subset of its bits.
spec fn Blocks.step_can_leave(self, step: Step, torn: Blocks) -> Bool {
  whole = @after_step(step)
  is_partway(@first, torn.first, whole.first) and is_partway(@second, torn.second, whole.second)
}
