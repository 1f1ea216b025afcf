// States the rules about several calls of a durable layout, for a device whose power can fail.

part of proved

pub data Device { first: List<u8>, second: List<u8> }

// An update whose power fails after some steps have finished. The next step only changes the bits
// that `landed` has. If there's no next step, the update isn't cut.
pub data Attempt { value: u64, finished: Size, landed: List<u8> }

// Starting from erased blocks, which read as 0, every attempt leaves the value that the blocks had
// just before it, or else its own.
pub fn survive_all(layout: DurableLayout, take device: Device, attempts: [Attempt]) -> Bool {
  proved require layout.is_erased(device.first), layout.is_erased(device.second)
  require every attempt in attempts {
    attempt.value <= bitmap.largest(layout.bits()) and attempt.landed.size == layout.block_bytes()
  }

  claim succeeds and result

  if layout.read(device.first, device.second) != 0 { return false }
  for attempt in attempts {
    invariant layout.takes(device.first, device.second) and device.blocks().is_sound()

    before = layout.read(device.first, device.second)
    device.make(layout, attempt)
    after = layout.read(device.first, device.second)
    if after != before and after != attempt.value { return false }
  }

  true
}

fn Device.make(edit self, layout: DurableLayout, attempt: Attempt) {
  proved require layout.takes(@first, @second), @blocks().is_sound()
  require attempt.value <= bitmap.largest(layout.bits()), attempt.landed.size == @first.size
  claim succeeds and layout.takes(@first, @second) and @blocks().is_sound()
  claim layout.value(@first, @second) == attempt.value
    or layout.value(@first, @second) == layout.value(old @first, old @second)

  spec before = @blocks()
  steps = layout.update(@first, @second, attempt.value)
  if steps.is_empty() { return }
  last = min(attempt.finished, steps.size - 1)
  @carry_out(steps[..last])
  if last == attempt.finished { @cut(steps[last], attempt.landed) } else { @finish(steps[last]) }
  prove before.can_leave(steps, last, @blocks())
  prove layout.survives_cut(before, steps, last, @blocks(), attempt.value)
}

fn Device.carry_out(edit self, steps: [Step]) {
  require @second.size == @first.size
  proved require every step in steps { is_sized(step, @first.size) }
  claim @first.size == old @first.size and @second.size == @first.size
  claim @blocks() == (old self).blocks().after(steps)

  for at, step in steps {
    invariant @blocks() == (old self).blocks().after(steps[..at])

    @finish(step)
  }
}

fn Device.finish(edit self, step: Step) {
  require @second.size == @first.size
  proved require is_sized(step, @first.size)
  claim @first.size == old @first.size and @second.size == @first.size
  claim @blocks() == (old self).blocks().after_step(step)

  match step {
    :set(:first, mask) => set_bits(edit @first, mask)
    :set(:second, mask) => set_bits(edit @second, mask)
    :erase(:first) => @first.fill(0)
    :erase(:second) => @second.fill(0)
  }
}

fn Device.cut(edit self, step: Step, landed: [u8]) {
  require @second.size == @first.size, landed.size == @first.size
  proved require is_sized(step, @first.size)

  spec whole = (old self).blocks().after_step(step)
  claim is_partway(old @first, @first, whole.first)
    and is_partway(old @second, @second, whole.second)

  var finished = copy self
  finished.finish(step)
  @first = mixed(@first, finished.first, landed)
  @second = mixed(@second, finished.second, landed)
}

fn mixed(before: [u8], after: [u8], landed: [u8]) -> List<u8> {
  require after.size == before.size, landed.size == before.size
  claim is_partway(before, result, after)

  List.filled_by(before.size, at => (after[at] & landed[at]) | (before[at] & ~landed[at]))
}

spec fn Device.blocks(self) -> Blocks { Blocks { first: @first, second: @second } }

spec fn is_sized(step: Step, bytes: Int) -> Bool {
  if step is :set(_, mask) { mask.size == bytes } else { true }
}
