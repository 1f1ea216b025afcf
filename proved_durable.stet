// States the rules about several calls of a durable layout, for a device whose power can fail.

part of proved

pub data Device { first: List<u8>, second: List<u8> }

// A reset is an update to 0.
pub type Change = write(u64) | reset

pub fn Change.value(self) -> u64 {
  if self is :write(value) { value } else { 0 }
}

// An update whose power fails after some steps have finished. The next step only changes the bits
// that `landed` has. If there's no next step, the update isn't cut.
pub data Attempt { change: Change, finished: Size, landed: List<u8> }

// Starting from erased blocks, which read as 0, every attempt leaves the value that the blocks had
// just before it, or else its own.
pub fn survive_all(layout: DurableLayout, take device: Device, attempts: [Attempt]) -> Bool {
  proved require layout.is_erased(device.first), layout.is_erased(device.second)
  require every attempt in attempts {
    attempt.change.value() <= bitmap.largest(layout.bits())
      and attempt.landed.size == layout.block_bytes()
  }

  claim never panics
  claim succeeds and result

  if layout.read(device.first, device.second) != 0 { return false }
  for attempt in attempts {
    invariant layout.takes(device.first, device.second) and device.blocks().is_sound()

    before = layout.read(device.first, device.second)
    device.make(layout, attempt)
    after = layout.read(device.first, device.second)
    if after != before and after != attempt.change.value() { return false }
  }

  true
}

// Whatever the blocks hold, no series of values meets an erase before it has gone past the writes
// that `writes_left` promised.
pub fn store_without_erasing(layout: DurableLayout, take device: Device, values: [u64]) -> Bool {
  require device.first.size == layout.block_bytes(), device.second.size == device.first.size
  require every value in values { value <= bitmap.largest(layout.bits()) }

  spec start = layout.read(old device.first, old device.second)
  spec promised = layout.writes_left(old device.first, old device.second)
  claim if writes_from(layout, start, values) <= promised { succeeds and result }

  for at, value in values {
    invariant layout.value(device.first, device.second) == (values[..at].last() else start)
    invariant layout.reserve(device.blocks()) >= promised - writes_from(layout, start, values[..at])

    proof later_writes_only_add(layout, start, values, at + 1)
    if device.store(layout, value) is not none { return false }
  }

  true
}

// Erased blocks promise all of the guaranteed writes. Their first change needs no erase. It's one
// write, whatever its value, and so is any update that erases.
pub fn first_write_counts_once(layout: DurableLayout, take device: Device, value: u64) -> Bool {
  require device.first.size == layout.block_bytes(), device.second.size == device.first.size
  require value <= bitmap.largest(layout.bits())
  claim succeeds and result

  is_new = device.first == layout.erased() and device.second == layout.erased() and value != 0
  if is_new and layout.writes_left(device.first, device.second) != layout.writes() { return false }
  has_erased = device.store(layout, value) is not none
  is_counted_once = layout.writes_left(device.first, device.second) == layout.writes() - 1
  if is_new { is_counted_once and not has_erased } else { is_counted_once or not has_erased }
}

// Whatever the blocks hold at first, neither is erased twice in a row unless there's a cut.
pub fn erase_in_turn(layout: DurableLayout, take device: Device, values: [u64]) -> Bool {
  require device.first.size == layout.block_bytes(), device.second.size == device.first.size
  require every value in values { value <= bitmap.largest(layout.bits()) }
  claim succeeds and result

  var last: Block? = none
  for value in values {
    invariant last is none or (layout.turn(device.blocks()) is some(next) and last != next)

    erased = device.store(layout, value) else continue
    if last == erased { return false }
    last = erased
  }

  true
}

// Whatever the blocks held, a finished reset leaves them as new: they read as 0, promise all of the
// guaranteed writes, and need no further reset.
pub fn reset_to_new(layout: DurableLayout, take device: Device) -> Bool {
  require device.first.size == layout.block_bytes(), device.second.size == device.first.size
  claim never panics
  claim succeeds and result

  device.carry_out(layout.reset(device.first, device.second))
  layout.read(device.first, device.second) == 0
    and layout.writes_left(device.first, device.second) == layout.writes()
    and layout.reset(device.first, device.second).is_empty()
}

// Whatever the blocks hold, asking for the same update or reset after any of its steps gives
// exactly the steps that were left.
pub fn ask_after_each_step(layout: DurableLayout, take device: Device, change: Change) -> Bool {
  require device.first.size == layout.block_bytes(), device.second.size == device.first.size
  require change.value() <= bitmap.largest(layout.bits())
  claim never panics
  claim succeeds and result

  steps = device.ask(layout, change)
  for at, step in steps {
    invariant layout.takes(device.first, device.second)
      and device.ask(layout, change) == steps[at..]

    spec before = device.blocks()
    device.finish(step)
    rest = device.ask(layout, change)
    proof if change is :write(value) {
      durable.update_resumes(layout, before, device.blocks(), value, steps[at..], rest)
    } else {
      durable.reset_resumes(layout, before, device.blocks(), steps[at..], rest)
    }

    if rest != steps[at + 1..] { return false }
  }

  true
}

// Starting from erased blocks, and after any attempts, a reset that's cut during a step next gives
// no more steps than were unfinished, counting that one.
pub fn cut_reset_loses_no_ground(
  layout: DurableLayout,
  take device: Device,
  attempts: [Attempt],
  finished: Size,
  landed: [u8],
) -> Bool {
  proved require layout.is_erased(device.first), layout.is_erased(device.second)
  require landed.size == layout.block_bytes()
  require every attempt in attempts {
    attempt.change.value() <= bitmap.largest(layout.bits())
      and attempt.landed.size == layout.block_bytes()
  }

  claim never panics
  claim succeeds and result

  for attempt in attempts {
    invariant layout.takes(device.first, device.second) and device.blocks().is_sound()

    device.make(layout, attempt)
  }

  steps = layout.reset(device.first, device.second)
  if finished >= steps.size { return true }
  spec before = device.blocks()
  device.carry_out(steps[..finished])
  device.cut(steps[finished], landed)
  proof durable.cut_reset_adds_no_step(layout, before, steps, finished, device.blocks())
  layout.reset(device.first, device.second).size <= steps.size - finished
}

// A block never takes more than three times the ordinary layout's bytes, plus two.
pub proof fn blocks_are_small(bits: Width, writes: Writes) {
  claim DurableLayout.register(bits, writes).block_bytes()
    <= 3 * Layout.register(bits, writes).bytes() + 2
  claim DurableLayout.counter(bits, writes).block_bytes()
    <= 3 * Layout.counter(bits, writes).bytes() + 2
  claim DurableLayout.flag_set(bits, writes).block_bytes()
    <= 3 * Layout.flag_set(bits, writes).bytes() + 2

  register.more_writes_take_more_cells(bits, writes.ceil_div(2), writes)
  register.each_write_takes_a_cell(bits, writes)
  flag_set.each_write_takes_a_cell(bits, writes)
}

// Makes a whole update of any blocks as a user would, and returns the block that it erased.
pub fn Device.store(edit self, layout: DurableLayout, value: u64) -> Block? {
  require @first.size == layout.block_bytes(), @second.size == @first.size
  require value <= bitmap.largest(layout.bits())
  claim never panics
  claim succeeds and layout.takes(@first, @second) and layout.read(@first, @second) == value

  spec before = (old self).blocks()
  spec cost = layout.cost(layout.value_of(before), value)
  claim layout.reserve(@blocks()) >= layout.reserve(before) - cost
  claim if succeeds and result is some(block) {
    layout.reserve(before) < cost
      and layout.reserve(@blocks()) == layout.writes() - 1
      and (layout.turn(before) else block) == block
      and (layout.turn(@blocks()) else block) != block
  } else {
    layout.turn(before) is none or layout.turn(@blocks()) == layout.turn(before)
  }

  claim if layout.is_erased(old @first) and layout.is_erased(old @second) and value != 0 {
    succeeds and result is none and layout.reserve(@blocks()) == layout.writes() - 1
  }

  steps = layout.update(@first, @second, value)
  @carry_out(steps)
  for step in steps {
    if step is :erase(block) { return block }
  }

  none
}

fn Device.make(edit self, layout: DurableLayout, attempt: Attempt) {
  proved require layout.takes(@first, @second), @blocks().is_sound()
  require attempt.change.value() <= bitmap.largest(layout.bits()),
    attempt.landed.size == @first.size
  claim succeeds and layout.takes(@first, @second) and @blocks().is_sound()
  claim layout.value(@first, @second) == attempt.change.value()
    or layout.value(@first, @second) == layout.value(old @first, old @second)

  spec before = @blocks()
  steps = @ask(layout, attempt.change)
  if steps.is_empty() { return }
  last = min(attempt.finished, steps.size - 1)
  @carry_out(steps[..last])
  if last == attempt.finished { @cut(steps[last], attempt.landed) } else { @finish(steps[last]) }
  prove before.can_leave(steps, last, @blocks())
  prove layout.survives_cut(before, steps, last, @blocks(), attempt.change.value())
}

fn Device.ask(self, layout: DurableLayout, change: Change) -> List<Step> {
  match change {
    :write(value) => layout.update(@first, @second, value)
    :reset => layout.reset(@first, @second)
  }
}

fn Device.carry_out(edit self, steps: [Step]) {
  require @second.size == @first.size
  proved require every step in steps { is_sized(step, @first.size) }
  claim @first.size == old @first.size and @second.size == @first.size
  claim @blocks() == (old self).blocks().after(steps)

  for step in steps { @finish(step) }
}

fn Device.finish(edit self, step: Step) {
  require @second.size == @first.size
  proved require is_sized(step, @first.size)
  claim @first.size == old @first.size and @second.size == @first.size
  claim @blocks() == (old self).blocks().after_step(step)

  match step {
    :set(:first, mask) => set_bits(edit @first, mask)
    :set(:second, mask) => set_bits(edit @second, mask)
    :erase(:first) => @first.fill(0)
    :erase(:second) => @second.fill(0)
  }
}

fn Device.cut(edit self, step: Step, landed: [u8]) {
  require @second.size == @first.size, landed.size == @first.size
  proved require is_sized(step, @first.size)

  spec whole = (old self).blocks().after_step(step)
  claim is_partway(old @first, @first, whole.first)
    and is_partway(old @second, @second, whole.second)

  var finished = copy self
  finished.finish(step)
  @first = mixed(@first, finished.first, landed)
  @second = mixed(@second, finished.second, landed)
}

fn mixed(before: [u8], after: [u8], landed: [u8]) -> List<u8> {
  require after.size == before.size, landed.size == before.size
  claim is_partway(before, result, after)

  List.filled_by(before.size, at => (after[at] & landed[at]) | (before[at] & ~landed[at]))
}

spec fn Device.blocks(self) -> Blocks { Blocks { first: @first, second: @second } }

spec fn is_sized(step: Step, bytes: Int) -> Bool {
  if step is :set(_, mask) { mask.size == bytes } else { true }
}

// How many writes it counts as to store these values in turn.
spec fn writes_from(layout: DurableLayout, start: u64, values: [u64]) -> Int {
  last = values.last() else return 0
  earlier = values[..values.size - 1]
  writes_from(layout, start, earlier) + layout.cost(earlier.last() else start, last)
}

proof fn later_writes_only_add(layout: DurableLayout, start: u64, values: [u64], count: Int) {
  require 0 <= count <= values.size, start < 1 << layout.bits()
  require every value in values { value <= bitmap.largest(layout.bits()) }
  claim writes_from(layout, start, values[..count]) <= writes_from(layout, start, values)

  if count < values.size {
    later_writes_only_add(layout, start, values[..values.size - 1], count)
  }
}
