// This file is only here for its proofs. It states the rules about several calls, in terms of the
// calls that a user makes.

import ./bitmap { is_erased }
import ./writeonce { Layout, set_bits }

// Updates any cells as a user would, and returns false if an erase is due.
pub fn store(layout: Layout, edit cells: List<u8>, value: u64) -> Bool {
  require cells.size == layout.bytes(), value <= bitmap.largest(layout.bits())
  claim succeeds and cells.size == old cells.size

  // An update never clears a bit, and the cells then read as exactly the new value.
  claim every at, byte in old cells { byte & ~cells[at] == 0 }
  claim if succeeds and result { layout.read(cells) == value } else { cells == old cells }

  // Writing the same value again uses nothing.
  claim if layout.read(old cells) == value { succeeds and result and cells == old cells }

  // An erase is only demanded when there's no room.
  claim succeeds and result == layout.has_room(old cells, value)

  // An erase is only demanded when fewer writes are left than the update counts as.
  spec current = layout.value(old cells)
  spec cost = if is_erased(old cells) { Int(value != current) } else { layout.cost(current, value) }
  claim if succeeds and result {
    layout.reserve(cells) >= layout.reserve(old cells) - cost
  } else {
    layout.reserve(cells) < cost
  }

  match layout.update(cells, value) {
    :unchanged => {}
    :set(mask) => set_bits(edit cells, mask)
    :erase_due => return false
  }

  true
}

// An erase is never demanded before the guaranteed number of writes has been made.
pub fn store_all(layout: Layout, values: [u64]) -> Bool {
  require every value in values { value <= bitmap.largest(layout.bits()) }
  claim succeeds
  claim if writes_in(layout, values) <= layout.writes() { succeeds and result }

  var cells = layout.erased()
  for at, value in values {
    invariant cells.size == layout.bytes() and layout.value(cells) == (values[..at].last() else 0)
    invariant if is_erased_after(values[..at]) { is_erased(cells) }
    invariant layout.reserve(cells) >= layout.writes() - writes_in(layout, values[..at])

    proof writes_only_add_up(layout, values, at + 1)
    if not store(layout, edit cells, value) { return false }
  }

  true
}

// Erased cells read as 0 and take any value, so one erase is always enough.
pub fn one_erase_is_enough(layout: Layout, value: u64) -> Bool {
  require value <= bitmap.largest(layout.bits())
  claim succeeds and result

  var cells = layout.erased()
  layout.read(cells) == 0 and store(layout, edit cells, value)
}

// How many writes it counts as to store these values in turn, starting from erased cells.
spec fn writes_in(layout: Layout, values: [u64]) -> Int {
  last = values.last() else return 0
  earlier = values[..values.size - 1]
  writes_in(layout, earlier) + next_cost(layout, earlier, last)
}

spec fn next_cost(layout: Layout, earlier: [u64], value: u64) -> Int {
  if is_erased_after(earlier) { Int(value != 0) } else { layout.cost(earlier.last() else 0, value) }
}

spec fn is_erased_after(values: [u64]) -> Bool {
  every value in values { value == 0 }
}

proof fn writes_only_add_up(layout: Layout, values: [u64], count: Int) {
  require 0 <= count <= values.size
  require every value in values { value <= bitmap.largest(layout.bits()) }
  claim writes_in(layout, values[..count]) <= writes_in(layout, values)

  if count < values.size { writes_only_add_up(layout, values[..values.size - 1], count) }
}
