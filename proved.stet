// This file is only here for its proofs. It states the rules about several calls, in terms of the
// calls that a user makes.

part proved_durable

import ./arrangement { digit_cells, header_cells }
import ./bitmap { is_erased, is_partway, same_cells }
import ./durable { Blocks }
import ./writeonce { Block, DurableLayout, Layout, Step, Width, Writes, set_bits }
import ./register
import ./flag_set

// Updates any cells as a user would, and returns false if an erase is due.
pub fn store(layout: Layout, edit cells: List<u8>, value: u64) -> Bool {
  require cells.size == layout.bytes(), value <= bitmap.largest(layout.bits())
  claim succeeds and cells.size == old cells.size

  // An update never clears a bit, and the cells then read as exactly the new value.
  claim every at, byte in old cells { byte & ~cells[at] == 0 }
  claim if succeeds and result { layout.read(cells) == value } else { cells == old cells }

  // Writing the same value again uses nothing.
  claim if layout.read(old cells) == value { succeeds and result and cells == old cells }

  // An erase is only demanded when there's no room.
  claim succeeds and result == layout.has_room(old cells, value)

  // An erase is only demanded when fewer writes are left than the update counts as.
  spec current = layout.value(old cells)
  spec is_first = is_erased(old cells, layout.cells())
  spec cost = if is_first { Int(value != current) } else { layout.cost(current, value) }
  claim if succeeds and result {
    layout.reserve(cells) >= layout.reserve(old cells) - cost
  } else {
    layout.reserve(cells) < cost
  }

  match layout.update(cells, value) {
    :unchanged => {}
    :set(mask) => set_bits(edit cells, mask)
    :erase_due => return false
  }

  true
}

// An erase is never demanded before the guaranteed number of writes has been made. The cells can be
// those from `erased()`, or have anything in the last byte's spare bits.
pub fn store_all(layout: Layout, erased: [u8], values: [u64]) -> Bool {
  require erased.size == layout.bytes()
  proved require is_erased(erased, layout.cells())
  require every value in values { value <= bitmap.largest(layout.bits()) }
  claim succeeds
  claim if writes_in(layout, values) <= layout.writes() { succeeds and result }

  proof writeonce.erased_layout(layout, erased)
  var cells = copy erased
  for at, value in values {
    invariant cells.size == layout.bytes() and layout.value(cells) == (values[..at].last() else 0)
    invariant if is_erased_after(values[..at]) { is_erased(cells, layout.cells()) }
    invariant layout.reserve(cells) >= layout.writes() - writes_in(layout, values[..at])

    proof writes_only_add_up(layout, values, at + 1)
    if not store(layout, edit cells, value) { return false }
  }

  true
}

// Erased cells read as 0 and take any value, so one erase is always enough.
pub fn one_erase_is_enough(layout: Layout, value: u64) -> Bool {
  require value <= bitmap.largest(layout.bits())
  claim succeeds and result

  var cells = layout.erased()
  layout.read(cells) == 0 and store(layout, edit cells, value)
}

// The last byte's spare bits change neither the value, nor the writes left, nor whether an erase is
// due.
pub fn spare_bits_are_ignored(layout: Layout, a: [u8], b: [u8], value: u64) -> Bool {
  require a.size == layout.bytes(), b.size == a.size, value <= bitmap.largest(layout.bits())
  claim if same_cells(a, b, 0, layout.cells()) { succeeds and result }

  proof if same_cells(a, b, 0, layout.cells()) { writeonce.same_layout(layout, a, b, value) }
  layout.read(a) == layout.read(b)
    and layout.writes_left(a) == layout.writes_left(b)
    and (layout.update(a, value) is :erase_due) == (layout.update(b, value) is :erase_due)
}

// No layout takes more cells than a plain copy of the value for each write would.
pub proof fn no_larger_than_copies(bits: Width, writes: Writes) {
  claim Layout.register(bits, writes).cells() <= bits * writes
  claim Layout.counter(bits, writes).cells() <= bits * writes
  claim Layout.flag_set(bits, writes).cells() <= bits * writes

  register.narrow_digits_are_copies(bits, writes)
  no_other_pool_is_smaller(bits, writes, writes - 1, 0)
  flag_set.header_is_arranged(bits)
}

// No other split into digits takes fewer cells than a register's.
pub proof fn no_other_split_is_smaller(bits: Width, writes: Writes, widths: [Int]) {
  require widths.sum() == bits, every width in widths { 1 <= width <= 46 }
  claim Layout.register(bits, writes).cells() <= widths.sum(width => digit_cells(width, writes))

  register.best_split(writes, widths)
}

// No other number of entries and length of tally is sure of the writes in fewer cells than a flag
// set's.
pub proof fn no_other_pool_is_smaller(flags: Width, writes: Writes, entries: Size, tally: Size) {
  require 1 + entries + tally * max(entries - (flags - 1), 0) >= writes
  claim Layout.flag_set(flags, writes).cells() <= flags + entries * (header_cells(flags) + tally)

  flag_set.best_pool(flags, writes, entries, tally)
}

// How many writes it counts as to store these values in turn, starting from erased cells.
spec fn writes_in(layout: Layout, values: [u64]) -> Int {
  last = values.last() else return 0
  earlier = values[..values.size - 1]
  writes_in(layout, earlier) + next_cost(layout, earlier, last)
}

spec fn next_cost(layout: Layout, earlier: [u64], value: u64) -> Int {
  if is_erased_after(earlier) { Int(value != 0) } else { layout.cost(earlier.last() else 0, value) }
}

spec fn is_erased_after(values: [u64]) -> Bool {
  every value in values { value == 0 }
}

proof fn writes_only_add_up(layout: Layout, values: [u64], count: Int) {
  require 0 <= count <= values.size
  require every value in values { value <= bitmap.largest(layout.bits()) }
  claim writes_in(layout, values[..count]) <= writes_in(layout, values)

  if count < values.size { writes_only_add_up(layout, values[..values.size - 1], count) }
}
