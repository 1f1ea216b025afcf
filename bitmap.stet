// Reads and sets single cells, and runs of cells, in a row of bytes. Cell n is bit n % 8 of byte
// n / 8, counting from the lowest bit. Nothing here can clear a cell.

part proofs/bitmap

import ./arrangement { cell, clear_cells, number_at }

// The number of bits in a value.
pub type Width = Int where 1 <= it <= 64

// A number of writes to size a layout for. The limit keeps every layout small enough to be a list
// of bytes, and the largest layout within it takes terabytes.
pub type Writes = Int where 1 <= it <= max_writes

pub const max_writes = 1 << 44

// Returns the largest value of a width, which has all of its bits set.
pub fn largest(width: Width) -> u64 { u64.max_value() >> (64 - width) }

pub fn is_set(cells: [u8], at: Int) -> Bool {
  require 0 <= at < cells.size * 8
  claim result == cell(cells, at)

  (cells[at / 8] >> (at % 8)) & 1 == 1
}

pub fn set_cell(edit cells: [u8], at: Int) {
  require 0 <= at < cells.size * 8
  claim cell(cells, at) and only_sets(old cells, cells, at, at + 1)

  cells[at / 8] |= u8(1) << (at % 8)
}

pub fn count_clear(cells: [u8], from: Int, to: Int) -> Size {
  require 0 <= from <= to <= cells.size * 8
  claim result == clear_cells(cells, from, to)
  claim result <= to - from

  var count = 0, at = from
  while at < to {
    if at % 8 == 0 and at + 8 <= to {
      proof byte_is_counted(cells, from, at)
      count += 8 - cells[at / 8].count_ones()
      at += 8
    } else {
      count += Int(not is_set(cells, at))
      at += 1
    }
  }

  count
}

// Whether the first `size` cells are all clear.
pub fn are_clear(cells: [u8], size: Size) -> Bool {
  require size <= cells.size * 8
  claim result == is_erased(cells, size)

  count_clear(cells, 0, size) == size
}

// Sets the first few clear cells in from..to.
pub fn set_first_clear(edit cells: [u8], from: Int, to: Int, count: Size) {
  require 0 <= from <= to <= cells.size * 8
  proved require count <= clear_cells(cells, from, to)
  claim only_sets(old cells, cells, from, to)
  claim clear_cells(cells, from, to) == clear_cells(old cells, from, to) - count
  claim every at in from..to {
    cell(cells, at) == cell(old cells, at) or every earlier in from..at { cell(cells, earlier) }
  }

  var left = count, at = from
  while left > 0 {
    invariant from <= at <= to and left >= 0 and clear_cells(cells, from, at) == 0
    invariant clear_cells(cells, from, to) == clear_cells(old cells, from, to) - (count - left)
    invariant only_sets(old cells, cells, from, at) and every done in from..at { cell(cells, done) }
    decreases to - at

    if at % 8 == 0 and at + 8 <= to and cells[at / 8] == 0xff {
      proof byte_is_counted(cells, from, at)
      at += 8
      continue
    }

    if not is_set(cells, at) {
      spec before = cells
      set_cell(edit cells, at)
      proof one_fewer_is_clear(before, cells, from, to, at)
      left -= 1
    }

    at += 1
  }
}

// Reads a run of cells as a binary number, lowest bit first.
pub fn read_number(cells: [u8], from: Int, width: Width) -> u64 {
  require 0 <= from, from + width <= cells.size * 8
  claim result == number_at(cells, from, width)

  var number = u64(0)
  for bit in 0..width {
    if is_set(cells, from + bit) { number |= u64(1) << bit }
  }

  number
}

// Writes a binary number in a run of clear cells.
pub fn write_number(edit cells: [u8], from: Int, width: Width, number: u64) {
  require 0 <= from, from + width <= cells.size * 8, number <= largest(width)
  proved require number_at(cells, from, width) == 0
  claim only_sets(old cells, cells, from, from + width)
  claim number_at(cells, from, width) == number

  proof number_has_its_cells(cells, from, width)
  for bit in 0..width {
    invariant only_sets(old cells, cells, from, from + bit)

    if (number >> bit) & 1 == 1 { set_cell(edit cells, from + bit) }
  }

  proof cells_spell_number(cells, from, width, number)
}

// Returns a mask of the cells that are set in `after` but weren't in `before`.
pub fn newly_set(before: [u8], after: [u8]) -> List<u8> {
  require before.size == after.size
  claim result.size == before.size
  claim every at in 0..before.size * 8 {
    cell(result, at) == (cell(after, at) and not cell(before, at))
  }

  claim if only_sets(before, after, 0, before.size * 8) { with_bits(before, result) == after } by {
    no_byte_loses_a_bit(before, after)
  }

  List.filled_by(before.size, at => after[at] & ~before[at])
}

// The claims are written in terms of these definitions, which are never compiled.

// No cell has been cleared, and any that have been set are in from..to.
pub spec fn only_sets(before: [u8], after: [u8], from: Int, to: Int) -> Bool {
  after.size == before.size and every at in 0..before.size * 8 {
    cell(after, at) == cell(before, at) or (from <= at < to and cell(after, at))
  }
}

// Each bit is either as it was before a change or as it would be after it, as when the power fails
// partway through.
pub spec fn is_partway(before: [u8], torn: [u8], after: [u8]) -> Bool {
  torn.size == before.size and every at in 0..before.size * 8 {
    cell(torn, at) == cell(before, at) or cell(torn, at) == cell(after, at)
  }
}

// The cells once a mask's bits have been set.
pub spec fn with_bits(cells: [u8], mask: [u8]) -> [u8] {
  claim result.size == cells.size
  claim every at in 0..min(cells.size, mask.size) { result[at] == cells[at] | mask[at] }

  range_list(0, cells.size).map(at => if at < mask.size { cells[at] | mask[at] } else { cells[at] })
}

pub spec fn same_cells(a: [u8], b: [u8], from: Int, to: Int) -> Bool {
  every at in from..to { cell(a, at) == cell(b, at) }
}

// The first `size` cells are clear. Any bits after them may hold anything.
pub spec fn is_erased(cells: [u8], size: Int) -> Bool {
  every at in 0..size { not cell(cells, at) }
}
