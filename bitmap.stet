// Reads and sets single cells, and runs of cells, in a row of bytes. Cell n is bit n % 8 of byte
// n / 8, counting from the lowest bit. Nothing here can clear a cell.

// The number of bits in a value.
pub type Width = Int where 1 <= it <= 64

// A number of writes to size a layout for. The limit keeps every layout small enough to be a list
// of bytes, and the largest layout within it takes terabytes.
pub type Writes = Int where 1 <= it <= 1 << 44

// Returns the largest value of a width, which has all of its bits set.
pub fn largest(width: Width) -> u64 { u64.max_value() >> (64 - width) }

pub fn is_set(cells: [u8], at: Int) -> Bool {
  require 0 <= at < cells.size * 8

  (cells[at / 8] >> (at % 8)) & 1 == 1
}

pub fn set_cell(edit cells: [u8], at: Int) {
  require 0 <= at < cells.size * 8

  cells[at / 8] |= u8(1) << (at % 8)
}

pub fn count_clear(cells: [u8], from: Int, to: Int) -> Size {
  require 0 <= from <= to <= cells.size * 8

  var count = 0, at = from
  while at < to {
    if at % 8 == 0 and at + 8 <= to {
      count += 8 - cells[at / 8].count_ones()
      at += 8
    } else {
      count += Int(not is_set(cells, at))
      at += 1
    }
  }

  count
}

// Sets the first few clear cells in from..to. There have to be that many.
pub fn set_first_clear(edit cells: [u8], from: Int, to: Int, count: Size) {
  require 0 <= from <= to <= cells.size * 8

  var left = count, at = from
  while left > 0 {
    if at % 8 == 0 and at + 8 <= to and cells[at / 8] == 0xff {
      at += 8
      continue
    }

    if not is_set(cells, at) {
      set_cell(edit cells, at)
      left -= 1
    }

    at += 1
  }
}

// Reads a run of cells as a binary number, lowest bit first.
pub fn read_number(cells: [u8], from: Int, width: Width) -> u64 {
  require 0 <= from, from + width <= cells.size * 8

  var number = u64(0)
  for bit in 0..width {
    if is_set(cells, from + bit) { number |= u64(1) << bit }
  }

  number
}

// Writes a binary number in a run of clear cells.
pub fn write_number(edit cells: [u8], from: Int, width: Width, number: u64) {
  require 0 <= from, from + width <= cells.size * 8, number <= largest(width)

  for bit in 0..width {
    if (number >> bit) & 1 == 1 { set_cell(edit cells, from + bit) }
  }
}

// Returns a mask of the cells that are set in `after` but weren't in `before`.
pub fn newly_set(before: [u8], after: [u8]) -> List<u8> {
  require before.size == after.size

  List.filled_by(before.size, at => after[at] & ~before[at])
}
