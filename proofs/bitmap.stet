part of bitmap

proof fn byte_is_counted(cells: [u8], from: Int, at: Int) {
  require 0 <= from <= at, at % 8 == 0, at + 8 <= cells.size * 8
  claim clear_cells(cells, from, at + 8)
      == clear_cells(cells, from, at) + 8 - cells[at / 8].count_ones() by {
    unfold clear_cells(cells, from, at + 8) 8
  }
}

pub proof fn same_clear_cells(a: [u8], b: [u8], from: Int, to: Int) {
  require same_cells(a, b, from, to)
  claim clear_cells(a, from, to) == clear_cells(b, from, to)
}

pub proof fn one_fewer_is_clear(before: [u8], after: [u8], from: Int, to: Int, at: Int) {
  require from <= at < to, only_sets(before, after, at, at + 1)
  require cell(after, at) and not cell(before, at)
  claim clear_cells(after, from, to) == clear_cells(before, from, to) - 1
  decreases to - from

  if at < to - 1 { one_fewer_is_clear(before, after, from, to - 1, at) }
}

pub proof fn same_number(a: [u8], b: [u8], from: Int, width: Int) {
  require same_cells(a, b, from, from + width)
  claim number_at(a, from, width) == number_at(b, from, width)
}

proof fn number_has_its_cells(cells: [u8], from: Int, width: Int) {
  require 0 <= width <= 64
  claim every k in 0..64 {
    has_bit(number_at(cells, from, width), k) == (k < width and cell(cells, from + k))
  }

  if width > 0 { number_has_its_cells(cells, from, width - 1) }
}

proof fn cells_spell_number(cells: [u8], from: Int, width: Width, number: u64) {
  require number <= largest(width)
  require every k in 0..width { cell(cells, from + k) == has_bit(number, k) }
  claim number_at(cells, from, width) == number

  number_has_its_cells(cells, from, width)
  prove every k in 0..64 { k < width or not has_bit(number, k) } by bits
}

pub proof fn number_fits(cells: [u8], from: Int, width: Width) {
  claim number_at(cells, from, width) <= largest(width)

  if width > 1 { number_fits(cells, from, width - 1) }
}

pub proof fn erased_run(cells: [u8], from: Int, to: Int) {
  require is_erased(cells, to), from <= to
  claim clear_cells(cells, from, to) == to - from
  claim number_at(cells, from, to - from) == 0
  decreases to - from

  if from < to { erased_run(cells, from, to - 1) }
}

pub proof fn all_are_clear(cells: [u8], from: Int, to: Int) {
  require from <= to
  claim (clear_cells(cells, from, to) == to - from) == every at in from..to { not cell(cells, at) }
  decreases to - from

  if from < to { all_are_clear(cells, from, to - 1) }
}

pub proof fn xor_in_any_order(a: u64, b: u64, c: u64) { claim (a ^ b) ^ c == (a ^ c) ^ b by bits }

pub proof fn xor_fits(a: u64, b: u64, width: Width) {
  claim if a <= largest(width) and b <= largest(width) { a ^ b <= largest(width) }
}

pub proof fn xor_regroups(a: u64, b: u64, c: u64) { claim a ^ (b ^ c) == (a ^ b) ^ c by bits }

pub proof fn no_byte_loses_a_bit(before: [u8], after: [u8]) {
  require only_sets(before, after, 0, before.size * 8)
  claim every at in 0..before.size { before[at] & ~after[at] == 0 }
}

pub proof fn mask_sets_its_cells(cells: [u8], mask: [u8]) {
  require mask.size == cells.size
  claim every at in 0..cells.size * 8 {
    cell(with_bits(cells, mask), at) == (cell(cells, at) or cell(mask, at))
  }
}

pub proof fn same_bytes(a: [u8], b: [u8], from: Int, to: Int) {
  require 0 <= from <= to <= a.size, b.size == a.size, same_cells(a, b, from * 8, to * 8)
  claim a[from..to] == b[from..to]

  prove every at in from..to { a[at] == b[at] } by {
    prove every bit in 0..8 { cell(a, at * 8 + bit) == cell(b, at * 8 + bit) }
  }
}

pub spec fn last_change(before: [u8], after: [u8], from: Int, to: Int) -> Int {
  decreases to - from

  if to <= from or cell(before, to - 1) != cell(after, to - 1) { return to - 1 }
  last_change(before, after, from, to - 1)
}

pub proof fn one_cell_was_set(before: [u8], after: [u8], from: Int, to: Int) {
  require only_sets(before, after, from, to)
  require clear_cells(after, from, to) == clear_cells(before, from, to) - 1

  spec at = last_change(before, after, from, to)
  claim only_sets(before, after, at, at + 1) and cell(before, at) != cell(after, at)

  decreases to - from

  if cell(before, to - 1) == cell(after, to - 1) { one_cell_was_set(before, after, from, to - 1) }
}

// It's `to` if there's none.
pub spec fn first_clear(cells: [u8], from: Int, to: Int) -> Int {
  decreases to - from
  claim from <= result <= max(from, to) and (result >= to or not cell(cells, result))
  claim every at in from..result { cell(cells, at) }

  if from >= to or not cell(cells, from) { from } else { first_clear(cells, from + 1, to) }
}
