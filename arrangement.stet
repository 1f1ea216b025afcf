// Defines which cells stand for what, from nothing but the arguments that a layout was sized with.
// None of this is compiled. The package is proved to agree with it, at every size.
//
// Stored cells outlive a version of the package, so these definitions must never change, and must
// never call the code that they judge. If a proof about them fails, mend the code.

import ./bitmap { cell }

// A register is a row of digits, lowest first. A digit is a row of groups, just enough for the
// writes. Of all the splits into digits, it's the one with the fewest cells, and a tie goes to the
// narrower first digit.

const widest_digit = 46

pub spec fn group_count(width: Int, writes: Int) -> Int {
  if 1 <= width <= widest_digit { writes.ceil_div(1 + (1 << (width - 1)) / 2) } else { 0 }
}

pub spec fn digit_cells(width: Int, writes: Int) -> Int {
  if 1 <= width <= widest_digit { group_count(width, writes) * ((1 << width) - 1) } else { 0 }
}

pub spec fn register_cells(bits: Int, writes: Int) -> Int {
  fewest_cells(bits, writes, min(bits, widest_digit))
}

// The fewest cells for some bits, if the first digit has at most `limit` of them.
pub spec fn fewest_cells(bits: Int, writes: Int, limit: Int) -> Int {
  decreases (bits, limit)

  if not 1 <= limit <= bits { return 0 }
  rest = bits - limit
  at_limit = digit_cells(limit, writes) + fewest_cells(rest, writes, min(rest, widest_digit))
  if limit == 1 { at_limit } else { min(at_limit, fewest_cells(bits, writes, limit - 1)) }
}

pub spec fn first_width(bits: Int, writes: Int) -> Int {
  narrowest(bits, writes, min(bits, widest_digit))
}

// The narrowest first digit that does as well as any of up to `limit` bits.
pub spec fn narrowest(bits: Int, writes: Int, limit: Int) -> Int {
  claim 1 <= result <= max(limit, 1)

  if limit <= 1 { return 1 }
  is_better = fewest_cells(bits, writes, limit) < fewest_cells(bits, writes, limit - 1)
  if is_better { limit } else { narrowest(bits, writes, limit - 1) }
}

pub spec fn register_value(bits: Int, writes: Int, cells: [u8]) -> u64 {
  digits_from(bits, writes, cells, 0, 0)
}

// The part of the value from bit `shift` up, whose digits begin at cell `start`.
pub spec fn digits_from(bits: Int, writes: Int, cells: [u8], shift: Int, start: Int) -> u64 {
  decreases bits - shift

  if not 0 <= shift < bits <= 64 { return 0 }
  width = first_width(bits - shift, writes)
  digit = xor_of_groups(cells, start, width, group_count(width, writes))
  (digit <<% shift)
    ^ digits_from(bits, writes, cells, shift + width, start + digit_cells(width, writes))
}

pub spec fn xor_of_groups(cells: [u8], start: Int, width: Int, count: Int) -> u64 {
  if count <= 0 or not 1 <= width <= widest_digit { return 0 }
  size = (1 << width) - 1
  xor_of_groups(cells, start, width, count - 1)
    ^ xor_of_labels(cells, start + (count - 1) * size, size)
}

// A group's cells are labeled from 1 up, and its value is the XOR of the labels of those that are
// set.
pub spec fn xor_of_labels(cells: [u8], start: Int, count: Int) -> u64 {
  if count <= 0 or count >= 1 << widest_digit { return 0 }
  xor_of_labels(cells, start, count - 1)
    ^ (if cell(cells, start + count - 1) { u64(count) } else { 0 })
}
