// Defines which cells stand for what, from nothing but the arguments that a layout was sized with.
// None of this is compiled. The package is proved to agree with it, at every size.
//
// Stored cells outlive a version of the package, so these definitions must never change, and must
// never import anything, since it could change them. If a proof about them fails, mend the code.

// Cell n is bit n % 8 of byte n / 8, counting from the lowest bit.
pub spec fn cell(cells: [u8], at: Int) -> Bool {
  0 <= at < cells.size * 8 and (cells[at / 8] >> (at % 8)) & 1 == 1
}

pub spec fn clear_cells(cells: [u8], from: Int, to: Int) -> Int {
  decreases to - from
  claim 0 <= result <= max(to - from, 0)

  if to <= from {
    0
  } else {
    clear_cells(cells, from, to - 1) + Int(not cell(cells, to - 1))
  }
}

// A run of cells as a binary number, lowest bit first.
pub spec fn number_at(cells: [u8], from: Int, width: Int) -> u64 {
  if width <= 0 or width > 64 { return 0 }
  low = number_at(cells, from, width - 1)
  if cell(cells, from + width - 1) { low | (u64(1) << (width - 1)) } else { low }
}

// A register is a row of digits, lowest first. A digit is a row of groups, just enough for the
// writes. Of all the splits into digits, it's the one with the fewest cells, and a tie goes to the
// narrower first digit.

const widest_digit = 46

pub spec fn group_count(width: Int, writes: Int) -> Int {
  if 1 <= width <= widest_digit { writes.ceil_div(1 + (1 << (width - 1)) / 2) } else { 0 }
}

pub spec fn digit_cells(width: Int, writes: Int) -> Int {
  if 1 <= width <= widest_digit { group_count(width, writes) * ((1 << width) - 1) } else { 0 }
}

pub spec fn register_cells(bits: Int, writes: Int) -> Int {
  fewest_cells(bits, writes, min(bits, widest_digit))
}

// The fewest cells for some bits, if the first digit has at most `limit` of them.
pub spec fn fewest_cells(bits: Int, writes: Int, limit: Int) -> Int {
  decreases (bits, limit)

  if not 1 <= limit <= bits { return 0 }
  rest = bits - limit
  at_limit = digit_cells(limit, writes) + fewest_cells(rest, writes, min(rest, widest_digit))
  if limit == 1 { at_limit } else { min(at_limit, fewest_cells(bits, writes, limit - 1)) }
}

pub spec fn first_width(bits: Int, writes: Int) -> Int {
  narrowest(bits, writes, min(bits, widest_digit))
}

// The narrowest first digit that does as well as any of up to `limit` bits.
pub spec fn narrowest(bits: Int, writes: Int, limit: Int) -> Int {
  claim 1 <= result <= max(limit, 1)

  if limit <= 1 { return 1 }
  is_better = fewest_cells(bits, writes, limit) < fewest_cells(bits, writes, limit - 1)
  if is_better { limit } else { narrowest(bits, writes, limit - 1) }
}

pub spec fn register_value(bits: Int, writes: Int, cells: [u8]) -> u64 {
  digits_from(bits, writes, cells, 0, 0)
}

// The part of the value from bit `shift` up, whose digits begin at cell `start`.
pub spec fn digits_from(bits: Int, writes: Int, cells: [u8], shift: Int, start: Int) -> u64 {
  decreases bits - shift

  if not 0 <= shift < bits <= 64 { return 0 }
  width = first_width(bits - shift, writes)
  digit = xor_of_groups(cells, start, width, group_count(width, writes))
  (digit <<% shift)
    ^ digits_from(bits, writes, cells, shift + width, start + digit_cells(width, writes))
}

pub spec fn xor_of_groups(cells: [u8], start: Int, width: Int, count: Int) -> u64 {
  if count <= 0 or not 1 <= width <= widest_digit { return 0 }
  size = (1 << width) - 1
  xor_of_groups(cells, start, width, count - 1)
    ^ xor_of_labels(cells, start + (count - 1) * size, size)
}

// A group's cells are labeled from 1 up, and its value is the XOR of the labels of those that are
// set.
pub spec fn xor_of_labels(cells: [u8], start: Int, count: Int) -> u64 {
  if count <= 0 or count >= 1 << widest_digit { return 0 }
  xor_of_labels(cells, start, count - 1)
    ^ (if cell(cells, start + count - 1) { u64(count) } else { 0 })
}

// A counter is a binary number, and then a tally with a cell for each write after the first. Its
// value is their sum, going round to 0 after the largest.

pub spec fn counter_cells(bits: Int, writes: Int) -> Int { bits + writes - 1 }

pub spec fn counter_value(bits: Int, writes: Int, cells: [u8]) -> Int {
  if not 1 <= bits <= 64 { return 0 }
  (number_at(cells, 0, bits) + set_cells(cells, bits, writes - 1)) % (1 << bits)
}

pub spec fn set_cells(cells: [u8], start: Int, count: Int) -> Int {
  count - clear_cells(cells, start, start + count)
}

// A flag set is a binary number, and then just enough blocks for the writes. A block is a header
// and a tally. The length of the tallies is the one that takes the fewest cells, and a tie goes to
// the shorter.

// A header is just wide enough to hold the number of flags.
pub spec fn header_cells(flags: Int) -> Int {
  claim result >= 1

  if flags <= 1 { 1 } else { 1 + header_cells(flags / 2) }
}

// The first write needs no block. In the worst order, all of the flags but one then take a block
// for a single flip, and the last has the other writes.
pub spec fn block_count(flags: Int, writes: Int, tally: Int) -> Int {
  if writes <= flags or tally < 0 {
    writes - 1
  } else {
    flags - 1 + (writes - flags).ceil_div(tally + 1)
  }
}

pub spec fn cells_with_tally(flags: Int, writes: Int, tally: Int) -> Int {
  flags + block_count(flags, writes, tally) * (header_cells(flags) + tally)
}

pub spec fn tally_cells(flags: Int, writes: Int) -> Int { shortest(flags, writes, writes) }

// The shortest tally that does as well as any of up to `limit` cells.
pub spec fn shortest(flags: Int, writes: Int, limit: Int) -> Int {
  claim 0 <= result <= max(limit, 0)

  if limit <= 0 { return 0 }
  best = shortest(flags, writes, limit - 1)
  if cells_with_tally(flags, writes, limit) < cells_with_tally(flags, writes, best) {
    limit
  } else {
    best
  }
}

pub spec fn flag_set_cells(flags: Int, writes: Int) -> Int {
  cells_with_tally(flags, writes, tally_cells(flags, writes))
}

pub spec fn flag_set_value(flags: Int, writes: Int, cells: [u8]) -> u64 {
  tally = tally_cells(flags, writes)
  number_at(cells, 0, flags) ^ xor_of_blocks(cells, flags, tally, block_count(flags, writes, tally))
}

// A header of n + 1 flips flag n, and so does each cell that's set in its tally. A block with any
// other header is ignored.
pub spec fn xor_of_blocks(cells: [u8], flags: Int, tally: Int, count: Int) -> u64 {
  if count <= 0 or flags > 64 { return 0 }
  header = header_cells(flags)
  start = flags + (count - 1) * (header + tally)
  owner = number_at(cells, start, header)
  is_flipped = 1 <= owner <= flags and set_cells(cells, start + header, tally) % 2 == 0
  xor_of_blocks(cells, flags, tally, count - 1)
    ^ (if is_flipped { u64(1) << (owner - 1) } else { 0 })
}

// A durable layout has two blocks. Each is a header and two slots, and each of those begins at a
// whole byte. The header is a mark of three cells, and a tally with a cell for each write after the
// first. A slot is an ordinary layout for all of the writes, or in a register for half of them.

pub spec fn durable_register_bytes(bits: Int, writes: Int) -> Int {
  block_bytes(writes, register_cells(bits, writes.ceil_div(2)))
}

pub spec fn durable_counter_bytes(bits: Int, writes: Int) -> Int {
  block_bytes(writes, counter_cells(bits, writes))
}

pub spec fn durable_flag_set_bytes(flags: Int, writes: Int) -> Int {
  block_bytes(writes, flag_set_cells(flags, writes))
}

pub spec fn block_bytes(writes: Int, slot_cells: Int) -> Int {
  (writes + 2).ceil_div(8) + 2 * slot_cells.ceil_div(8)
}

// The value is in the live slot of the newer block, and is 0 if neither has a generation.

pub spec fn durable_register_value(bits: Int, writes: Int, first: [u8], second: [u8]) -> u64 {
  block = newer_block(first, second) else return 0
  register_value(bits, writes.ceil_div(2), live_slot(writes, block))
}

pub spec fn durable_counter_value(bits: Int, writes: Int, first: [u8], second: [u8]) -> Int {
  block = newer_block(first, second) else return 0
  counter_value(bits, writes, live_slot(writes, block))
}

pub spec fn durable_flag_set_value(flags: Int, writes: Int, first: [u8], second: [u8]) -> u64 {
  block = newer_block(first, second) else return 0
  flag_set_value(flags, writes, live_slot(writes, block))
}

// A block's generation is the cell of its mark that's set, if just one is.
pub spec fn generation_of(block: [u8]) -> Int? {
  if marks_set(block) != 1 { return none }
  if cell(block, 0) { 0 } else if cell(block, 1) { 1 } else { 2 }
}

pub spec fn marks_set(block: [u8]) -> Int {
  Int(cell(block, 0)) + Int(cell(block, 1)) + Int(cell(block, 2))
}

// Generations go 0, 1, 2 and round to 0 again. A tie goes to the first block.
pub spec fn newer_block(first: [u8], second: [u8]) -> [u8]? {
  match (generation_of(first), generation_of(second)) {
    (none, none) => none
    (some(_), none) => first
    (none, some(_)) => second
    (some(a), some(b)) => if b == (a + 1) % 3 { second } else { first }
  }
}

// The first slot is live while an even number of the tally's cells are set.
pub spec fn live_slot(writes: Int, block: [u8]) -> [u8] {
  start = (writes + 2).ceil_div(8)
  if not 0 <= start <= block.size { return [] }
  middle = (start + block.size) / 2
  if set_cells(block, 3, writes - 1) % 2 == 0 { block[start..middle] } else { block[middle..] }
}
