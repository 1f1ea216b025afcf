import writeonce { Layout, Width }
import ./rules { ManyWrites, fewest_writes, fitted, scribbled, write }

fn flipped(layout: Layout, cells: [u8], flag: Int) -> u64 { layout.read(cells) ^ (u64(1) << flag) }

fn three_bytes(cells: u32) -> List<u8> { copy cells.le_bytes()[..3] }

// Stored cells outlive a version of the package, so this mustn't change.
test "a flag set's cells, worked by hand" {
  // From the right, two cells for the first write, and four entries with a header and a tally of
  // two.
  layout = Layout.flag_set(flags: 2, writes: 11)
  expect layout.cells() == 18 and layout.bytes() == 3 and layout.writes() == 11
  expect layout.update(three_bytes(0), 0b11) == :set(three_bytes(0b11))
  expect layout.update(three_bytes(0b11), 0b01) == :set(three_bytes(0b0010_00))
  expect layout.update(three_bytes(0b0010_11), 0b11) == :set(three_bytes(0b0100_00))
  expect layout.update(three_bytes(0b0110_11), 0b00) == :set(three_bytes(0b0001_1000_00))

  // Flag 0 has filled three entries, and only flag 1 has room.
  worn = three_bytes(0b1101_1101_1101_0110_11)
  expect layout.writes_left(worn) == 0
  expect layout.update(worn, 0b10) == :unchanged
  expect layout.update(worn, 0b00) == :set(three_bytes(0b1000_00))
  expect layout.update(worn, 0b11) == :erase_due
  expect layout.update(worn, 0b01) == :erase_due
}

test "the earliest erase in a small flag set comes just after its guaranteed writes" {
  layout = Layout.flag_set(flags: each(1, 2, 3), writes: each(1, 2, 3, 4, 8, 13))
  fewest = fewest_writes(layout, current => {
    List.filled_by(layout.bits(), flag => current ^ (u64(1) << flag))
  })

  expect fewest == layout.writes()
}

test "a flag set takes its writes when quiet flags waste their entries" (
  flags: Width,
  writes: ManyWrites,
  start: u64,
) {
  layout = Layout.flag_set(flags, writes)
  expect layout.writes() >= writes and layout.cells() <= flags * writes
  var cells = layout.erased()
  expect layout.read(cells) == 0 and layout.writes_left(cells) == layout.writes()
  expect write(layout, edit cells, fitted(flags, start | 1))
  for done in 1..layout.writes() {
    expect write(layout, edit cells, flipped(layout, cells, min(done, flags) - 1))
  }

  expect layout.update(cells, flipped(layout, cells, flags - 1)) == :erase_due
}

test "a flag set carries on from any pattern of bits" (
  flags: Width,
  writes: ManyWrites,
  noise: List<u8>,
  changes: List<u64>,
) {
  layout = Layout.flag_set(flags, writes)
  var cells = scribbled(layout, noise)
  for number in changes {
    change = fitted(flags, number)
    _ = write(layout, edit cells, layout.read(cells) ^ change, cost: change.count_ones())
  }
}

// Tries every length of tally, adding entries until the worst order of flips fits.
fn fewest_cells(flags: Int, header_size: Int, writes: Int) -> Int {
  var fewest = Int.max_value()
  for tally_size in 0..writes {
    var cells = flags, done = 1, entries = 0
    while done < writes {
      entries += 1
      cells += header_size + tally_size
      done += if entries < flags { 1 } else { 1 + tally_size }
    }

    fewest = min(fewest, cells)
  }

  fewest
}

test "no other length of tally takes fewer cells" {
  (flags, header_size) = each((1, 1), (2, 2), (3, 2), (8, 4), (63, 6), (64, 7))
  for writes in 1..=300 {
    expect Layout.flag_set(flags, writes).cells() == fewest_cells(flags, header_size, writes)
  }
}

test "a tie between lengths of tally is always broken the same way" {
  // Four entries with tallies of one cell win over three with tallies of two.
  layout = Layout.flag_set(flags: 2, writes: 8)
  expect layout.cells() == 14
  expect layout.update([0b010_11, 0], 0b00) == :set([0b001_000_00, 0])
}

test "with many writes, a flip takes little more than one cell" {
  writes = each(1 << 24, 1 << 44)
  layout = Layout.flag_set(flags: 64, writes)
  expect writes <= layout.writes() and layout.cells() < writes + writes / 90
}
