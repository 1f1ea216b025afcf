import random
import writeonce { Layout, Width }
import ./rules { FewWrites, fewest_writes, fitted, other_values, scribbled, write }

// Stored cells outlive a version of the package, so this mustn't change.
test "a register's cells, worked by hand" {
  // Bit 0 has two groups of one cell. Bits 1 and 2 have one group, with the labels 1, 2 and 3.
  layout = Layout.register(bits: 3, writes: 2)
  expect layout.cells() == 5 and layout.bytes() == 1 and layout.writes() == 2
  expect layout.update([0b000_00], 0b10_1) == :set([0b010_01])
  expect layout.update([0b010_01], 0b11_1) == :set([0b001_00])
  expect layout.update([0b010_01], 0b00_0) == :set([0b101_10])
  expect layout.update([0b111_11], 0b00_0) == :unchanged
  expect layout.update([0b111_11], 0b00_1) == :erase_due
}

fn register_size(bits: Width, writes: Int) -> (Int, Int) {
  layout = Layout.register(bits, writes)
  (layout.cells(), layout.writes())
}

test register_size {
  1, 10       => (10, 10)
  2, 2        => (3, 2)
  4, 5        => (15, 5)
  8, 1        => (8, 1)
  8, 60       => (255, 65)
  32, 100     => (1905, 108)
  64, 1 << 44 => (140_736_146_444_286, 17_592_186_044_417)
}

test "no series of values gets an early erase from a small register" {
  (bits, writes) = each((1, 9), (2, 1), (2, 2), (2, 7), (3, 2), (3, 4), (4, 2), (4, 5))
  layout = Layout.register(bits, writes)
  expect layout.writes() >= writes
  expect fewest_writes(layout, current => other_values(layout, current)) >= layout.writes()
}

// Going back and forth between two values makes the same change every time, so it soon needs two
// cells for each digit.
test "a register takes its writes" (bits: Width, writes: FewWrites, seed: u64, toggles: Bool) {
  layout = Layout.register(bits, writes)
  expect layout.writes() >= writes and layout.cells() <= bits * writes
  var cells = layout.erased(), rng = random.new(seed)
  expect layout.read(cells) == 0 and layout.writes_left(cells) == layout.writes()
  for _ in 0..layout.writes() {
    value = if toggles { ~layout.read(cells) } else { rng.next() }
    expect write(layout, edit cells, fitted(bits, value))
  }
}

test "a register with one wide digit takes its writes, even if each needs two cells" {
  layout = Layout.register(bits: 11, writes: 513)
  expect layout.cells() == 2047 and layout.writes() == 513
  var cells = layout.erased()
  for done in 0..513 {
    expect write(layout, edit cells, if done % 2 == 0 { 1234 } else { 0 })
  }
}

test "a register with no writes left still takes a change that has room" {
  // The cells labeled 1 and 2 are used, so only a change of 3 fits in bits 1 and 2.
  layout = Layout.register(bits: 3, writes: 2)
  expect layout.read([0b011_00]) == 0b11_0 and layout.writes_left([0b011_00]) == 0
  expect layout.update([0b011_00], 0b00_0) == :set([0b100_00])
  expect layout.update([0b011_00], 0b11_1) == :set([0b000_01])
  expect layout.update([0b011_00], 0b10_0) == :erase_due
}

// README.md quotes this.
test "random values go well past a register's guarantee" {
  layout = Layout.register(bits: 32, writes: 100)
  var cells = layout.erased(), rng = random.new(1), taken = 0
  while write(layout, edit cells, fitted(layout.bits(), rng.next())) { taken += 1 }

  expect taken == 266
}

test "a register carries on from any pattern of bits" (
  bits: Width,
  writes: FewWrites,
  noise: List<u8>,
  values: List<u64>,
) {
  layout = Layout.register(bits, writes)
  var cells = scribbled(layout, noise)
  for value in values { _ = write(layout, edit cells, fitted(bits, value)) }
}

// Tries every split into digits, with the writes that a group of each width is known to take.
fn fewest_cells(bits: Int, writes: Int) -> Int {
  if bits == 0 { return 0 }
  var fewest = Int.max_value()
  for at, writes_each in [1, 2, 3, 5, 9, 17, 33, 65].first_items(bits) {
    width = at + 1
    cells = writes.ceil_div(writes_each) * (2.pow(width) - 1)
    fewest = min(fewest, cells + fewest_cells(bits - width, writes))
  }

  fewest
}

test "no other split into digits takes fewer cells" {
  for bits in 1..=8 {
    for writes in 1..=140 {
      expect Layout.register(bits, writes).cells() == fewest_cells(bits, writes)
    }
  }
}
