import writeonce { Layout, Width }
import ./rules { ManyWrites, fitted, scribbled, write }

// Stored cells outlive a version of the package, so this mustn't change.
test "a counter's cells, worked by hand" {
  layout = Layout.counter(bits: 8, writes: 5)
  expect layout.cells() == 12 and layout.bytes() == 2 and layout.writes() == 5
  expect layout.update([0, 0], 200) == :set([200, 0])
  expect layout.update([200, 0], 201) == :set([0, 0b0001])
  expect layout.update([200, 0b0001], 204) == :set([0, 0b1110])
  expect layout.update([200, 0b1111], 204) == :unchanged
  expect layout.update([200, 0b1111], 205) == :erase_due
}

test "a counter resumes from any value, and takes its writes" (
  bits: Width,
  writes: ManyWrites,
  start: u64,
) {
  layout = Layout.counter(bits, writes)
  expect layout.cells() <= bits * writes
  var cells = layout.erased()
  expect layout.read(cells) == 0 and layout.writes_left(cells) == writes
  for step in 0..writes {
    expect write(layout, edit cells, fitted(bits, start +% u64(step)))
  }
}

test "a counter goes from its largest value round to 0" {
  layout = Layout.counter(bits: each(1, 7, 63, 64), writes: 3)
  var cells = layout.erased()
  for value in [fitted(layout.bits(), u64.max_value()), 0, 1] {
    expect write(layout, edit cells, value)
  }

  expect layout.update(cells, 0) == :erase_due
}

test "a lower count is a rise most of the way round" {
  wide = Layout.counter(bits: 16, writes: 9)
  expect wide.update([5, 0, 0], 4) == :erase_due
  narrow = Layout.counter(bits: 3, writes: 9)
  expect narrow.update([5, 0], 4) == :set([0b1111_1000, 0b11])
}

test "a counter takes a rise of more than its writes left, if its number is unused" {
  layout = Layout.counter(bits: 8, writes: 5)
  expect layout.read([0, 0b1111]) == 4 and layout.writes_left([0, 0b1111]) == 1
  expect layout.update([0, 0b1111], 204) == :set([200, 0])
}

test "a counter carries on from any pattern of bits" (
  bits: Width,
  writes: ManyWrites,
  noise: List<u8>,
  rises: List<u8>,
) {
  layout = Layout.counter(bits, writes)
  var cells = scribbled(layout, noise)
  for rise in rises {
    _ = write(layout, edit cells, fitted(bits, layout.read(cells) +% u64(rise)), cost: rise)
  }
}
