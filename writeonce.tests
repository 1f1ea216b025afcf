import sim
import tasks

test "cells of the wrong size are refused" {
  layout = Layout.counter(bits: 8, writes: 5)
  cells = List.filled(each(0, 1, 3), u8(0))
  expect layout.read(cells) fails WrongSize { expected: 2, .. }
  expect layout.writes_left(cells) fails WrongSize { expected: 2, .. }
  expect layout.update(cells, 1) fails WrongSize { expected: 2, .. }
}

test "a value that's too large is refused, and isn't cut short" {
  layout = Layout.counter(bits: 8, writes: 5)
  expect layout.update([0, 0], 255) == :set([255, 0])
  expect layout.update([0, 0], 256) fails TooLarge { value: 256, largest: 255 }
}

test "every kind and width takes its largest value, and refuses the next" {
  for bits in 1..=63 {
    largest = (u64(1) << bits) - 1
    for layout in [Layout.register(bits, 3), Layout.counter(bits, 3), Layout.flag_set(bits, 3)] {
      expect layout.update(layout.erased(), largest) is :set(_)
      expect layout.update(layout.erased(), largest + 1) fails TooLarge {
        value: largest + 1,
        largest,
      }
    }
  }
}

test "the wrong size is reported ahead of a value that's too large" {
  layout = each(Layout.register(3, 4), Layout.counter(3, 9), Layout.flag_set(3, 5))
  given = each(0, 1, 3)
  expect layout.update(List.filled(given, u8(0)), 8) fails WrongSize { expected: 2, given }
}

test "a refusal says what was wrong" {
  expect "{WrongSize { expected: 2, given: 3 }}" == "the layout takes 2 bytes, not 3"
  expect "{TooLarge { value: 9, largest: 7 }}"
    == "the layout holds values up to 7, and 9 is too large"
}

test "a layout of one byte says so in the singular" {
  layout = Layout.register(bits: 3, writes: 2)
  answer = ("it reads {layout.read([0, 0])}") catch wrong { "{wrong}" }
  expect answer == "the layout takes 1 byte, not 2"
}

test "the last byte's spare bits are ignored" (noise: [u8; 2], value: u8) {
  layout = each(Layout.register(3, 4), Layout.counter(3, 9), Layout.flag_set(3, 5))
  expect 8 < layout.cells() < 16
  spare = u8(0xff) <<% (layout.cells() - 8)
  clean = [noise[0], noise[1] & ~spare]
  dirty = [noise[0], noise[1] | spare]
  expect layout.read(dirty) == layout.read(clean)
  expect layout.writes_left(dirty) == layout.writes_left(clean)
  expect layout.update(dirty, value % 8) == layout.update(clean, value % 8)
}

fn bytes_needed(writes: Writes) -> List<Int> {
  [
    Layout.register(32, writes).bytes(),
    Layout.counter(32, writes).bytes(),
    Layout.flag_set(16, writes).bytes(),
  ]
}

// README.md has these in a table.
test bytes_needed {
  10   => [30, 6, 8]
  100  => [239, 17, 38]
  1000 => [1534, 129, 194]
}

test "sizes from outside can be checked" {
  expect Width.of(0) is none and Width.of(64) == 64 and Width.of(65) is none
  expect Writes.of(0) is none and Writes.of(1) == 1 and Writes.of((1 << 44) + 1) is none
}

test "a size that's out of range panics" {
  (bits, writes) = each((0, 5), (65, 5), (8, 0), (8, (1 << 44) + 1))
  sim.allow_panics(3)
  expect tasks.isolated(() => Layout.register(bits, writes).cells()) fails tasks.StopReport { .. }
  expect tasks.isolated(() => Layout.counter(bits, writes).cells()) fails tasks.StopReport { .. }
  expect tasks.isolated(() => Layout.flag_set(bits, writes).cells()) fails tasks.StopReport { .. }
}

test "a mask of the wrong size panics" {
  mask = List.filled(each(1, 3), u8(1))
  sim.allow_panics(1)
  expect tasks.isolated(() => {
    var cells = [u8(0), 0]
    set_bits(edit cells, mask)
    cells
  }) fails tasks.StopReport { .. }
}
