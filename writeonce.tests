test "cells of the wrong size are refused" {
  layout = Layout.counter(bits: 8, writes: 5)
  cells = List.filled(each(0, 1, 3), u8(0))
  expect layout.read(cells) fails WrongSize { expected: 2, .. }
  expect layout.writes_left(cells) fails WrongSize { expected: 2, .. }
  expect layout.update(cells, 1) fails WrongSize { expected: 2, .. }
}

test "a value that's too large is refused, and isn't cut short" {
  layout = Layout.counter(bits: 8, writes: 5)
  expect layout.update([0, 0], 255) == :set([255, 0])
  expect layout.update([0, 0], 256) fails TooLarge { value: 256, largest: 255 }
}

test "a refusal says what was wrong" {
  expect "{WrongSize { expected: 2, given: 3 }}" == "the layout takes 2 bytes, not 3"
  expect "{TooLarge { value: 9, largest: 7 }}"
    == "the layout holds values up to 7, and 9 is too large"
}
