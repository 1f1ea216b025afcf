test largest {
  1  => 1
  8  => 255
  64 => 0xffff_ffff_ffff_ffff
}

test "cells are numbered from the lowest bit of the first byte" {
  var cells = [u8(0); 2]
  set_cell(edit cells, 1)
  set_cell(edit cells, 15)
  expect cells == [0b10, 0b1000_0000]
  expect is_set(cells, 1) and is_set(cells, 15) and not is_set(cells, 0)
}

test "counting by bytes agrees with counting one cell at a time" (cells: [u8; 4]) {
  for from in 0..=32 {
    var clear = 0
    for to in from..=32 {
      expect count_clear(cells, from, to) == clear
      if to < 32 and not is_set(cells, to) { clear += 1 }
    }
  }
}

test "the first clear cells are set, past any full bytes" {
  var cells: [u8; 4] = [0b1111_0000, 0xff, 0b0101, 0]
  set_first_clear(edit cells, 3, 30, 3)
  expect cells == [0b1111_1000, 0xff, 0b1111, 0]
}

test "a number reads back, and uses only its own cells" (number: u64, width: Width, from: u8) {
  value = number & largest(width)
  var cells = [u8(0); 40]
  write_number(edit cells, from, width, value)
  expect read_number(cells, from, width) == value
  expect count_clear(cells, 0, 320) == 320 - value.count_ones()
}
