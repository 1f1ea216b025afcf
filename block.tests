// A byte of header, with four cells of tally, and then a byte for each slot, with one spare bit.
fn small_counter() -> BlockLayout { BlockLayout(:counter, 3, 5) }

fn generation_in(header: u8) -> Generation? { read_generation([header]) }

test generation_in {
  0b000       => none
  0b001       => 0
  0b010       => 1
  0b100       => 2
  0b011       => none
  0b111       => none
  0b1111_1010 => 1
}

test "the first write goes to slot 0, and the mark commits it" {
  layout = small_counter()
  expect layout.draft_mask([0, 0, 0], 5) == [0, 5, 0] and layout.mark_mask(2) == [0b100, 0, 0]
  expect layout.draft_mask([0, 0, 0], 0) is none and layout.mark_mask(0) == [0b001, 0, 0]
}

test "a later write goes to the idle slot, and the tally commits it" {
  layout = small_counter()
  expect layout.next_write([1, 5, 0], 6) == Write { prepare: [0, 0, 6], commit: [0b1000, 0, 0] }
  expect layout.read([1, 5, 6]) == 5
  expect layout.read([0b1001, 5, 6]) == 6

  // Slot 0 missed a write, so it has to rise by two.
  expect layout.next_write([0b1001, 5, 6], 7)
    == Write { prepare: [0, 0b1_1000, 0], commit: [0b1_0000, 0, 0] }
  expect layout.next_write([0b1001, 5, 6], 5) == Write { prepare: none, commit: [0b1_0000, 0, 0] }
}

test "a write needs room in both the tally and the idle slot" {
  layout = small_counter()
  expect layout.next_write([0b111_1001, 5, 0], 6) is none
  expect layout.next_write([0b1001, 5, 6], 4) is none
}

test "a block is erased whatever its spare bits hold" {
  (byte, bit) = (each(0..3), each(0..8))
  var cells = [u8(0); 3]
  cells[byte] = u8(1) << bit
  expect small_counter().is_erased(cells) == (bit == 7)
}
