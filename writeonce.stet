// Stores changing values in cells that can only go from zero to one, so that they can be rewritten
// many times before they have to be erased.
//
// A Layout says how one value is spread over some bytes. It holds no cells and touches no device:
// you pass it the bytes as they are, and it tells you what they mean or which bits to set.

pub module

import ./bitmap { largest, newly_set }
import ./counter { Counter, steps_between }
import ./flag_set { FlagSet }
import ./register { Register }

// The number of bits in a value, from 1 to 64.
pub type Width = bitmap.Width

// A number of writes to size a layout for, from 1 to 2^44.
pub type Writes = bitmap.Writes

pub type Update =
  | unchanged      // The cells already hold the value.
  | set(List<u8>)  // A mask with a byte for each byte of the cells. Set the bits that it has.
  | erase_due      // The value doesn't fit. Erase the cells, and update them again.

// The cells aren't as long as the layout, so they probably belong to another one.
pub data WrongSize { expected: Size, given: Size }

// The value has more bits than the layout holds.
pub data TooLarge { value: u64, largest: u64 }

WrongSize is Shown {
  fn text(self) -> Text {
    "the layout takes {@expected.with_noun("byte", "bytes")}, not {@given}"
  }
}

TooLarge is Shown {
  fn text(self) -> Text {
    "the layout holds values up to {@largest}, and {@value} is too large"
  }
}

type Code = register(Register) | counter(Counter) | flag_set(FlagSet)

pub type Layout { code: Code }

// Sizes a register, in which any change of value is one write.
pub fn Layout.register(bits: Width, writes: Writes) -> Layout {
  Layout { code: :register(Register(bits, writes)) }
}

// Sizes a counter. The first update after an erase can go to any value and is one write. After
// that, a rise of n is n writes. The count goes from its largest value round to 0.
pub fn Layout.counter(bits: Width, writes: Writes) -> Layout {
  Layout { code: :counter(Counter(bits, writes)) }
}

// Sizes a set of flags, which are the bits of its value. The first update after an erase can go to
// any value and is one write. After that, each flag that changes is one write.
pub fn Layout.flag_set(flags: Width, writes: Writes) -> Layout {
  Layout { code: :flag_set(FlagSet(flags, writes)) }
}

// The width of the value.
pub fn Layout.bits(self) -> Width {
  match @code {
    :register(code) => code.bits
    :counter(code) => code.bits
    :flag_set(code) => code.bits
  }
}

// How many writes are guaranteed after an erase. It may be more than was asked for.
pub fn Layout.writes(self) -> Size {
  match @code {
    :register(code) => code.writes
    :counter(code) => code.writes
    :flag_set(code) => code.writes()
  }
}

// How many cells the layout uses. Any other bits of its last byte are never read or set.
pub fn Layout.cells(self) -> Size {
  match @code {
    :register(code) => code.size
    :counter(code) => code.size()
    :flag_set(code) => code.size()
  }
}

// How many bytes to set aside.
pub fn Layout.bytes(self) -> Size { @cells().ceil_div(8) }

// Returns the cells as they are after an erase.
pub fn Layout.erased(self) -> List<u8> { List.filled(@bytes(), u8(0)) }

// Returns the value that the cells hold. Every pattern of bits stands for some value.
pub fn Layout.read(self, cells: [u8]) -> u64 fails WrongSize {
  @check_size(cells)
  match @code {
    :register(code) => code.read(cells)
    :counter(code) => code.read(cells)
    :flag_set(code) => code.read(cells)
  }
}

// Returns how many more writes the cells are guaranteed to take. They may take more.
pub fn Layout.writes_left(self, cells: [u8]) -> Size fails WrongSize {
  @check_size(cells)
  match @code {
    :register(code) => code.writes_left(cells)
    :counter(code) => code.writes_left(cells)
    :flag_set(code) => code.writes_left(cells)
  }
}

// Works out which bits to set so that the cells read as the value.
pub fn Layout.update(self, cells: [u8], value: u64) -> Update fails WrongSize | TooLarge {
  current = @read(cells)
  if value > largest(@bits()) { fail TooLarge { value, largest: largest(@bits()) } }
  if value == current { return :unchanged }

  var next = copy cells
  fits = match @code {
    :register(code) => code.apply(edit next, current ^ value)
    :counter(code) => code.raise(edit next, steps_between(current, value, code.bits))
    :flag_set(code) => code.apply(edit next, current ^ value)
  }

  if fits { :set(newly_set(cells, next)) } else { :erase_due }
}

// Sets a mask's bits in cells that are in memory, as a device would.
pub fn set_bits(edit cells: [u8], mask: [u8]) {
  require mask.size == cells.size

  for at, bits in mask { cells[at] |= bits }
}

fn Layout.check_size(self, cells: [u8]) fails WrongSize {
  if cells.size != @bytes() { fail WrongSize { expected: @bytes(), given: cells.size } }
}
