// Stores changing values in cells that can only go from zero to one, so that they can be rewritten
// many times before they have to be erased.
//
// A Layout says how one value is spread over some bytes. It holds no cells and touches no device:
// you pass it the bytes as they are, and it tells you what they mean or which bits to set. A
// DurableLayout does the same for two blocks, and keeps its value through a power cut.

pub module

part proofs/writeonce

// Cells come from a device, and may hold anything.
must not panic

import ./arrangement { cell }
import ./bitmap { largest, newly_set }
import ./bitmap { is_erased, same_cells, with_bits }
import ./counter { Counter, steps_between }
import ./durable
import ./flag_set { FlagSet }
import ./register { Register }

// The number of bits in a value, from 1 to 64.
pub type Width = bitmap.Width

// A number of writes to size a layout for, from 1 to 2^44.
pub type Writes = bitmap.Writes

// A layout that keeps its value through a power cut, in two blocks.
pub type DurableLayout = durable.DurableLayout

// One step of a durable update, which is `:set(block, mask)` or `:erase(block)`.
pub type Step = durable.Step

// The block that a step changes, which is `:first` or `:second`.
pub type Block = durable.Block

pub type Update =
  | unchanged      // The cells already hold the value.
  | set(List<u8>)  // A mask with a byte for each byte of the cells. Set the bits that it has.
  | erase_due      // The value doesn't fit. Erase the cells, and update them again.

// The cells aren't as long as the layout, so they probably belong to another one.
pub data WrongSize { expected: Size, given: Size }

// The value has more bits than the layout holds.
pub data TooLarge { value: u64, largest: u64 }

// A durable layout can't be sized for blocks this small. It says how many bytes are `needed`.
pub type TooSmall = durable.TooSmall

WrongSize is Shown {
  fn text(self) -> Text {
    "the layout takes {@expected.with_noun("byte", "bytes")}, not {@given}"
  }
}

TooLarge is Shown {
  fn text(self) -> Text {
    "the layout holds values up to {@largest}, and {@value} is too large"
  }
}

pub type Kind = register | counter | flag_set

type Code = register(Register) | counter(Counter) | flag_set(FlagSet)

pub type Layout { code: Code }

// Sizes a register, in which any change of value is one write.
pub fn Layout.register(bits: Width, writes: Writes) -> Layout {
  claim result.kind() == :register and result.bits() == bits and result.writes() >= writes
  claim result.cells() == arrangement.register_cells(bits, writes)
  claim every cells: [u8] {
    result.value(cells) == arrangement.register_value(bits, writes, cells)
  }

  Layout { code: :register(Register(bits, writes)) }
}

// Sizes a counter. The first update after an erase can go to any value and is one write. After
// that, a rise of n is n writes. The count goes from its largest value round to 0.
pub fn Layout.counter(bits: Width, writes: Writes) -> Layout {
  claim result.kind() == :counter and result.bits() == bits and result.writes() >= writes
  claim result.cells() == arrangement.counter_cells(bits, writes)
  claim every cells: [u8] {
    result.value(cells) == arrangement.counter_value(bits, writes, cells)
  } by {
    counter.counter_is_arranged(Counter(bits, writes), cells)
  }

  Layout { code: :counter(Counter(bits, writes)) }
}

// Sizes a set of flags, which are the bits of its value. The first update after an erase can go to
// any value and is one write. After that, each flag that changes is one write.
pub fn Layout.flag_set(flags: Width, writes: Writes) -> Layout {
  claim result.kind() == :flag_set and result.bits() == flags and result.writes() >= writes
  claim result.cells() == arrangement.flag_set_cells(flags, writes)
  claim every cells: [u8] {
    result.value(cells) == arrangement.flag_set_value(flags, writes, cells)
  }

  Layout { code: :flag_set(FlagSet(flags, writes)) }
}

pub fn Layout.kind(self) -> Kind {
  match @code {
    :register(_) => :register
    :counter(_) => :counter
    :flag_set(_) => :flag_set
  }
}

// The width of the value.
pub fn Layout.bits(self) -> Width {
  match @code {
    :register(code) => code.bits
    :counter(code) => code.bits
    :flag_set(code) => code.bits
  }
}

// How many writes are guaranteed after an erase. It may be more than was asked for.
pub fn Layout.writes(self) -> Size {
  match @code {
    :register(code) => code.writes
    :counter(code) => code.writes
    :flag_set(code) => code.writes()
  }
}

// How many cells the layout uses. Any other bits of its last byte are never read or set.
pub fn Layout.cells(self) -> Size {
  match @code {
    :register(code) => code.size
    :counter(code) => code.size()
    :flag_set(code) => code.size()
  }
}

// How many bytes to set aside.
pub fn Layout.bytes(self) -> Size {
  claim @cells() <= result * 8 < @cells() + 8

  @cells().ceil_div(8)
}

// Returns the cells as they are after an erase.
pub fn Layout.erased(self) -> List<u8> {
  claim result.size == @bytes() and every byte in result { byte == 0 }
  claim is_erased(result, @cells())
  claim @value(result) == 0 and @reserve(result) == @writes() by { erased_layout(self, result) }

  List.filled(@bytes(), u8(0))
}

// Returns the value that the cells hold. Every pattern of bits stands for some value.
pub fn Layout.read(self, cells: [u8]) -> u64 fails WrongSize {
  claim fails == (cells.size != @bytes())
  claim if succeeds { result == @value(cells) and result < 1 << @bits() }

  proof value_fits(self, cells)
  @check_size(cells)
  match @code {
    :register(code) => code.read(cells)
    :counter(code) => code.read(cells)
    :flag_set(code) => code.read(cells)
  }
}

// Returns how many more writes the cells are guaranteed to take. They may take more.
pub fn Layout.writes_left(self, cells: [u8]) -> Size fails WrongSize {
  claim fails == (cells.size != @bytes())
  claim if succeeds { result == @reserve(cells) }

  @check_size(cells)
  match @code {
    :register(code) => code.writes_left(cells)
    :counter(code) => code.writes_left(cells)
    :flag_set(code) => code.writes_left(cells)
  }
}

// Works out which bits to set so that the cells read as the value. Nothing else may change the
// cells until those bits are set.
pub fn Layout.update(self, cells: [u8], value: u64) -> Update fails WrongSize | TooLarge {
  claim terminates
  claim fails == (cells.size != @bytes() or value >= 1 << @bits())

  // The size is checked first, so it's the failure if both are wrong.
  claim if cells.size != @bytes() {
    fails WrongSize(wrong) and wrong.expected == @bytes() and wrong.given == cells.size
  } else if value >= 1 << @bits() {
    fails TooLarge(large) and large.value == value and large.largest == (1 << @bits()) - 1
  }

  // Writing the same value again uses nothing.
  claim if succeeds { (result is :unchanged) == (value == @value(cells)) }

  // Only clear cells of the layout are set, and the cells then read as the value.
  claim if succeeds and result is :set(mask) {
    mask.size == cells.size
      and (every at in 0..mask.size * 8 {
        if cell(mask, at) { at < @cells() and not cell(cells, at) }
      })
      and @value(with_bits(cells, mask)) == value
  }

  // An update takes no more than its cost from the reserve, and only needs an erase if that's
  // short.
  spec cost = if is_erased(cells, @cells()) { 1 } else { @cost(@value(cells), value) }
  claim if succeeds and result is :set(mask) {
    @reserve(with_bits(cells, mask)) >= @reserve(cells) - cost
  }

  claim if succeeds and result is :erase_due { @reserve(cells) < cost }

  // However little is in reserve, an update that has room is made.
  claim if succeeds { (result is :erase_due) == not @has_room(cells, value) }

  current = @read(cells)
  if value > largest(@bits()) { fail TooLarge { value, largest: largest(@bits()) } }
  if value == current { return :unchanged }

  proof value_fits(self, cells)
  var next = copy cells
  fits = match @code {
    :register(code) => code.apply(edit next, current ^ value)
    :counter(code) => code.raise(edit next, steps_between(current, value, code.bits))
    :flag_set(code) => code.apply(edit next, current ^ value)
  }

  prove current ^ (current ^ value) == value by bits
  if fits { :set(newly_set(cells, next)) } else { :erase_due }
}

// Sets a mask's bits in cells that are in memory, as a device would.
pub fn set_bits(edit cells: [u8], mask: [u8]) {
  require mask.size == cells.size
  claim cells == with_bits(old cells, mask)

  for at, bits in mask { cells[at] |= bits }
}

fn Layout.check_size(self, cells: [u8]) fails WrongSize {
  if cells.size != @bytes() { fail WrongSize { expected: @bytes(), given: cells.size } }
}

// The claims are written in terms of these definitions, which are never compiled.

// How many writes a change of value counts as, unless it's the first since an erase.
pub spec fn Layout.cost(self, from: u64, to: u64) -> Int {
  claim if from == to { result == 0 } else { result >= 1 or from >= 1 << @bits() } by {
    prove ((from ^ to).count_ones() == 0) == (from == to) by bits
  }

  match @kind() {
    :register => Int(from != to)
    :counter => if to >= from { to - from } else { to + (1 << @bits()) - from }
    :flag_set => (from ^ to).count_ones()
  }
}

// Whether the cells can take a value without an erase. Each code says what room it needs.
pub spec fn Layout.has_room(self, cells: [u8], value: u64) -> Bool {
  current = @value(cells)
  if value == current { return true }
  match @code {
    :register(code) => code.has_room(cells, current ^ value)
    :counter(code) => code.has_room(cells, @cost(current, value))
    :flag_set(code) => code.has_room(cells, current ^ value)
  }
}

// What `read` returns.
pub spec fn Layout.value(self, cells: [u8]) -> u64 {
  opaque

  match @code {
    :register(code) => code.value(cells)
    :counter(code) => code.value(cells)
    :flag_set(code) => code.value(cells)
  }
}

// What `writes_left` returns.
pub spec fn Layout.reserve(self, cells: [u8]) -> Int {
  opaque

  match @code {
    :register(code) => code.reserve(cells)
    :counter(code) => code.reserve(cells)
    :flag_set(code) => code.reserve(cells)
  }
}
