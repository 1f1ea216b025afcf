// Keeps a value through a power cut, in two blocks that are erased separately.
//
// The value is in the current block, which is the one with the newer generation. Updates go there
// until it has no room. Then the value moves: the other block is erased, given the value, and only
// then marked with the next generation. A move never touches the current block.

import ./arrangement
import ./bitmap { Width, Writes, largest, max_writes }
import ./block { BlockLayout, Generation, Write, generations, read_generation }
import ./writeonce { Kind, TooLarge, WrongSize }

// One of the two blocks, in the order that calls are given them. `Int(block)` is 0 or 1.
pub type Block = first | second

pub type Step =
  // A mask with a byte for each byte of the block. Set the bits that it has.
  | set(Block, List<u8>)
  | erase(Block)

// A block of this size has no room for even one write.
pub data TooSmall { needed: Size, given: Size }

TooSmall is Shown {
  fn text(self) -> Text {
    "one write needs {@needed} bytes in each block, not {@given}"
  }
}

pub type DurableLayout { block: BlockLayout }

// Sizes a durable register. Writes count as they do for `Layout.register`.
pub fn DurableLayout.register(bits: Width, writes: Writes) -> DurableLayout {
  claim result.kind() == :register and result.bits() == bits and result.writes() == writes
  claim result.block_bytes() == arrangement.durable_register_bytes(bits, writes)
  claim every first: [u8], second: [u8] {
    if result.takes(first, second) {
      result.value(first, second) == arrangement.durable_register_value(bits, writes, first, second)
    }
  }

  DurableLayout { block: BlockLayout(:register, bits, writes) }
}

// Sizes a durable counter. Writes count as they do for `Layout.counter`.
pub fn DurableLayout.counter(bits: Width, writes: Writes) -> DurableLayout {
  claim result.kind() == :counter and result.bits() == bits and result.writes() == writes
  claim result.block_bytes() == arrangement.durable_counter_bytes(bits, writes)
  claim every first: [u8], second: [u8] {
    if result.takes(first, second) {
      result.value(first, second) == arrangement.durable_counter_value(bits, writes, first, second)
    }
  }

  DurableLayout { block: BlockLayout(:counter, bits, writes) }
}

// Sizes a durable set of flags. Writes count as they do for `Layout.flag_set`.
pub fn DurableLayout.flag_set(flags: Width, writes: Writes) -> DurableLayout {
  claim result.kind() == :flag_set and result.bits() == flags and result.writes() == writes
  claim result.block_bytes() == arrangement.durable_flag_set_bytes(flags, writes)
  claim every first: [u8], second: [u8] {
    if result.takes(first, second) {
      result.value(first, second)
        == arrangement.durable_flag_set_value(flags, writes, first, second)
    }
  }

  DurableLayout { block: BlockLayout(:flag_set, flags, writes) }
}

// Sizes a layout for the largest number of writes that fits in blocks of some size. The layout may
// take fewer bytes than that, and its calls need exactly `block_bytes()`.
pub fn DurableLayout.fitting(kind: Kind, bits: Width, block_bytes: Size) -> DurableLayout
    fails TooSmall {
  needed = BlockLayout(kind, bits, 1).bytes()
  if needed > block_bytes { fail TooSmall { needed, given: block_bytes } }

  // More writes never take fewer bytes, so a binary search finds the most that fit. Each one takes
  // at least a cell.
  var fits: Writes = 1, too_many = min(block_bytes * 8, max_writes) + 1
  while too_many - fits > 1 {
    writes = (fits + too_many) / 2
    if BlockLayout(kind, bits, writes).bytes() <= block_bytes {
      fits = writes
    } else {
      too_many = writes
    }
  }

  DurableLayout { block: BlockLayout(kind, bits, fits) }
}

pub fn DurableLayout.kind(self) -> Kind { @block.slot.kind() }

// The width of the value.
pub fn DurableLayout.bits(self) -> Width { @block.slot.bits() }

// How many writes are guaranteed between erases, counting the update that erases as the first.
pub fn DurableLayout.writes(self) -> Size { @block.writes }

// How many bytes to set aside in each of the two blocks.
pub fn DurableLayout.block_bytes(self) -> Size { @block.bytes() }

// Returns one block as it is after an erase.
pub fn DurableLayout.erased(self) -> List<u8> { List.filled(@block_bytes(), u8(0)) }

// Returns the value that the blocks hold. Every pattern of bits stands for some value.
pub fn DurableLayout.read(self, first: [u8], second: [u8]) -> u64 fails WrongSize {
  claim if @takes(first, second) {
    succeeds and result == @value(first, second) and result < 1 << @bits()
  } else {
    fails WrongSize(wrong) and @is_first_misfit(wrong, first, second)
  }

  @check_sizes(first, second)
  current = current_block(first, second) else return 0
  @block.read(current.of(first, second))
}

// Returns how many more writes are sure to need no erase, if none of them is cut. It counts the
// room in one block, so there may be more.
pub fn DurableLayout.writes_left(self, first: [u8], second: [u8]) -> Size fails WrongSize {
  @check_sizes(first, second)
  match current_block(first, second) {
    some(current) => @block.writes_left(current.of(first, second))
    none => if @block.is_blank(first) or @block.is_blank(second) { @writes() } else { 0 }
  }
}

// Works out the steps that make the blocks read as the value. Finish each before you start the
// next. If one is cut short, drop the rest: the blocks read as the old value or the new one.
pub fn DurableLayout.update(self, first: [u8], second: [u8], value: u64) -> List<Step>
    fails WrongSize | TooLarge {
  claim terminates
  claim if not @takes(first, second) {
    fails WrongSize(wrong) and @is_first_misfit(wrong, first, second)
  } else if value >= 1 << @bits() {
    fails TooLarge(large) and large.value == value and large.largest == (1 << @bits()) - 1
  } else {
    succeeds
  }

  held = @read(first, second)
  if value > largest(@bits()) { fail TooLarge { value, largest: largest(@bits()) } }
  if value == held { return [] }

  if current_block(first, second) is some(current)
      and @block.next_write(current.of(first, second), value) is some(write) {
    return steps_for(write, current)
  }

  @move(first, second, value)
}

// The steps that start the next block with a value.
fn DurableLayout.move(self, first: [u8], second: [u8], value: u64) -> List<Step> {
  require first.size == @block_bytes(), second.size == first.size, value <= largest(@bits())

  next = @next_block(first, second)
  generation = generation_after(read_generation(next.other().of(first, second)))
  steps = steps_for(@block.first_write(value, generation), next)
  if @block.is_blank(next.of(first, second)) { steps } else { [Step.erase(next)] + steps }
}

fn steps_for(take write: Write, block: Block) -> List<Step> {
  Write { prepare, commit } = take write
  match take prepare {
    some(mask) => [:set(block, mask), :set(block, commit)]
    none => [:set(block, commit)]
  }
}

// Returns none if neither block has a generation, as before the first update has finished. Only
// another program's leftovers can have the same one twice.
fn current_block(first: [u8], second: [u8]) -> Block? {
  require first.size > 0, second.size > 0

  match (read_generation(first), read_generation(second)) {
    (none, none) => none
    (some(_), none) => :first
    (none, some(_)) => :second
    (some(a), some(b)) => if b == generation_after(a) { :second } else { :first }
  }
}

// The block that the value would move to. If either would do, an erased one saves an erase.
fn DurableLayout.next_block(self, first: [u8], second: [u8]) -> Block {
  require first.size == @block_bytes(), second.size == first.size

  if current_block(first, second) is some(current) { return current.other() }
  if @block.is_blank(first) { :first } else { :second }
}

fn generation_after(generation: Generation?) -> Generation {
  if generation is some(last) { (last + 1) % generations } else { 0 }
}

fn Block.other(self) -> Block {
  if self == :first { :second } else { :first }
}

fn Block.of(self, first: [u8], second: [u8]) -> [u8] {
  if self == :first { first } else { second }
}

fn DurableLayout.check_sizes(self, first: [u8], second: [u8]) fails WrongSize {
  expected = @block_bytes()
  if first.size != expected { fail WrongSize { expected, given: first.size } }
  if second.size != expected { fail WrongSize { expected, given: second.size } }
}

// The claims are written in terms of these definitions, which are never compiled.

// Both blocks are the layout's size.
pub spec fn DurableLayout.takes(self, first: [u8], second: [u8]) -> Bool {
  first.size == @block_bytes() and second.size == @block_bytes()
}

spec fn DurableLayout.is_first_misfit(self, wrong: WrongSize, first: [u8], second: [u8]) -> Bool {
  wrong.expected == @block_bytes()
    and wrong.given == if first.size != @block_bytes() { first.size } else { second.size }
}

// What `read` returns.
pub spec fn DurableLayout.value(self, first: [u8], second: [u8]) -> u64 {
  cells = arrangement.newer_block(first, second) else return 0
  @block.value(cells)
}
