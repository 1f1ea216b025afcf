// Keeps a value through a power cut, in two blocks that are erased separately.
//
// The value is in the current block, which is the one with the newer generation. Updates go there
// until it has no room. Then the value moves: the other block is erased, given the value, and only
// then marked with the next generation. A move never touches the current block.
//
// This file has the calls on a layout. durable/ has how one is sized, how steps are planned, and
// the definitions that the claims are written in.

part durable/sizing, durable/planning, durable/spec, durable/cuts
part proofs/durable, proofs/asking_again

import ./arrangement { generation_of, marks_set }
import ./bitmap { Width, Writes, largest, max_writes }
import ./bitmap { is_partway, with_bits }
import ./block { BlockLayout, Generation, Write, generations, read_generation }
import ./flag_set
import ./register
import ./writeonce { Kind, TooLarge, WrongSize }

// One of the two blocks, in the order that calls are given them. `Int(block)` is 0 or 1.
pub type Block = first | second

pub type Step =
  // A mask with a byte for each byte of the block. Set the bits that it has.
  | set(Block, List<u8>)
  | erase(Block)

// A block of this size has no room for even one write.
pub data TooSmall { needed: Size, given: Size }

TooSmall is Shown {
  fn text(self) -> Text {
    "one write needs {@needed} bytes in each block, not {@given}"
  }
}

pub type DurableLayout { block_layout: BlockLayout }

pub fn DurableLayout.kind(self) -> Kind { @block_layout.slot_layout.kind() }

// The width of the value.
pub fn DurableLayout.bits(self) -> Width { @block_layout.slot_layout.bits() }

// How many writes are guaranteed between erases, counting the update that erases as the first.
pub fn DurableLayout.writes(self) -> Size { @block_layout.writes }

// How many bytes to set aside in each of the two blocks.
pub fn DurableLayout.block_bytes(self) -> Size { @block_layout.bytes() }

// Returns one block as it is after an erase.
pub fn DurableLayout.erased(self) -> List<u8> {
  claim @is_erased(result) and every byte in result { byte == 0 }

  List.filled(@block_bytes(), u8(0))
}

// Returns the value that the blocks hold. Every pattern of bits stands for some value.
pub fn DurableLayout.read(self, first: [u8], second: [u8]) -> u64 fails WrongSize {
  claim if @takes(first, second) {
    succeeds and result == @value(first, second) and result < 1 << @bits()
  } else {
    fails WrongSize(wrong) and @is_first_misfit(wrong, first, second)
  }

  @check_sizes(first, second)
  current = current_block(first, second) else return 0
  @block_layout.read(current.of(first, second))
}

// Returns how many more writes are sure to need no erase, if none of them is cut. It counts the
// room in one block, so there may be more.
pub fn DurableLayout.writes_left(self, first: [u8], second: [u8]) -> Size fails WrongSize {
  claim if @takes(first, second) {
    succeeds and result == @reserve(Blocks { first, second })
  } else {
    fails WrongSize(wrong) and @is_first_misfit(wrong, first, second)
  }

  @check_sizes(first, second)
  match current_block(first, second) {
    some(current) => @block_layout.writes_left(current.of(first, second))
    none => if @block_layout.is_erased(first) or @block_layout.is_erased(second) {
      @writes()
    } else {
      0
    }
  }
}

// Works out the steps that make the blocks read as the value. Finish each before you start the
// next, and let nothing else change the blocks until the last is finished. If one is cut short,
// drop the rest: the blocks read as the old value or the new one.
pub fn DurableLayout.update(self, first: [u8], second: [u8], value: u64) -> List<Step>
    fails WrongSize | TooLarge {
  claim terminates
  claim if not @takes(first, second) {
    fails WrongSize(wrong) and @is_first_misfit(wrong, first, second)
  } else if value >= 1 << @bits() {
    fails TooLarge(large) and large.value == value and large.largest == (1 << @bits()) - 1
  } else {
    succeeds
  }

  // Writing the same value again takes no steps.
  claim if succeeds { result.is_empty() == (value == @value(first, second)) }

  spec before = Blocks { first, second }
  claim if succeeds {
    result.size <= @most_steps(before) and result.count(step => step is :erase(_)) <= 1
  }

  // A mask has only clear cells, and after the last step the blocks read as the value.
  claim if succeeds {
    @can_follow(before, result) and @value_of(before.after(result)) == value
  }

  // Wherever the steps are cut, the blocks read as the old value or the new one, and stay sound.
  claim if succeeds and before.is_sound() { @survives_cuts(before, result, value) }

  claim if succeeds {
    @spends_fairly(before, result, value) and @erases_in_turn(before, result)
  }

  held = @read(first, second)
  if value > largest(@bits()) { fail TooLarge { value, largest: largest(@bits()) } }
  if value == held { return [] }

  if current_block(first, second) is some(current)
      and @block_layout.next_write(current.of(first, second), value) is some(write) {
    spec planned = write  // The steps take the write's masks, but the proof still needs them.
    steps = steps_for(write, current)
    proof stay_works(self, before, steps, planned, current, value)
    return steps
  }

  @move(first, second, value)
}

// Works out the steps of an update to 0 that leaves both blocks erased. If one is cut short, the
// blocks read as the old value or 0, and may hold earlier values until a reset is finished.
pub fn DurableLayout.reset(self, first: [u8], second: [u8]) -> List<Step> fails WrongSize {
  spec before = Blocks { first, second }
  claim terminates
  claim if @takes(first, second) {
    succeeds and result.size <= 4 and @wipes(before, result)
  } else {
    fails WrongSize(wrong) and @is_first_misfit(wrong, first, second)
  }

  claim if succeeds {
    result.is_empty() == (@is_erased(first) and @is_erased(second))
  }

  // If its cell won't set, its erases are enough.
  claim if succeeds {
    every block: Block { @is_erased(before.cells(block)) or result.has(:erase(block)) }
  }

  claim if succeeds and before.is_sound() { @survives_cuts(before, result, 0) }

  @check_sizes(first, second)
  current = current_block(first, second)
  if current is some(holder) and not @block_layout.has_at_most_mark(holder.of(first, second)) {
    @hand_over_and_erase(first, second, holder)
  } else {
    @erase_used_blocks(first, second, current)
  }
}

// Returns none if neither block has a generation, as before the first update has finished. Only
// another program's leftovers can have the same one twice.
fn current_block(first: [u8], second: [u8]) -> Block? {
  require first.size > 0, second.size > 0
  claim result == Blocks { first, second }.current()

  match (read_generation(first), read_generation(second)) {
    (none, none) => none
    (some(_), none) => :first
    (none, some(_)) => :second
    (some(a), some(b)) => if b == generation_after(a) { :second } else { :first }
  }
}

fn generation_after(generation: Generation?) -> Generation {
  if generation is some(last) { (last + 1) % generations } else { 0 }
}

fn Block.other(self) -> Block {
  if self == :first { :second } else { :first }
}

fn Block.of(self, first: [u8], second: [u8]) -> [u8] {
  if self == :first { first } else { second }
}

fn DurableLayout.check_sizes(self, first: [u8], second: [u8]) fails WrongSize {
  expected = @block_bytes()
  if first.size != expected { fail WrongSize { expected, given: first.size } }
  if second.size != expected { fail WrongSize { expected, given: second.size } }
}
