// Keeps a value through a power cut, in two blocks that are erased separately.
//
// The value is in the current block, which is the one with the newer generation. Updates go there
// until it has no room. Then the value moves: the other block is erased, given the value, and only
// then marked with the next generation. A move never touches the current block.
//
// A caller may stop between two steps and ask again, so each call has to recognize what its own
// earlier steps left: a block with the value but no mark, or in a reset one with only a mark.

part proofs/durable, proofs/asking_again

import ./arrangement { generation_of, marks_set }
import ./bitmap { Width, Writes, largest, max_writes }
import ./bitmap { is_partway, with_bits }
import ./block { BlockLayout, Generation, Write, generations, read_generation }
import ./flag_set
import ./register
import ./writeonce { Kind, TooLarge, WrongSize }

// One of the two blocks, in the order that calls are given them. `Int(block)` is 0 or 1.
pub type Block = first | second

pub type Step =
  // A mask with a byte for each byte of the block. Set the bits that it has.
  | set(Block, List<u8>)
  | erase(Block)

// A block of this size has no room for even one write.
pub data TooSmall { needed: Size, given: Size }

TooSmall is Shown {
  fn text(self) -> Text {
    "one write needs {@needed} bytes in each block, not {@given}"
  }
}

pub type DurableLayout { block_layout: BlockLayout }

// Sizes a durable register. Writes count as they do for `Layout.register`.
pub fn DurableLayout.register(bits: Width, writes: Writes) -> DurableLayout {
  claim result.kind() == :register and result.bits() == bits and result.writes() == writes
  claim result.block_bytes() == arrangement.durable_register_bytes(bits, writes)
  claim every first: [u8], second: [u8] {
    if result.takes(first, second) {
      result.value(first, second) == arrangement.durable_register_value(bits, writes, first, second)
    }
  }

  DurableLayout { block_layout: BlockLayout(:register, bits, writes) }
}

// Sizes a durable counter. Writes count as they do for `Layout.counter`.
pub fn DurableLayout.counter(bits: Width, writes: Writes) -> DurableLayout {
  claim result.kind() == :counter and result.bits() == bits and result.writes() == writes
  claim result.block_bytes() == arrangement.durable_counter_bytes(bits, writes)
  claim every first: [u8], second: [u8] {
    if result.takes(first, second) {
      result.value(first, second) == arrangement.durable_counter_value(bits, writes, first, second)
    }
  }

  DurableLayout { block_layout: BlockLayout(:counter, bits, writes) }
}

// Sizes a durable set of flags. Writes count as they do for `Layout.flag_set`.
pub fn DurableLayout.flag_set(flags: Width, writes: Writes) -> DurableLayout {
  claim result.kind() == :flag_set and result.bits() == flags and result.writes() == writes
  claim result.block_bytes() == arrangement.durable_flag_set_bytes(flags, writes)
  claim every first: [u8], second: [u8] {
    if result.takes(first, second) {
      result.value(first, second)
        == arrangement.durable_flag_set_value(flags, writes, first, second)
    }
  }

  DurableLayout { block_layout: BlockLayout(:flag_set, flags, writes) }
}

// Sizes a layout for the largest number of writes that fits in blocks of some size. The layout may
// take fewer bytes than that, and its calls need exactly `block_bytes()`.
pub fn DurableLayout.fitting(kind: Kind, bits: Width, block_bytes: Size) -> DurableLayout
    fails TooSmall {
  spec least = bytes_for(kind, bits, 1)
  claim if least > block_bytes {
    fails TooSmall(small) and small.needed == least and small.given == block_bytes
  } else {
    succeeds and result.block_bytes() <= block_bytes
  }

  // It's the layout for its own number of writes, and no larger number fits.
  claim if succeeds { result == layout_for(kind, bits, result.writes()) }
  claim if succeeds {
    every more in result.writes() + 1..=max_writes { bytes_for(kind, bits, more) > block_bytes }
  }

  needed = BlockLayout(kind, bits, 1).bytes()
  if needed > block_bytes { fail TooSmall { needed, given: block_bytes } }

  // More writes never take fewer bytes, so a binary search finds the most that fit. Each one takes
  // at least a cell.
  var fits: Writes = 1, too_many = min(block_bytes * 8, max_writes) + 1
  proof if too_many <= max_writes { each_write_takes_a_cell(kind, bits, too_many) }
  while too_many - fits > 1 {
    invariant fits < too_many <= max_writes + 1 and bytes_for(kind, bits, fits) <= block_bytes
    invariant too_many > max_writes or bytes_for(kind, bits, too_many) > block_bytes

    writes = (fits + too_many) / 2
    if BlockLayout(kind, bits, writes).bytes() <= block_bytes {
      fits = writes
    } else {
      too_many = writes
    }
  }

  prove every more in too_many..=max_writes { bytes_for(kind, bits, more) > block_bytes } by {
    more_writes_take_more_bytes(kind, bits, too_many, more)
  }

  DurableLayout { block_layout: BlockLayout(kind, bits, fits) }
}

pub fn DurableLayout.kind(self) -> Kind { @block_layout.slot_layout.kind() }

// The width of the value.
pub fn DurableLayout.bits(self) -> Width { @block_layout.slot_layout.bits() }

// How many writes are guaranteed between erases, counting the update that erases as the first.
pub fn DurableLayout.writes(self) -> Size { @block_layout.writes }

// How many bytes to set aside in each of the two blocks.
pub fn DurableLayout.block_bytes(self) -> Size { @block_layout.bytes() }

// Returns one block as it is after an erase.
pub fn DurableLayout.erased(self) -> List<u8> {
  claim @is_erased(result) and every byte in result { byte == 0 }

  List.filled(@block_bytes(), u8(0))
}

// Returns the value that the blocks hold. Every pattern of bits stands for some value.
pub fn DurableLayout.read(self, first: [u8], second: [u8]) -> u64 fails WrongSize {
  claim if @takes(first, second) {
    succeeds and result == @value(first, second) and result < 1 << @bits()
  } else {
    fails WrongSize(wrong) and @is_first_misfit(wrong, first, second)
  }

  @check_sizes(first, second)
  current = current_block(first, second) else return 0
  @block_layout.read(current.of(first, second))
}

// Returns how many more writes are sure to need no erase, if none of them is cut. It counts the
// room in one block, so there may be more.
pub fn DurableLayout.writes_left(self, first: [u8], second: [u8]) -> Size fails WrongSize {
  claim if @takes(first, second) {
    succeeds and result == @reserve(Blocks { first, second })
  } else {
    fails WrongSize(wrong) and @is_first_misfit(wrong, first, second)
  }

  @check_sizes(first, second)
  match current_block(first, second) {
    some(current) => @block_layout.writes_left(current.of(first, second))
    none => if @block_layout.is_erased(first) or @block_layout.is_erased(second) {
      @writes()
    } else {
      0
    }
  }
}

// Works out the steps that make the blocks read as the value. Finish each before you start the
// next, and let nothing else change the blocks until the last is finished. If one is cut short,
// drop the rest: the blocks read as the old value or the new one.
pub fn DurableLayout.update(self, first: [u8], second: [u8], value: u64) -> List<Step>
    fails WrongSize | TooLarge {
  claim terminates
  claim if not @takes(first, second) {
    fails WrongSize(wrong) and @is_first_misfit(wrong, first, second)
  } else if value >= 1 << @bits() {
    fails TooLarge(large) and large.value == value and large.largest == (1 << @bits()) - 1
  } else {
    succeeds
  }

  // Writing the same value again takes no steps.
  claim if succeeds { result.is_empty() == (value == @value(first, second)) }

  spec before = Blocks { first, second }
  claim if succeeds {
    result.size <= @most_steps(before) and result.count(step => step is :erase(_)) <= 1
  }

  // A mask has only clear cells, and after the last step the blocks read as the value.
  claim if succeeds {
    @can_follow(before, result) and @value_of(before.after(result)) == value
  }

  // Wherever the steps are cut, the blocks read as the old value or the new one, and stay sound.
  claim if succeeds and before.is_sound() { @survives_cuts(before, result, value) }

  claim if succeeds {
    @spends_fairly(before, result, value) and @erases_in_turn(before, result)
  }

  held = @read(first, second)
  if value > largest(@bits()) { fail TooLarge { value, largest: largest(@bits()) } }
  if value == held { return [] }

  if current_block(first, second) is some(current)
      and @block_layout.next_write(current.of(first, second), value) is some(write) {
    spec planned = write
    steps = steps_for(write, current)
    proof stay_works(self, before, steps, planned, current, value)
    return steps
  }

  @move(first, second, value)
}

// Works out the steps of an update to 0 that leaves both blocks erased. If one is cut short, the
// blocks read as the old value or 0, and may hold earlier values until a reset is finished.
pub fn DurableLayout.reset(self, first: [u8], second: [u8]) -> List<Step> fails WrongSize {
  spec before = Blocks { first, second }
  claim terminates
  claim if @takes(first, second) {
    succeeds and result.size <= 4 and @wipes(before, result)
  } else {
    fails WrongSize(wrong) and @is_first_misfit(wrong, first, second)
  }

  claim if succeeds {
    result.is_empty() == (@is_erased(first) and @is_erased(second))
  }

  // If its cell won't set, its erases are enough.
  claim if succeeds {
    every block: Block { @is_erased(before.cells(block)) or result.has(:erase(block)) }
  }

  claim if succeeds and before.is_sound() { @survives_cuts(before, result, 0) }

  @check_sizes(first, second)
  current = current_block(first, second)
  if current is some(holder) and not @block_layout.has_at_most_mark(holder.of(first, second)) {
    return @hand_over_and_erase(first, second, holder)
  }

  // A block that has already taken over goes last, or the other's value could come back.
  last = current else :second
  var steps = List<Step>()
  if not @block_layout.is_erased(last.other().of(first, second)) {
    steps.push(:erase(last.other()))
  }

  if not @block_layout.is_erased(last.of(first, second)) { steps.push(:erase(last)) }
  prove before.after(steps[..0]) == before
  prove @is_erased(repeated_byte(0, first.size))
  proof if before.is_sound() { erases_survive(self, before, steps) }
  steps
}

// A cut erase of the current block could leave any value. So the other block takes over first, with
// nothing in it but a mark. That reads as 0, however its own erase is cut.
fn DurableLayout.hand_over_and_erase(
  self,
  first: [u8],
  second: [u8],
  current: Block,
) -> List<Step> {
  require first.size == @block_bytes(), second.size == first.size

  spec before = Blocks { first, second }
  proved require before.current() == current
  claim 1 <= result.size <= 4 and @wipes(before, result)
  claim if before.is_sound() { @survives_cuts(before, result, 0) }

  next = current.other()
  generation = generation_after(read_generation(current.of(first, second)))
  mark = @block_layout.mark_mask(generation)
  spec planned = mark
  var steps: List<Step> = [:set(next, mark), :erase(current), :erase(next)]
  if not @block_layout.is_erased(next.of(first, second)) { steps.insert(0, :erase(next)) }
  proof hand_over_wipes(self, before, steps, current, planned, generation)
  proof if before.is_sound() {
    hand_over_survives(self, before, steps, current, planned, generation)
  }

  steps
}

// The steps that start the next block with a value.
fn DurableLayout.move(self, first: [u8], second: [u8], value: u64) -> List<Step> {
  require first.size == @block_bytes(), second.size == first.size, value <= largest(@bits())

  spec before = Blocks { first, second }
  claim succeeds and 1 <= result.size <= @most_steps(before)
  claim succeeds and result.count(step => step is :erase(_)) <= 1
  claim succeeds and @can_follow(before, result) and @value_of(before.after(result)) == value
  claim if succeeds and before.is_sound() { @survives_cuts(before, result, value) }
  claim succeeds and @reserve(before.after(result)) == @writes() - 1
  claim succeeds and @erases_in_turn(before, result)
  claim if succeeds and has_erase(result) and before.current() is none { @reserve(before) == 0 }

  next = @next_block(first, second, value)
  (cells, other) = (next.of(first, second), next.other().of(first, second))
  generation = generation_after(read_generation(other))
  needs_erase = not @block_layout.can_start(cells, value)
  write = @block_layout.first_write(if needs_erase { @erased() } else { cells }, value, generation)
  spec planned = write
  var steps = steps_for(write, next)
  if needs_erase { steps.insert(0, :erase(next)) }

  // The other block's erase comes next, and it would miss that turn if a move took up its draft.
  if needs_erase and @block_layout.has_at_most_draft(other) {
    steps.insert(0, :set(next.other(), @block_layout.cancel_mask()))
    proof {
      block.draft_has_no_mark(@block_layout, other)
      block.draft_is_canceled(@block_layout, other, @block_layout.cancel_mask())
      move_works(self, before.after_step(steps[0]), steps[1..], planned, next, generation, value)
      cancel_works(self, before, steps, next.other(), @block_layout.cancel_mask(), value)
    }

    return steps
  }

  proof move_works(self, before, steps, planned, next, generation, value)
  steps
}

fn steps_for(take write: Write, block: Block) -> List<Step> {
  claim are_steps_for(result, write, block)

  Write { prepare, commit } = take write
  match take prepare {
    some(mask) => [:set(block, mask), :set(block, commit)]
    none => [:set(block, commit)]
  }
}

// Returns none if neither block has a generation, as before the first update has finished. Only
// another program's leftovers can have the same one twice.
fn current_block(first: [u8], second: [u8]) -> Block? {
  require first.size > 0, second.size > 0
  claim result == Blocks { first, second }.current()

  match (read_generation(first), read_generation(second)) {
    (none, none) => none
    (some(_), none) => :first
    (none, some(_)) => :second
    (some(a), some(b)) => if b == generation_after(a) { :second } else { :first }
  }
}

// The block that the value would move to. If either would do, it avoids an erase if it can.
fn DurableLayout.next_block(self, first: [u8], second: [u8], value: u64) -> Block {
  require first.size == @block_bytes(), second.size == first.size

  if current_block(first, second) is some(current) { return current.other() }
  if @block_layout.can_start(first, value) { :first } else { :second }
}

fn generation_after(generation: Generation?) -> Generation {
  if generation is some(last) { (last + 1) % generations } else { 0 }
}

fn Block.other(self) -> Block {
  if self == :first { :second } else { :first }
}

fn Block.of(self, first: [u8], second: [u8]) -> [u8] {
  if self == :first { first } else { second }
}

fn DurableLayout.check_sizes(self, first: [u8], second: [u8]) fails WrongSize {
  expected = @block_bytes()
  if first.size != expected { fail WrongSize { expected, given: first.size } }
  if second.size != expected { fail WrongSize { expected, given: second.size } }
}

// The claims are written in terms of these definitions, which are never compiled.

pub spec fn layout_for(kind: Kind, bits: Width, writes: Writes) -> DurableLayout {
  claim result.block_bytes() == bytes_for(kind, bits, writes)

  match kind {
    :register => DurableLayout.register(bits, writes)
    :counter => DurableLayout.counter(bits, writes)
    :flag_set => DurableLayout.flag_set(bits, writes)
  }
}

pub spec fn bytes_for(kind: Kind, bits: Int, writes: Int) -> Int {
  match kind {
    :register => arrangement.durable_register_bytes(bits, writes)
    :counter => arrangement.durable_counter_bytes(bits, writes)
    :flag_set => arrangement.durable_flag_set_bytes(bits, writes)
  }
}

// Both blocks are the layout's size.
pub spec fn DurableLayout.takes(self, first: [u8], second: [u8]) -> Bool {
  first.size == @block_bytes() and second.size == @block_bytes()
}

spec fn DurableLayout.is_first_misfit(self, wrong: WrongSize, first: [u8], second: [u8]) -> Bool {
  wrong.expected == @block_bytes()
    and wrong.given == if first.size != @block_bytes() { first.size } else { second.size }
}

// A block's cells are all clear. Its spare bits may hold anything.
pub spec fn DurableLayout.is_erased(self, cells: [u8]) -> Bool {
  @block_layout.spec_is_erased(cells)
}

// What `read` returns.
pub spec fn DurableLayout.value(self, first: [u8], second: [u8]) -> u64 {
  cells = arrangement.newer_block(first, second) else return 0
  @block_layout.value(cells)
}

// What the two blocks hold.
internal spec data Blocks { first: List<u8>, second: List<u8> }

internal spec fn DurableLayout.value_of(self, blocks: Blocks) -> u64 {
  @value(blocks.first, blocks.second)
}

internal spec fn Blocks.cells(self, block: Block) -> [u8] {
  if block == :first { @first } else { @second }
}

internal spec fn Blocks.after(self, steps: [Step]) -> Blocks {
  last = steps.last() else return self
  @after(steps[..steps.size - 1]).after_step(last)
}

internal spec fn Blocks.after_step(self, step: Step) -> Blocks {
  match step {
    :set(block, mask) => @with_cells(block, with_bits(@cells(block), mask))
    :erase(block) => @with_cells(block, repeated_byte(0, @cells(block).size))
  }
}

spec fn Blocks.with_cells(self, block: Block, cells: [u8]) -> Blocks {
  if block == :first { Blocks { ..self, first: cells } } else { Blocks { ..self, second: cells } }
}

// Each mask has only cells that are clear when its turn comes.
internal spec fn DurableLayout.can_follow(self, blocks: Blocks, steps: [Step]) -> Bool {
  every at, step in steps {
    if step is :set(block, mask) {
      @block_layout.can_set(blocks.after(steps[..at]).cells(block), mask)
    }
  }
}

// The steps leave both blocks erased, and none of them erases a block that's erased by then.
internal spec fn DurableLayout.wipes(self, before: Blocks, steps: [Step]) -> Bool {
  after = before.after(steps)
  @can_follow(before, steps)
    and @is_erased(after.first)
    and @is_erased(after.second)
    and every at, step in steps {
      if step is :erase(block) { not @is_erased(before.after(steps[..at]).cells(block)) }
    }
}

// The block that holds the value.
internal spec fn Blocks.current(self) -> Block? {
  match (generation_of(@first), generation_of(@second)) {
    (none, none) => none
    (some(_), none) => :first
    (none, some(_)) => :second
    (some(a), some(b)) => if b == (a + 1) % generations { :second } else { :first }
  }
}

// Neither mark has more than one cell set. That's true of erased blocks, and of all that updates
// and cuts can make of them, but perhaps not of another program's leftovers.
internal spec fn Blocks.is_sound(self) -> Bool {
  marks_set(@first) <= 1 and marks_set(@second) <= 1
}

internal spec fn DurableLayout.survives_cuts(
  self,
  before: Blocks,
  steps: [Step],
  value: u64,
) -> Bool {
  every at: Size, first: [u8], second: [u8] {
    @survives_cut(before, steps, at, Blocks { first, second }, value)
  }
}

// If a cut during step `at` can leave `torn`, that's sound, and reads as the old value or the new.
internal spec fn DurableLayout.survives_cut(
  self,
  before: Blocks,
  steps: [Step],
  at: Int,
  torn: Blocks,
  value: u64,
) -> Bool {
  opaque

  if not before.can_leave(steps, at, torn) { return true }
  torn.is_sound() and (@value_of(torn) == @value_of(before) or @value_of(torn) == value)
}

// The earlier steps are finished, and step `at` has changed any subset of its bits.
internal spec fn Blocks.can_leave(self, steps: [Step], at: Int, torn: Blocks) -> Bool {
  if not 0 <= at < steps.size { return false }
  from = @after(steps[..at])
  to = from.after_step(steps[at])
  is_partway(from.first, torn.first, to.first) and is_partway(from.second, torn.second, to.second)
}

// How many writes a change of value counts as, unless it's the first in a block.
pub spec fn DurableLayout.cost(self, from: u64, to: u64) -> Int {
  @block_layout.slot_layout.cost(from, to)
}

// What `writes_left` returns.
internal spec fn DurableLayout.reserve(self, blocks: Blocks) -> Int {
  if blocks.current() is some(current) { return @block_layout.reserve(blocks.cells(current)) }
  if @is_erased(blocks.first) or @is_erased(blocks.second) { @writes() } else { 0 }
}

// An update only takes a fourth step if both blocks are used, and neither has a value.
spec fn DurableLayout.most_steps(self, blocks: Blocks) -> Int {
  is_used = not @is_erased(blocks.first) and not @is_erased(blocks.second)
  if is_used and blocks.current() is none { 4 } else { 3 }
}

internal spec fn has_erase(steps: [Step]) -> Bool {
  any step in steps { step is :erase(_) }
}

// An update takes no more than its cost from the reserve, and only erases if that's short. One that
// erases, or is the first of all, counts as a single write in a new block.
internal spec fn DurableLayout.spends_fairly(
  self,
  before: Blocks,
  steps: [Step],
  value: u64,
) -> Bool {
  cost = if before.current() is none { Int(value != 0) } else { @cost(@value_of(before), value) }
  left = @reserve(before.after(steps))
  is_first = has_erase(steps) or (before.current() is none and steps.size > 0)
  left >= @reserve(before) - cost
    and (not has_erase(steps) or @reserve(before) < cost)
    and (not is_first or left == @writes() - 1)
}

// An erase passes the turn to the other block, and nothing else moves it.
internal spec fn DurableLayout.erases_in_turn(self, before: Blocks, steps: [Step]) -> Bool {
  after = before.after(steps)
  if not has_erase(steps) {
    return @turn(before) is none or @turn(after) == @turn(before)
  }

  every step in steps {
    if step is :erase(block) {
      @turn(before) != block.other() and @turn(after) == block.other()
    }
  }
}

// The block that the next move has to erase, if that's settled.
internal spec fn DurableLayout.turn(self, blocks: Blocks) -> Block? {
  current = try blocks.current()
  if @block_layout.spec_has_at_most_draft(blocks.cells(current.other())) {
    none
  } else {
    current.other()
  }
}
