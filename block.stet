// One block of a durable layout is a header and two slots, each of which begins at a whole byte. A
// slot holds a value in an ordinary layout. The header is a mark and a tally, and the tally's
// parity says which slot is live.
//
// A write goes to the idle slot, which nothing reads, and then sets one cell of the tally. A single
// cell is either set or not, so the value changes all at once. The first write after an erase goes
// to slot 0, and its single cell is in the mark. Until that's set, what the slot holds is a draft.

part proofs/block

import ./arrangement { cell, clear_cells, generation_of }
import ./bitmap { Width, Writes, count_clear, largest, newly_set, read_number }
import ./bitmap { set_cell, set_first_clear }
import ./bitmap { is_erased, is_partway, only_sets, same_cells, with_bits }
import ./counter { steps_between }
import ./writeonce { Kind, Layout, Update }

// Says which of two blocks is newer. Generations go round, and the mark has a cell for each. Only
// one is ever set, so an erase that's cut short can remove a generation, but can't make another.
pub type Generation = Int where 0 <= it < generations

pub const generations = 3

pub type BlockLayout { pub readonly slot_layout: Layout, pub readonly writes: Writes }
  claim @slot_layout.writes()
    >= if @slot_layout.kind() == :register { @writes.ceil_div(2) } else { @writes }

// The slots take turns, so a register's have half of the writes each. A counter's or a flag set's
// need room for them all, since a slot has to catch up with the changes that it missed.
pub fn BlockLayout.new(kind: Kind, bits: Width, writes: Writes) -> BlockLayout {
  slot_layout = match kind {
    :register => Layout.register(bits, writes.ceil_div(2))
    :counter => Layout.counter(bits, writes)
    :flag_set => Layout.flag_set(bits, writes)
  }

  BlockLayout { slot_layout, writes }
}

pub fn BlockLayout.bytes(self) -> Size { @header_bytes() + 2 * @slot_layout.bytes() }

// Returns none unless just one cell of the mark is set. A block with no generation holds no value.
pub fn read_generation(cells: [u8]) -> Generation? {
  require cells.size > 0
  claim result == generation_of(cells)

  match read_number(cells, 0, generations) {
    0b001 => 0
    0b010 => 1
    0b100 => 2
    else => none
  }
}

pub fn BlockLayout.read(self, cells: [u8]) -> u64 {
  require cells.size == @bytes()
  claim succeeds and result == @value(cells) and result < 1 << @slot_layout.bits()

  @slot_layout.read(@slot_cells(cells, @live_slot(cells)))
}

// A write needs a cell of the tally, and room in whichever slot is idle by then.
pub fn BlockLayout.writes_left(self, cells: [u8]) -> Size {
  require cells.size == @bytes()
  claim succeeds and result == @reserve(cells)

  live_slot = @live_slot(cells)
  live = @slot_cells(cells, live_slot)
  idle = @slot_cells(cells, 1 - live_slot)
  in_slots = match @slot_layout.kind() {
    :register => min(2 * @slot_layout.writes_left(idle), 2 * @slot_layout.writes_left(live) + 1)
    :counter | :flag_set => min(@left_after_catching_up(idle, live), @slot_layout.writes_left(live))
  }

  min(@tally_room(cells), in_slots)
}

// The writes that a counter's or a flag set's idle slot would have left once it had caught up with
// the live one. If it's erased, it catches up for nothing, since its first write takes any value.
fn BlockLayout.left_after_catching_up(self, idle: [u8], live: [u8]) -> Size {
  require idle.size == @slot_layout.bytes(),
    live.size == idle.size,
    @slot_layout.kind() != :register
  claim succeeds and result == @reserve_after_catching_up(idle, live)

  left = @slot_layout.writes_left(idle)
  if bitmap.are_clear(idle, @slot_layout.cells()) { return left }
  (from, to) = (@slot_layout.read(idle), @slot_layout.read(live))
  behind = if @slot_layout.kind() == :counter {
    steps_between(from, to, @slot_layout.bits())
  } else {
    u64((from ^ to).count_ones())
  }

  if behind < u64(left) { left - Int(behind) } else { 0 }
}

// Whether every cell is clear. The spare bits may hold anything.
pub fn BlockLayout.is_erased(self, cells: [u8]) -> Bool {
  require cells.size == @bytes()
  claim result == @spec_is_erased(cells)

  bitmap.are_clear(cells, @header_cells())
    and @is_slot_erased(cells, 0)
    and @is_slot_erased(cells, 1)
}

// Whether every cell outside the mark is clear, as in an erased block, or one that a reset has
// handed over to.
pub fn BlockLayout.has_at_most_mark(self, cells: [u8]) -> Bool {
  require cells.size == @bytes()
  claim result == @spec_has_at_most_mark(cells)

  proof bitmap.all_are_clear(cells, generations, @header_cells())
  @tally_room(cells) == @writes - 1 and @is_slot_erased(cells, 0) and @is_slot_erased(cells, 1)
}

// Whether every cell outside slot 0 is clear, as it is from a block's erase until its first write
// is committed.
pub fn BlockLayout.has_at_most_draft(self, cells: [u8]) -> Bool {
  require cells.size == @bytes()
  claim result == @spec_has_at_most_draft(cells)

  bitmap.are_clear(cells, @header_cells()) and @is_slot_erased(cells, 1)
}

// Whether a block can take the value as its first write, with no erase. It can if it's erased, or
// if that write only lacks its commit.
pub fn BlockLayout.can_start(self, cells: [u8], value: u64) -> Bool {
  require cells.size == @bytes()
  claim succeeds and result == @spec_can_start(cells, value)

  if not @has_at_most_draft(cells) { return false }
  if @is_slot_erased(cells, 0) { return true }

  // Leftovers may read as the value too, but with less room than one write would have left.
  draft = @slot_cells(cells, 0)
  @slot_layout.read(draft) == value and @slot_layout.writes_left(draft) >= @slot_layout.writes() - 1
}

// The single cell that gives a block a generation.
pub fn BlockLayout.mark_mask(self, generation: Generation) -> List<u8> {
  claim @is_one_cell(result, generation)

  var mask = List.filled(@bytes(), u8(0))
  set_cell(edit mask, generation)
  mask
}

// A single cell that stops a draft from being taken up, so that its block has to be erased.
pub fn BlockLayout.cancel_mask(self) -> List<u8> {
  claim @is_cancel(result)

  start = @slot_start(1)
  List.filled_by(@bytes(), at => if at == start { u8(1) } else { 0 })
}

// The masks to set in a block, in this order.
pub data Write {
  prepare: List<u8>?,  // Cells that nothing reads yet, or none if they already hold the value.
  commit: List<u8>,    // The single cell that makes them count.
}

// The mask that puts a first write's value in slot 0, or none if it's already there. The write's
// commit is a `mark_mask`.
pub fn BlockLayout.draft_mask(self, cells: [u8], value: u64) -> List<u8>? {
  require cells.size == @bytes(), value <= largest(@slot_layout.bits())
  claim succeeds and if @spec_can_start(cells, value) { @drafts(result, cells, value) }

  // The slot either has the value already, or is erased and takes any.
  spec draft = @slot_in(cells, 0)
  proof if is_erased(draft, @slot_layout.cells()) { writeonce.erased_layout(@slot_layout, draft) }
  update = @slot_layout.update(@slot_cells(cells, 0), value)
  prepare: List<u8>? = if update is :set(mask) { @slot_mask(0, mask) } else { none }
  proof if @spec_can_start(cells, value) {
    slot_is_prepared(self, prepare, cells, 0, update, value)
  }

  prepare
}

// Works out a later write, or returns none if the tally or the idle slot has no room for it. A cut
// may have left anything in that slot, but an ordinary update works from any cells.
pub fn BlockLayout.next_write(self, cells: [u8], value: u64) -> Write? {
  require cells.size == @bytes(), value <= largest(@slot_layout.bits())
  claim succeeds and if result is some(write) { @continues(write, cells, value) }
  claim succeeds and @is_next_write(result, cells, value)

  // A write takes no more than its cost from the reserve, and is only refused if that's short.
  spec cost = @slot_layout.cost(@value(cells), value)
  claim if succeeds and value != @value(cells) {
    if result is some(write) {
      @reserve(write.committed(cells)) >= @reserve(cells) - cost
    } else {
      @reserve(cells) < cost
    }
  }

  proof catching_up_costs_no_more(self, @idle(cells), @live(cells), value)
  if @tally_room(cells) == 0 { return none }
  idle = 1 - @live_slot(cells)
  update = @slot_layout.update(@slot_cells(cells, idle), value)
  prepare: List<u8>? = match update {
    :unchanged => none
    :set(mask) => @slot_mask(idle, mask)
    :erase_due => return none
  }

  var counted = copy cells
  set_first_clear(edit counted, generations, @header_cells(), 1)
  write = Write { prepare, commit: newly_set(cells, counted) }
  proof slot_is_prepared(self, write.prepare, cells, idle, update, value)
  proof tally_commits(self, write, cells, counted, value)
  proof slots_take_turns(self, @idle(cells), @live(cells), @live(write.committed(cells)))
  write
}

type Slot = Int where 0 <= it <= 1

// The tally has a cell for each write after the first.
fn BlockLayout.header_cells(self) -> Size { generations + @writes - 1 }

fn BlockLayout.header_bytes(self) -> Size { @header_cells().ceil_div(8) }

fn BlockLayout.tally_room(self, cells: [u8]) -> Size {
  require cells.size == @bytes()

  count_clear(cells, generations, @header_cells())
}

fn BlockLayout.live_slot(self, cells: [u8]) -> Slot {
  require cells.size == @bytes()

  (@writes - 1 - @tally_room(cells)) % 2
}

fn BlockLayout.slot_start(self, slot: Slot) -> Size {
  if slot == 0 { @header_bytes() } else { @header_bytes() + @slot_layout.bytes() }
}

fn BlockLayout.slot_end(self, slot: Slot) -> Size { @slot_start(slot) + @slot_layout.bytes() }

fn BlockLayout.slot_cells(self, cells: [u8], slot: Slot) -> [u8] {
  require cells.size == @bytes()

  cells[@slot_start(slot)..@slot_end(slot)]
}

fn BlockLayout.is_slot_erased(self, cells: [u8], slot: Slot) -> Bool {
  require cells.size == @bytes()

  bitmap.are_clear(@slot_cells(cells, slot), @slot_layout.cells())
}

// Widens a slot's mask to the whole block.
fn BlockLayout.slot_mask(self, slot: Slot, mask: [u8]) -> List<u8> {
  require mask.size == @slot_layout.bytes()
  claim @is_widened(slot, mask, result)

  start = @slot_start(slot)
  List.filled_by(@bytes(), at => if start <= at < start + mask.size { mask[at - start] } else { 0 })
}

// The claims are written in terms of these definitions, which are never compiled. One named
// `spec_f` is what `f` returns, stated separately so that the proofs check one against the other.

// What `read` returns.
pub spec fn BlockLayout.value(self, cells: [u8]) -> u64 {
  claim if cells.size == @bytes() {
    result == @slot_layout.value(arrangement.live_slot(@writes, cells))
  }

  @slot_layout.value(@live(cells))
}

// What `writes_left` returns.
pub spec fn BlockLayout.reserve(self, cells: [u8]) -> Int {
  opaque

  claim result < @writes

  min(@clear_tally(cells), @reserve_in_slots(@idle(cells), @live(cells)))
}

spec fn BlockLayout.reserve_in_slots(self, idle: [u8], live: [u8]) -> Int {
  if @slot_layout.kind() == :register {
    min(2 * @slot_layout.reserve(idle), 2 * @slot_layout.reserve(live) + 1)
  } else {
    min(@reserve_after_catching_up(idle, live), @slot_layout.reserve(live))
  }
}

spec fn BlockLayout.reserve_after_catching_up(self, idle: [u8], live: [u8]) -> Int {
  if is_erased(idle, @slot_layout.cells()) { return @slot_layout.reserve(idle) }
  max(
    @slot_layout.reserve(idle)
      - @slot_layout.cost(@slot_layout.value(idle), @slot_layout.value(live)),
    0,
  )
}

pub spec fn BlockLayout.spec_is_erased(self, cells: [u8]) -> Bool {
  opaque

  claim if result { @spec_has_at_most_draft(cells) }

  cells.size == @bytes()
    and is_erased(cells, @header_cells())
    and is_erased(@slot_in(cells, 0), @slot_layout.cells())
    and is_erased(@slot_in(cells, 1), @slot_layout.cells())
}

pub spec fn BlockLayout.spec_has_at_most_mark(self, cells: [u8]) -> Bool {
  opaque

  cells.size == @bytes()
    and (every at in generations..@header_cells() { not cell(cells, at) })
    and is_erased(@slot_in(cells, 0), @slot_layout.cells())
    and is_erased(@slot_in(cells, 1), @slot_layout.cells())
}

pub spec fn BlockLayout.spec_has_at_most_draft(self, cells: [u8]) -> Bool {
  opaque

  claim if result { arrangement.marks_set(cells) == 0 }

  cells.size == @bytes()
    and is_erased(cells, @header_cells())
    and is_erased(@slot_in(cells, 1), @slot_layout.cells())
}

pub spec fn BlockLayout.spec_can_start(self, cells: [u8], value: u64) -> Bool {
  opaque

  claim not result or @spec_has_at_most_draft(cells)
  claim result or not @spec_is_erased(cells)

  draft = @slot_in(cells, 0)
  has_value =
    @slot_layout.value(draft) == value and @slot_layout.reserve(draft) >= @slot_layout.writes() - 1
  @spec_has_at_most_draft(cells) and (is_erased(draft, @slot_layout.cells()) or has_value)
}

// Whether a bit is a cell of the header or of a slot. The others are spare.
pub spec fn BlockLayout.is_cell(self, at: Int) -> Bool {
  0 <= at < @header_cells()
    or 0 <= at - @slot_start(0) * 8 < @slot_layout.cells()
    or 0 <= at - @slot_start(1) * 8 < @slot_layout.cells()
}

// The mask has no spare bit, and no cell that's already set.
pub spec fn BlockLayout.can_set(self, cells: [u8], mask: [u8]) -> Bool {
  opaque

  mask.size == @bytes() and every at in 0..mask.size * 8 {
    if cell(mask, at) { @is_cell(at) and not cell(cells, at) }
  }
}

pub spec fn BlockLayout.is_one_cell(self, mask: [u8], only: Int) -> Bool {
  mask.size == @bytes() and every at in 0..mask.size * 8 { cell(mask, at) == (at == only) }
}

// The mask has just the first cell of slot 1.
pub spec fn BlockLayout.is_cancel(self, mask: [u8]) -> Bool {
  @is_one_cell(mask, @slot_start(1) * 8)
}

// The write stores the value as a block's first, and gives it a generation.
pub spec fn BlockLayout.starts(
  self,
  write: Write,
  cells: [u8],
  value: u64,
  generation: Int,
) -> Bool {
  opaque

  @stores(write, cells, value)
    and generation_of(write.committed(cells)) == generation
    and @reserve(write.committed(cells)) == @writes - 1
}

// The write stores the value, and leaves the mark alone.
pub spec fn BlockLayout.continues(self, write: Write, cells: [u8], value: u64) -> Bool {
  @stores(write, cells, value) and same_mark(cells, write.committed(cells))
}

pub spec fn BlockLayout.stores(self, write: Write, cells: [u8], value: u64) -> Bool {
  (if write.prepare is some(mask) { @can_set(cells, mask) } else { true })
    and @can_set(write.prepared(cells), write.commit)
    and @value(write.committed(cells)) == value
    and every torn: [u8] { @is_all_or_nothing(write, cells, torn) }
}

// If a cut of the write can leave `torn`, that reads as if none of it had been made, or all of it.
pub spec fn BlockLayout.is_all_or_nothing(self, write: Write, cells: [u8], torn: [u8]) -> Bool {
  opaque

  (prepared, committed) = (write.prepared(cells), write.committed(cells))
  if @reads_alike(cells, torn) { return true }
  not is_partway(cells, torn, prepared)
    and (@reads_alike(committed, torn) or not is_partway(prepared, torn, committed))
}

pub spec fn BlockLayout.reads_alike(self, a: [u8], b: [u8]) -> Bool {
  same_mark(a, b) and (generation_of(a) is none or @value(a) == @value(b))
}

pub spec fn prepared_by(prepare: List<u8>?, cells: [u8]) -> [u8] {
  if prepare is some(mask) { with_bits(cells, mask) } else { cells }
}

pub spec fn Write.prepared(self, cells: [u8]) -> [u8] { prepared_by(@prepare, cells) }

pub spec fn Write.committed(self, cells: [u8]) -> [u8] { with_bits(@prepared(cells), @commit) }

pub spec fn same_mark(a: [u8], b: [u8]) -> Bool {
  cell(a, 0) == cell(b, 0) and cell(a, 1) == cell(b, 1) and cell(a, 2) == cell(b, 2)
}

spec fn BlockLayout.live(self, cells: [u8]) -> [u8] { @slot_in(cells, @parity(cells)) }

spec fn BlockLayout.idle(self, cells: [u8]) -> [u8] { @slot_in(cells, 1 - @parity(cells)) }

spec fn BlockLayout.parity(self, cells: [u8]) -> Slot { (@writes - 1 - @clear_tally(cells)) % 2 }

spec fn BlockLayout.clear_tally(self, cells: [u8]) -> Int {
  clear_cells(cells, generations, @header_cells())
}

spec fn BlockLayout.slot_in(self, cells: [u8], slot: Slot) -> [u8] {
  if cells.size == @bytes() { cells[@slot_start(slot)..@slot_end(slot)] } else { [] }
}
