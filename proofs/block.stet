part of block

spec fn BlockLayout.is_widened(self, slot: Slot, mask: [u8], wide: [u8]) -> Bool {
  start = @slot_start(slot)
  wide.size == @bytes() and every at in 0..wide.size {
    wide[at] == if start <= at < start + mask.size { mask[at - start] } else { 0 }
  }
}

spec fn BlockLayout.only_sets_slot(self, before: [u8], after: [u8], slot: Slot) -> Bool {
  only_sets(before, after, @slot_start(slot) * 8, @slot_end(slot) * 8)
}

// The mask, if there is one, puts the value in one slot, and changes nothing else.
spec fn BlockLayout.prepares(
  self,
  prepare: List<u8>?,
  cells: [u8],
  slot: Slot,
  value: u64,
) -> Bool {
  (if prepare is some(mask) { @can_set(cells, mask) } else { true })
    and @only_sets_slot(cells, prepared_by(prepare, cells), slot)
    and @slot_layout.value(@slot_in(prepared_by(prepare, cells), slot)) == value
}

proof fn slot_is_set(layout: BlockLayout, cells: [u8], slot: Slot, mask: [u8], wide: [u8]) {
  require cells.size == layout.bytes(), mask.size == layout.slot_layout.bytes()
  require layout.is_widened(slot, mask, wide)
  require every at in 0..mask.size * 8 {
    if cell(mask, at) {
      at < layout.slot_layout.cells() and not cell(layout.slot_in(cells, slot), at)
    }
  }

  claim layout.can_set(cells, wide)
  claim layout.only_sets_slot(cells, with_bits(cells, wide), slot)
  claim layout.slot_in(with_bits(cells, wide), slot) == with_bits(layout.slot_in(cells, slot), mask)

  start = layout.slot_start(slot) * 8
  prove every at in 0..wide.size * 8 { cell(wide, at) == cell(mask, at - start) }

  bitmap.mask_sets_its_cells(cells, wide)
}

proof fn slot_is_prepared(
  layout: BlockLayout,
  prepare: List<u8>?,
  cells: [u8],
  slot: Slot,
  update: Update,
  value: u64,
) {
  spec seen = layout.slot_in(cells, slot)

  require cells.size == layout.bytes()
  require if update is :set(mask) {
    mask.size == seen.size
      and (every at in 0..mask.size * 8 {
        if cell(mask, at) { at < layout.slot_layout.cells() and not cell(seen, at) }
      })
      and layout.slot_layout.value(with_bits(seen, mask)) == value
      and prepare is some(wide)
      and layout.is_widened(slot, mask, wide)
  } else {
    layout.slot_layout.value(seen) == value and prepare is none
  }

  claim layout.prepares(prepare, cells, slot, value)
  claim layout.slot_layout.reserve(layout.slot_in(prepared_by(prepare, cells), slot))
    == layout.slot_layout.reserve(if update is :set(mask) { with_bits(seen, mask) } else { seen })

  if update is :set(mask) and prepare is some(wide) { slot_is_set(layout, cells, slot, mask, wide) }
}

proof fn one_slot_changed(layout: BlockLayout, before: [u8], after: [u8], slot: Slot) {
  require before.size == layout.bytes(), layout.only_sets_slot(before, after, slot)
  claim same_mark(before, after) and layout.clear_tally(before) == layout.clear_tally(after)
  claim layout.slot_in(before, 1 - slot) == layout.slot_in(after, 1 - slot)

  bitmap.same_bytes(before, after, layout.slot_start(1 - slot), layout.slot_end(1 - slot))
}

proof fn header_changed(layout: BlockLayout, before: [u8], after: [u8]) {
  require before.size == layout.bytes(), only_sets(before, after, 0, layout.header_cells())
  claim layout.slot_in(before, 0) == layout.slot_in(after, 0)
  claim layout.slot_in(before, 1) == layout.slot_in(after, 1)

  bitmap.same_bytes(before, after, layout.slot_start(0), layout.slot_end(0))
  bitmap.same_bytes(before, after, layout.slot_start(1), layout.slot_end(1))
}

// Nothing reads the slot that's being prepared, and the commit is the single cell `at`.
proof fn one_cell_decides(
  layout: BlockLayout,
  write: Write,
  cells: [u8],
  torn: [u8],
  slot: Slot,
  at: Int,
) {
  spec prepared = write.prepared(cells)
  spec committed = write.committed(cells)

  require cells.size == layout.bytes(), generation_of(cells) is none or slot != layout.parity(cells)
  require layout.only_sets_slot(cells, prepared, slot), only_sets(prepared, committed, at, at + 1)

  claim layout.is_all_or_nothing(write, cells, torn)

  if is_partway(cells, torn, prepared) {
    one_slot_changed(layout, cells, torn, slot)
  } else if is_partway(prepared, torn, committed) {
    // With a single cell, there's nothing in between.
    same = if cell(torn, at) == cell(prepared, at) { prepared } else { committed }
    bitmap.same_bytes(same, torn, 0, cells.size)
  }
}

pub proof fn mark_commits(
  layout: BlockLayout,
  write: Write,
  cells: [u8],
  value: u64,
  generation: Generation,
) {
  require layout.spec_has_at_most_draft(cells), layout.drafts(write.prepare, cells, value)
  require layout.is_one_cell(write.commit, generation)
  claim layout.starts(write, cells, value, generation)

  (prepared, committed) = (write.prepared(cells), write.committed(cells))
  bitmap.mask_sets_its_cells(prepared, write.commit)
  bitmap.erased_run(cells, generations, layout.header_cells())
  writeonce.erased_layout(layout.slot_layout, layout.slot_in(cells, 1))
  one_slot_changed(layout, cells, prepared, 0)
  header_changed(layout, prepared, committed)
  prove every torn: [u8] { layout.is_all_or_nothing(write, cells, torn) } by {
    one_cell_decides(layout, write, cells, torn, 0, generation)
  }
}

pub proof fn erased_block_takes_a_mark(
  layout: BlockLayout,
  cells: [u8],
  mark: [u8],
  generation: Generation,
) {
  require layout.spec_is_erased(cells), layout.is_one_cell(mark, generation)
  claim layout.can_set(cells, mark) and generation_of(with_bits(cells, mark)) == generation

  bitmap.mask_sets_its_cells(cells, mark)
}

pub proof fn draft_is_canceled(layout: BlockLayout, cells: [u8], mask: [u8]) {
  require layout.spec_has_at_most_draft(cells), layout.is_cancel(mask)
  claim layout.can_set(cells, mask) and not layout.spec_has_at_most_draft(with_bits(cells, mask))
  claim arrangement.marks_set(with_bits(cells, mask)) == 0

  bitmap.mask_sets_its_cells(cells, mask)
  prove cell(layout.slot_in(cells, 1), 0) == cell(cells, layout.slot_start(1) * 8)
  prove cell(layout.slot_in(with_bits(cells, mask), 1), 0)
}

// A block with nothing in it but a mark reads as 0, and so does all that a cut can leave of it.
pub proof fn mark_alone_reads_zero(layout: BlockLayout, before: [u8], cells: [u8]) {
  require layout.spec_is_erased(before) or layout.spec_has_at_most_mark(before),
    cells.size == before.size
  require every at in generations..cells.size * 8 {
    if cell(cells, at) { cell(before, at) }
  }

  claim layout.spec_has_at_most_mark(cells) and layout.value(cells) == 0

  prove layout.spec_has_at_most_mark(cells)

  writeonce.erased_layout(layout.slot_layout, layout.live(cells))
}

proof fn tally_commits(layout: BlockLayout, write: Write, cells: [u8], counted: [u8], value: u64) {
  spec idle = 1 - layout.parity(cells)

  require cells.size == layout.bytes(), layout.prepares(write.prepare, cells, idle, value)
  require only_sets(cells, counted, generations, layout.header_cells())
  require layout.clear_tally(counted) == layout.clear_tally(cells) - 1
  require every at in generations..layout.header_cells() {
    cell(counted, at) == cell(cells, at)
      or every earlier in generations..at { cell(counted, earlier) }
  }

  require write.commit.size == cells.size
  require every at in 0..cells.size * 8 {
    cell(write.commit, at) == (cell(counted, at) and not cell(cells, at))
  }

  claim layout.continues(write, cells, value)
  claim layout.is_one_cell(
    write.commit,
    bitmap.first_clear(cells, generations, layout.header_cells()),
  ) by {
    changed = bitmap.last_change(cells, counted, generations, layout.header_cells())
    bitmap.one_cell_was_set(cells, counted, generations, layout.header_cells())
    prove changed == bitmap.first_clear(cells, generations, layout.header_cells())
  }

  claim layout.clear_tally(write.committed(cells)) == layout.clear_tally(cells) - 1
  claim layout.idle(write.committed(cells)) == layout.live(cells)
  claim layout.live(write.committed(cells)) == layout.slot_in(write.prepared(cells), idle)

  (prepared, committed) = (write.prepared(cells), write.committed(cells))
  bitmap.mask_sets_its_cells(prepared, write.commit)
  one_slot_changed(layout, cells, prepared, idle)
  header_changed(layout, prepared, committed)
  bitmap.same_clear_cells(counted, committed, generations, layout.header_cells())
  prove layout.parity(committed) == idle

  at = bitmap.last_change(prepared, committed, generations, layout.header_cells())
  bitmap.one_cell_was_set(prepared, committed, generations, layout.header_cells())
  prove every torn: [u8] { layout.is_all_or_nothing(write, cells, torn) } by {
    one_cell_decides(layout, write, cells, torn, idle, at)
  }
}

// Going straight to a value takes the idle slot no more writes than going by the live slot's.
proof fn catching_up_costs_no_more(layout: BlockLayout, idle: [u8], live: [u8], value: u64) {
  spec slot_layout = layout.slot_layout
  spec from = slot_layout.value(idle)
  spec via = slot_layout.value(live)

  require value <= largest(slot_layout.bits())

  claim slot_layout.cost(from, value) <= slot_layout.cost(from, via) + slot_layout.cost(via, value)
  claim slot_layout.cost(from, via) >= 0 and (value == via or slot_layout.cost(via, value) >= 1)

  writeonce.value_fits(slot_layout, idle)
  writeonce.value_fits(slot_layout, live)
}

// The idle slot has become `written`, so the live one is idle now.
proof fn slots_take_turns(layout: BlockLayout, idle: [u8], live: [u8], written: [u8]) {
  spec slot_layout = layout.slot_layout
  spec value = slot_layout.value(written)
  spec used = if is_erased(idle, slot_layout.cells()) {
    1
  } else {
    slot_layout.cost(slot_layout.value(idle), value)
  }

  require slot_layout.reserve(written) >= slot_layout.reserve(idle) - used

  claim if value != slot_layout.value(live) {
    layout.reserve_in_slots(live, written)
      >= layout.reserve_in_slots(idle, live) - slot_layout.cost(slot_layout.value(live), value)
  }

  writeonce.value_fits(slot_layout, written)
  catching_up_costs_no_more(layout, idle, live, value)
}

// What asking again relies on: a write only has a mask for a slot that lacks the value, and its
// commit doesn't depend on that slot.

pub spec fn BlockLayout.drafts(self, prepare: List<u8>?, cells: [u8], value: u64) -> Bool {
  @prepares(prepare, cells, 0, value)
    and (prepare is none) == (@slot_layout.value(@slot_in(cells, 0)) == value)
    and @slot_layout.reserve(@slot_in(prepared_by(prepare, cells), 0)) >= @slot_layout.writes() - 1
}

pub spec fn BlockLayout.is_next_write(self, answer: Write?, cells: [u8], value: u64) -> Bool {
  is_prepared = @slot_layout.value(@idle(cells)) == value
  write = answer else return @clear_tally(cells) == 0 or not is_prepared
  @clear_tally(cells) > 0
    and @prepares(write.prepare, cells, 1 - @parity(cells), value)
    and (write.prepare is none) == is_prepared
    and @is_one_cell(write.commit, bitmap.first_clear(cells, generations, @header_cells()))
}

pub proof fn draft_resumes(layout: BlockLayout, prepare: List<u8>?, cells: [u8], value: u64) {
  spec prepared = prepared_by(prepare, cells)

  require layout.spec_can_start(cells, value), layout.drafts(prepare, cells, value)

  claim layout.spec_can_start(prepared, value) and layout.drafts(none, prepared, value)

  one_slot_changed(layout, cells, prepared, 0)
}

pub proof fn next_write_resumes(
  layout: BlockLayout,
  write: Write,
  answer: Write?,
  cells: [u8],
  value: u64,
) {
  spec prepared = write.prepared(cells)

  require cells.size == layout.bytes(), layout.is_next_write(write, cells, value)

  claim same_mark(cells, prepared) and layout.value(prepared) == layout.value(cells)
  claim if layout.is_next_write(answer, prepared, value) {
    answer is some(rest) and rest.prepare is none and rest.commit == write.commit
  }

  one_slot_changed(layout, cells, prepared, 1 - layout.parity(cells))
  if layout.is_next_write(answer, prepared, value) and answer is some(rest) {
    bitmap.same_bytes(write.commit, rest.commit, 0, cells.size)
  }
}
