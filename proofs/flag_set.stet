part of flag_set

spec fn FlagSet.same_room_except(self, before: [u8], after: [u8], flag: Int) -> Bool {
  every other in 0..@bits {
    other == flag or @room(after, @entries, other) == @room(before, @entries, other)
  }
}

proof fn lowest_flag_is_done(set: FlagSet, cells: [u8], pending: u64, count: Int) {
  require pending > 0, 0 <= count <= 64

  spec flag = pending.trailing_zeros()
  claim set.entries_needed(cells, pending, count)
    == set.entries_needed(cells, pending & (pending - 1), count)
      + Int(flag < count and set.room(cells, set.entries, flag) == 0)

  if count > 0 { lowest_flag_is_done(set, cells, pending, count - 1) }
}

proof fn lowest_flag(pending: u64, bits: Width, flipped: u64) {
  require 0 < pending <= largest(bits)
  claim pending.trailing_zeros() < bits
  claim (pending & (pending - 1)).count_ones() == pending.count_ones() - 1
  claim (flipped ^ (u64(1) << pending.trailing_zeros())) ^ (pending & (pending - 1))
    == flipped ^ pending
}

proof fn entries_are_in_order(set: FlagSet, first: Int, second: Int) {
  require 0 <= first <= second <= set.entries
  claim set.entry_start(first) <= set.entry_start(second)
}

proof fn same_entries(set: FlagSet, a: [u8], b: [u8], count: Int) {
  require 0 <= count <= set.entries
  require every index in 0..count { set.entry_at(a, index) == set.entry_at(b, index) }
  claim set.flipped(a, count) == set.flipped(b, count)
  claim set.free_entries(a, count) == set.free_entries(b, count)
  claim every flag in 0..set.bits { set.room(a, count, flag) == set.room(b, count, flag) }

  if count > 0 { same_entries(set, a, b, count - 1) }
}

proof fn same_pool(set: FlagSet, a: [u8], b: [u8]) {
  require same_cells(a, b, set.bits, set.size())
  claim set.flipped(a, set.entries) == set.flipped(b, set.entries)
  claim set.pool_reserve(a) == set.pool_reserve(b)

  same_entries(set, a, b, set.entries)
}

pub proof fn same_flag_set(set: FlagSet, a: [u8], b: [u8], change: u64) {
  require same_cells(a, b, 0, set.size())
  claim set.value(a) == set.value(b) and set.reserve(a) == set.reserve(b)
  claim set.has_room(a, change) == set.has_room(b, change)

  bitmap.same_number(a, b, 0, set.bits)
  same_entries(set, a, b, set.entries)
}

proof fn one_entry_changed(
  set: FlagSet,
  before: [u8],
  after: [u8],
  count: Int,
  index: Int,
  change: u64,
) {
  require 0 <= index < count <= set.entries
  require every other in 0..count {
    other == index or set.entry_at(before, other) == set.entry_at(after, other)
  }

  spec was = set.entry_at(before, index)
  spec now = set.entry_at(after, index)

  require set.flipped_by(now) == set.flipped_by(was) ^ change

  claim set.flipped(after, count) == set.flipped(before, count) ^ change
  claim set.free_entries(after, count) - Int(set.is_free(now))
    == set.free_entries(before, count) - Int(set.is_free(was))
  claim every flag in 0..set.bits {
    set.room(after, count, flag) - room_for(now, flag)
        == set.room(before, count, flag) - room_for(was, flag)
      and set.room(before, count, flag) >= room_for(was, flag)
  }

  if index == count - 1 {
    same_entries(set, before, after, index)
    prove set.flipped(after, count)
        == (set.flipped(before, index) ^ set.flipped_by(was)) ^ change by {
      bitmap.xor_regroups(set.flipped(before, index), set.flipped_by(was), change)
    }
  } else {
    one_entry_changed(set, before, after, count - 1, index, change)
    bitmap.xor_in_any_order(
      set.flipped(before, count - 1),
      change,
      set.flipped_by(set.entry_at(before, count - 1)),
    )
  }
}

proof fn one_shortfall_changed(set: FlagSet, before: [u8], after: [u8], count: Int, flag: Int) {
  require 0 <= flag, count <= set.bits
  require every other in 0..count {
    other == flag or set.room(before, set.entries, other) == set.room(after, set.entries, other)
  }

  spec was = max(set.tally_size - set.room(before, set.entries, flag), 0)
  spec now = max(set.tally_size - set.room(after, set.entries, flag), 0)
  claim set.shortfall(after, count)
    == set.shortfall(before, count) + if flag < count { now - was } else { 0 }

  if count > 0 { one_shortfall_changed(set, before, after, count - 1, flag) }
}

proof fn shortfall_includes(set: FlagSet, cells: [u8], count: Int, flag: Int) {
  require 0 <= flag < count
  claim set.shortfall(cells, count) >= set.tally_size - set.room(cells, set.entries, flag)
}

// Claiming a free entry, or setting a cell of a tally, flips the owner and costs at most one write.
proof fn one_flip(set: FlagSet, before: [u8], after: [u8], index: Int, flag: Int) {
  require 0 <= index < set.entries, 0 <= flag < set.bits
  require only_sets(before, after, set.entry_start(index), set.entry_start(index + 1))

  spec was = set.entry_at(before, index)
  spec now = set.entry_at(after, index)

  require now.owner == flag + 1
  require if set.is_free(was) {
    now.room == was.room and set.room(before, set.entries, flag) == 0
  } else {
    was.owner == now.owner and now.room == was.room - 1
  }

  claim set.flipped(after, set.entries) == set.flipped(before, set.entries) ^ (u64(1) << flag)
  claim set.pool_reserve(after) >= set.pool_reserve(before) - 1
  claim only_sets(before, after, set.bits, set.size())
  claim set.free_entries(after, set.entries)
    == set.free_entries(before, set.entries) - Int(set.is_free(was))
  claim set.same_room_except(before, after, flag)
  claim set.is_free(was) or set.room(before, set.entries, flag) > 0

  prove every other in 0..set.entries {
    if other != index { set.entry_at(before, other) == set.entry_at(after, other) }
  } by {
    if other < index { entries_are_in_order(set, other + 1, index) }
  }

  one_entry_changed(set, before, after, set.entries, index, u64(1) << flag)
  one_shortfall_changed(set, before, after, set.bits, flag)
}

proof fn flipped_fits(set: FlagSet, cells: [u8], count: Int) {
  claim set.flipped(cells, count) <= largest(set.bits)

  if 0 < count <= set.entries {
    flipped_fits(set, cells, count - 1)
    bitmap.xor_fits(
      set.flipped(cells, count - 1),
      set.flipped_by(set.entry_at(cells, count - 1)),
      set.bits,
    )
  }
}

pub proof fn value_fits(set: FlagSet, cells: [u8]) {
  claim set.value(cells) <= largest(set.bits)

  bitmap.number_fits(cells, 0, set.bits)
  flipped_fits(set, cells, set.entries)
}

proof fn erased_entries(set: FlagSet, cells: [u8], count: Int) {
  require is_erased(cells, set.size()), 0 <= count <= set.entries
  claim set.flipped(cells, count) == 0 and set.free_entries(cells, count) == count
  claim every flag in 0..set.bits { set.room(cells, count, flag) == 0 }

  if count > 0 {
    erased_entries(set, cells, count - 1)
    bitmap.erased_run(cells, set.entry_start(count - 1), set.tally_start(count - 1))
  }
}

pub proof fn erased_flag_set(set: FlagSet, cells: [u8]) {
  require is_erased(cells, set.size())
  claim set.value(cells) == 0 and set.reserve(cells) == set.writes()

  bitmap.erased_run(cells, 0, set.bits)
  erased_entries(set, cells, set.entries)
}

pub proof fn header_is_arranged(bits: Width) {
  claim arrangement.header_cells(bits) == bits.bit_width()
  claim arrangement.header_cells(bits) <= bits
}

proof fn entries_are_arranged(set: FlagSet, cells: [u8], count: Int) {
  require 0 <= count <= set.entries
  claim set.flipped(cells, count)
    == arrangement.xor_of_blocks(cells, set.bits, set.tally_size, count)

  header_is_arranged(set.bits)
  if count > 0 { entries_are_arranged(set, cells, count - 1) }
}

proof fn shortest_is_best(bits: Int, writes: Int, limit: Int) {
  claim every tally in 0..=limit {
    cells_with_tally(bits, writes, arrangement.shortest(bits, writes, limit))
      <= cells_with_tally(bits, writes, tally)
  }

  if limit > 0 { shortest_is_best(bits, writes, limit - 1) }
}

// If the busy flag's flips fit in a few entries of many flips each, then many entries of a few
// flips each do at least as well.
proof fn shorter_side_wins(bits: Width, writes: Int, entries: Int, flips: Int) {
  require writes > bits, entries >= 1, flips >= entries, entries * flips >= writes - bits

  spec header = arrangement.header_cells(bits)
  claim cells_with_tally(bits, writes, entries - 1)
    <= bits + (bits - 1 + entries) * (header + flips - 1)

  // This is how many cells it saves to swap the two numbers.
  prove (bits - header) * (flips - entries) >= 0
}

// Nothing is gained by a tally that's longer than the root of the busy flag's flips.
proof fn longer_tallies_lose(bits: Width, writes: Int, root: Int, limit: Int) {
  require writes >= 1, 0 <= root <= limit, (root + 1) * (root + 1) >= writes - bits
  claim arrangement.shortest(bits, writes, limit) == arrangement.shortest(bits, writes, root)

  if limit > root {
    longer_tallies_lose(bits, writes, root, limit - 1)
    shortest_is_best(bits, writes, root)
    if writes > bits {
      entries = (writes - bits).ceil_div(limit + 1)
      prove 1 <= entries <= root + 1
      shorter_side_wins(bits, writes, entries, limit + 1)
    }
  }
}

pub proof fn best_pool(bits: Width, writes: Writes, entries: Size, tally: Size) {
  require 1 + entries + tally * max(entries - (bits - 1), 0) >= writes
  claim flag_set_cells(bits, writes) <= bits + entries * (arrangement.header_cells(bits) + tally)

  prove cells_with_tally(bits, writes, tally)
    <= bits + entries * (arrangement.header_cells(bits) + tally)

  longer_tallies_lose(bits, writes, writes, max(writes, tally))
  shortest_is_best(bits, writes, max(writes, tally))
}

proof fn pool_is_sure_of_the_writes(bits: Width, writes: Writes, tally: Size) {
  spec entries = block_count(bits, writes, tally)
  claim 0 <= entries < writes and 1 + entries + tally * max(entries - (bits - 1), 0) >= writes
}

pub proof fn each_write_takes_a_cell(bits: Width, writes: Writes) {
  claim flag_set_cells(bits, writes) >= writes

  pool_is_sure_of_the_writes(bits, writes, tally_cells(bits, writes))
}

pub proof fn more_writes_take_more_cells(bits: Width, fewer: Writes, more: Writes) {
  require fewer <= more
  claim flag_set_cells(bits, fewer) <= flag_set_cells(bits, more)

  tally = tally_cells(bits, more)
  best_pool(bits, fewer, block_count(bits, more, tally), tally)
}
