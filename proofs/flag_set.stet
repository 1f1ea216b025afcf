part of flag_set

spec fn FlagSet.same_room_except(self, before: [u8], after: [u8], flag: Int) -> Bool {
  every other in 0..@bits {
    other == flag or @room(after, @blocks, other) == @room(before, @blocks, other)
  }
}

proof fn lowest_flag_is_done(set: FlagSet, cells: [u8], pending: u64, count: Int) {
  require pending > 0, 0 <= count <= 64

  spec flag = pending.trailing_zeros()
  claim set.blocks_needed(cells, pending, count)
    == set.blocks_needed(cells, pending & (pending - 1), count)
      + Int(flag < count and set.room(cells, set.blocks, flag) == 0)

  if count > 0 { lowest_flag_is_done(set, cells, pending, count - 1) }
}

proof fn lowest_flag(pending: u64, bits: Width, flipped: u64) {
  require 0 < pending <= largest(bits)
  claim pending.trailing_zeros() < bits
  claim (pending & (pending - 1)).count_ones() == pending.count_ones() - 1
  claim (flipped ^ (u64(1) << pending.trailing_zeros())) ^ (pending & (pending - 1))
    == flipped ^ pending
}

proof fn blocks_are_in_order(set: FlagSet, first: Int, second: Int) {
  require 0 <= first <= second <= set.blocks
  claim set.block_start(first) <= set.block_start(second)
}

proof fn same_blocks(set: FlagSet, a: [u8], b: [u8], count: Int) {
  require 0 <= count <= set.blocks
  require every index in 0..count { set.block_at(a, index) == set.block_at(b, index) }
  claim set.flipped(a, count) == set.flipped(b, count)
  claim set.free_blocks(a, count) == set.free_blocks(b, count)
  claim every flag in 0..set.bits { set.room(a, count, flag) == set.room(b, count, flag) }

  if count > 0 { same_blocks(set, a, b, count - 1) }
}

proof fn same_pool(set: FlagSet, a: [u8], b: [u8]) {
  require same_cells(a, b, set.bits, set.size())
  claim set.flipped(a, set.blocks) == set.flipped(b, set.blocks)
  claim set.pool_reserve(a) == set.pool_reserve(b)

  same_blocks(set, a, b, set.blocks)
}

pub proof fn same_flag_set(set: FlagSet, a: [u8], b: [u8], change: u64) {
  require same_cells(a, b, 0, set.size())
  claim set.value(a) == set.value(b) and set.reserve(a) == set.reserve(b)
  claim set.has_room(a, change) == set.has_room(b, change)

  bitmap.same_number(a, b, 0, set.bits)
  same_blocks(set, a, b, set.blocks)
}

proof fn one_block_changed(
  set: FlagSet,
  before: [u8],
  after: [u8],
  count: Int,
  index: Int,
  change: u64,
) {
  require 0 <= index < count <= set.blocks
  require every other in 0..count {
    other == index or set.block_at(before, other) == set.block_at(after, other)
  }

  spec was = set.block_at(before, index)
  spec now = set.block_at(after, index)

  require set.flipped_by(now) == set.flipped_by(was) ^ change

  claim set.flipped(after, count) == set.flipped(before, count) ^ change
  claim set.free_blocks(after, count) - Int(set.is_free(now))
    == set.free_blocks(before, count) - Int(set.is_free(was))
  claim every flag in 0..set.bits {
    set.room(after, count, flag) - room_for(now, flag)
        == set.room(before, count, flag) - room_for(was, flag)
      and set.room(before, count, flag) >= room_for(was, flag)
  }

  if index == count - 1 {
    same_blocks(set, before, after, index)
    prove set.flipped(after, count)
        == (set.flipped(before, index) ^ set.flipped_by(was)) ^ change by {
      bitmap.xor_regroups(set.flipped(before, index), set.flipped_by(was), change)
    }
  } else {
    one_block_changed(set, before, after, count - 1, index, change)
    bitmap.xor_in_any_order(
      set.flipped(before, count - 1),
      change,
      set.flipped_by(set.block_at(before, count - 1)),
    )
  }
}

proof fn one_shortfall_changed(set: FlagSet, before: [u8], after: [u8], count: Int, flag: Int) {
  require 0 <= flag, count <= set.bits
  require every other in 0..count {
    other == flag or set.room(before, set.blocks, other) == set.room(after, set.blocks, other)
  }

  spec was = max(set.tally_size - set.room(before, set.blocks, flag), 0)
  spec now = max(set.tally_size - set.room(after, set.blocks, flag), 0)
  claim set.shortfall(after, count)
    == set.shortfall(before, count) + if flag < count { now - was } else { 0 }

  if count > 0 { one_shortfall_changed(set, before, after, count - 1, flag) }
}

proof fn shortfall_includes(set: FlagSet, cells: [u8], count: Int, flag: Int) {
  require 0 <= flag < count
  claim set.shortfall(cells, count) >= set.tally_size - set.room(cells, set.blocks, flag)
}

// Claiming a free block, or setting a cell of a tally, flips the owner and costs at most one write.
proof fn one_flip(set: FlagSet, before: [u8], after: [u8], index: Int, flag: Int) {
  require 0 <= index < set.blocks, 0 <= flag < set.bits
  require only_sets(before, after, set.block_start(index), set.block_start(index + 1))

  spec was = set.block_at(before, index)
  spec now = set.block_at(after, index)

  require now.owner == flag + 1
  require if set.is_free(was) {
    now.room == was.room and set.room(before, set.blocks, flag) == 0
  } else {
    was.owner == now.owner and now.room == was.room - 1
  }

  claim set.flipped(after, set.blocks) == set.flipped(before, set.blocks) ^ (u64(1) << flag)
  claim set.pool_reserve(after) >= set.pool_reserve(before) - 1
  claim only_sets(before, after, set.bits, set.size())
  claim set.free_blocks(after, set.blocks)
    == set.free_blocks(before, set.blocks) - Int(set.is_free(was))
  claim set.same_room_except(before, after, flag)
  claim set.is_free(was) or set.room(before, set.blocks, flag) > 0

  prove every other in 0..set.blocks {
    if other != index { set.block_at(before, other) == set.block_at(after, other) }
  } by {
    if other < index { blocks_are_in_order(set, other + 1, index) }
  }

  one_block_changed(set, before, after, set.blocks, index, u64(1) << flag)
  one_shortfall_changed(set, before, after, set.bits, flag)
}

proof fn flipped_fits(set: FlagSet, cells: [u8], count: Int) {
  claim set.flipped(cells, count) <= largest(set.bits)

  if 0 < count <= set.blocks {
    flipped_fits(set, cells, count - 1)
    bitmap.xor_fits(
      set.flipped(cells, count - 1),
      set.flipped_by(set.block_at(cells, count - 1)),
      set.bits,
    )
  }
}

pub proof fn value_fits(set: FlagSet, cells: [u8]) {
  claim set.value(cells) <= largest(set.bits)

  bitmap.number_fits(cells, 0, set.bits)
  flipped_fits(set, cells, set.blocks)
}

proof fn erased_blocks(set: FlagSet, cells: [u8], count: Int) {
  require is_erased(cells, set.size()), 0 <= count <= set.blocks
  claim set.flipped(cells, count) == 0 and set.free_blocks(cells, count) == count
  claim every flag in 0..set.bits { set.room(cells, count, flag) == 0 }

  if count > 0 {
    erased_blocks(set, cells, count - 1)
    bitmap.erased_run(cells, set.block_start(count - 1), set.tally_start(count - 1))
  }
}

pub proof fn erased_flag_set(set: FlagSet, cells: [u8]) {
  require is_erased(cells, set.size())
  claim set.value(cells) == 0 and set.reserve(cells) == set.writes()

  bitmap.erased_run(cells, 0, set.bits)
  erased_blocks(set, cells, set.blocks)
}

pub proof fn header_is_arranged(bits: Width) {
  claim arrangement.header_cells(bits) == bits.bit_width()
  claim arrangement.header_cells(bits) <= bits
}

proof fn blocks_are_arranged(set: FlagSet, cells: [u8], count: Int) {
  require 0 <= count <= set.blocks
  claim set.flipped(cells, count)
    == arrangement.xor_of_blocks(cells, set.bits, set.tally_size, count)

  header_is_arranged(set.bits)
  if count > 0 { blocks_are_arranged(set, cells, count - 1) }
}

proof fn shortest_is_best(bits: Int, writes: Int, limit: Int) {
  claim every tally in 0..=limit {
    cells_with_tally(bits, writes, arrangement.shortest(bits, writes, limit))
      <= cells_with_tally(bits, writes, tally)
  }

  if limit > 0 { shortest_is_best(bits, writes, limit - 1) }
}

// If the busy flag's flips fit in a few blocks of many flips each, then many blocks of a few flips
// each do at least as well.
proof fn shorter_side_wins(bits: Width, writes: Int, blocks: Int, flips: Int) {
  require writes > bits, blocks >= 1, flips >= blocks, blocks * flips >= writes - bits

  spec header = arrangement.header_cells(bits)
  claim cells_with_tally(bits, writes, blocks - 1)
    <= bits + (bits - 1 + blocks) * (header + flips - 1)

  // This is how many cells it saves to swap the two numbers.
  prove (bits - header) * (flips - blocks) >= 0
}

// Nothing is gained by a tally that's longer than the root of the busy flag's flips.
proof fn longer_tallies_lose(bits: Width, writes: Int, root: Int, limit: Int) {
  require writes >= 1, 0 <= root <= limit, (root + 1) * (root + 1) >= writes - bits
  claim arrangement.shortest(bits, writes, limit) == arrangement.shortest(bits, writes, root)

  if limit > root {
    longer_tallies_lose(bits, writes, root, limit - 1)
    shortest_is_best(bits, writes, root)
    if writes > bits {
      blocks = (writes - bits).ceil_div(limit + 1)
      prove 1 <= blocks <= root + 1
      shorter_side_wins(bits, writes, blocks, limit + 1)
    }
  }
}

pub proof fn best_pool(bits: Width, writes: Writes, blocks: Size, tally: Size) {
  require 1 + blocks + tally * max(blocks - (bits - 1), 0) >= writes
  claim flag_set_cells(bits, writes) <= bits + blocks * (arrangement.header_cells(bits) + tally)

  prove cells_with_tally(bits, writes, tally)
    <= bits + blocks * (arrangement.header_cells(bits) + tally)

  longer_tallies_lose(bits, writes, writes, max(writes, tally))
  shortest_is_best(bits, writes, max(writes, tally))
}

proof fn pool_is_sure_of_the_writes(bits: Width, writes: Writes, tally: Size) {
  spec blocks = block_count(bits, writes, tally)
  claim 0 <= blocks < writes and 1 + blocks + tally * max(blocks - (bits - 1), 0) >= writes
}

pub proof fn each_write_takes_a_cell(bits: Width, writes: Writes) {
  claim flag_set_cells(bits, writes) >= writes

  pool_is_sure_of_the_writes(bits, writes, tally_cells(bits, writes))
}

pub proof fn more_writes_take_more_cells(bits: Width, fewer: Writes, more: Writes) {
  require fewer <= more
  claim flag_set_cells(bits, fewer) <= flag_set_cells(bits, more)

  tally = tally_cells(bits, more)
  best_pool(bits, fewer, block_count(bits, more, tally), tally)
}
