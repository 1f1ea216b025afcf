// A flag set is a binary number followed by a pool of entries. The number takes the first write
// after an erase, and the entries count how often each flag has flipped since.
//
// An entry is a header and a tally. A flag claims an erased entry by writing its own number plus
// one in the header, which counts as a flip, and then sets one cell of the tally for each flip
// until that's full. The flags share the pool, so the busy ones get the cells that the quiet ones
// leave.
//
// arrangement.stet, which never changes, calls an entry a block.

part proofs/flag_set

import ./arrangement { block_count, cells_with_tally, flag_set_cells, flag_set_value, tally_cells }
import ./arrangement { clear_cells, number_at }
import ./bitmap { Width, Writes, count_clear, largest, read_number, set_first_clear, write_number }
import ./bitmap { is_erased, only_sets, same_cells }

pub type FlagSet { pub readonly bits: Width, entries: Size, tally_size: Size }
  where tally_size <= 1 << 44, entries * (7 + tally_size) <= 1 << 52

// What one entry's cells say. An owner that isn't a flag's number plus one is ignored.
data Entry { owner: u64, room: Size }

// Long tallies need fewer headers, but leave more cells unused in the entries of quiet flags. This
// finds the length that takes the fewest cells.
pub fn FlagSet.new(bits: Width, wanted: Writes) -> FlagSet {
  claim result.bits == bits and result.writes() >= wanted
  claim result.size() == flag_set_cells(bits, wanted)
  claim every cells: [u8] { result.value(cells) == flag_set_value(bits, wanted, cells) } by {
    entries_are_arranged(result, cells, result.entries)
  }

  proof header_is_arranged(bits)
  var best = FlagSet { bits, entries: wanted - 1, tally_size: 0 }

  // At worst, every flag but one claims an entry and never flips again.
  busy_flips = wanted - bits
  if busy_flips <= 0 {
    proof longer_tallies_lose(bits, wanted, 0, wanted)
    return best
  }

  // The busy flag needs entries * flips in each >= busy_flips, so one factor is at most the root.
  // Making that one the flips in each never takes more cells than the other way round.
  for tally_size in 0..busy_flips.isqrt() + 1 {
    invariant best.bits == bits and best.writes() >= wanted
    invariant best.tally_size == arrangement.shortest(bits, wanted, tally_size - 1)
    invariant best.entries == block_count(bits, wanted, best.tally_size)

    next = FlagSet { bits, entries: bits - 1 + busy_flips.ceil_div(tally_size + 1), tally_size }
    prove next.entries == block_count(bits, wanted, tally_size)
    prove next.size() == cells_with_tally(bits, wanted, tally_size)
    if next.size() < best.size() { best = next }
  }

  proof longer_tallies_lose(bits, wanted, busy_flips.isqrt(), wanted)
  best
}

pub fn FlagSet.size(self) -> Size { @entry_start(@entries) }

pub fn FlagSet.writes(self) -> Size { 1 + @entries + @tally_size * max(@entries - (@bits - 1), 0) }

pub fn FlagSet.read(self, cells: [u8]) -> u64 {
  require @size() <= cells.size * 8
  claim result == @value(cells)

  var flipped = u64(0)
  for index in 0..@entries {
    invariant flipped == @flipped(cells, index)

    flipped ^= @flipped_by(@entry(cells, index))
  }

  read_number(cells, 0, @bits) ^ flipped
}

// Each free entry is sure to take one flip, in its header. Tallies only count once every flag but
// one has a whole tally's room, since any of the others could claim an entry and leave it unused.
pub fn FlagSet.writes_left(self, cells: [u8]) -> Size {
  require @size() <= cells.size * 8
  claim result == @reserve(cells)

  var free = 0, room = [0; 64]
  for index in 0..@entries {
    invariant every flag in 0..@bits { room[flag] == @room(cells, index, flag) }

    entry = @entry(cells, index)
    if @is_free(entry) { free += 1 }
    if 1 <= entry.owner <= @bits { room[entry.owner - 1] += entry.room }
  }

  var shortfall = 0
  for flag in 0..@bits {
    invariant shortfall == @shortfall(cells, flag)

    shortfall += max(@tally_size - room[flag], 0)
  }

  Int(read_number(cells, 0, @bits) == 0) + free + max(@tally_size * (free + 1) - shortfall, 0)
}

// Flips the flags in a mask. If it returns false, it may have flipped some of them.
pub fn FlagSet.apply(self, edit cells: [u8], change: u64) -> Bool {
  require @size() <= cells.size * 8, change <= largest(@bits)
  claim result == @has_room(old cells, change)
  claim only_sets(old cells, cells, 0, @size())
  claim if result { @value(cells) == @value(old cells) ^ change }

  spec cost = if is_erased(old cells, @size()) { 1 } else { change.count_ones() }
  claim if result {
    @reserve(cells) >= @reserve(old cells) - cost
  } else {
    @reserve(old cells) < cost
  }

  prove if is_erased(cells, @size()) { number_at(cells, 0, @bits) == 0 }

  if read_number(cells, 0, @bits) == 0 {
    write_number(edit cells, 0, @bits, change)
    proof same_pool(self, old cells, cells)
    return true
  }

  var pending = change
  while pending != 0 {
    // Only the pool changes, and the number is left alone.
    invariant pending <= largest(@bits) and only_sets(old cells, cells, @bits, @size())
    invariant @flipped(cells, @entries) ^ pending == @flipped(old cells, @entries) ^ change
    invariant @pool_reserve(cells) - pending.count_ones()
      >= @pool_reserve(old cells) - change.count_ones()
    invariant every flag in 0..@bits {
      if has_bit(pending, flag) {
        @room(cells, @entries, flag) == @room(old cells, @entries, flag)
      }
    }

    invariant @free_entries(cells, @entries) - @entries_needed(old cells, pending, @bits)
      == @free_entries(old cells, @entries) - @entries_needed(old cells, change, @bits)
    decreases pending

    proof lowest_flag_is_done(self, old cells, pending, @bits)
    proof lowest_flag(pending, @bits, @flipped(cells, @entries))
    if not @flip(edit cells, pending.trailing_zeros()) { return false }
    pending &= pending - 1
  }

  proof bitmap.same_number(old cells, cells, 0, @bits)
  true
}

fn FlagSet.flip(self, edit cells: [u8], flag: Int) -> Bool {
  require @size() <= cells.size * 8, 0 <= flag < @bits
  claim only_sets(old cells, cells, @bits, @size())
  claim if result {
    @flipped(cells, @entries) == @flipped(old cells, @entries) ^ (u64(1) << flag)
      and @pool_reserve(cells) >= @pool_reserve(old cells) - 1
  } else {
    @pool_reserve(old cells) == 0
  }

  // A flag only takes a free entry if its own are full.
  spec needs_entry = @room(old cells, @entries, flag) == 0
  claim result == (not needs_entry or @free_entries(old cells, @entries) > 0)
  claim if result {
    @free_entries(cells, @entries) == @free_entries(old cells, @entries) - Int(needs_entry)
      and @same_room_except(old cells, cells, flag)
  }

  owner = u64(flag + 1)
  var first_free: Int? = none
  for index in 0..@entries {
    invariant cells == old cells and @room(cells, index, flag) == 0
    invariant if first_free is some(free) {
      0 <= free < index and @is_free(@entry_at(cells, free))
    } else {
      @free_entries(cells, index) == 0
    }

    entry = @entry(cells, index)
    if entry.owner == owner and entry.room > 0 {
      set_first_clear(edit cells, @tally_start(index), @entry_start(index + 1), 1)
      proof bitmap.same_number(old cells, cells, @entry_start(index), @header_size())
      proof one_flip(self, old cells, cells, index, flag)
      return true
    }

    if first_free is none and @is_free(entry) { first_free = index }
  }

  proof shortfall_includes(self, cells, @bits, flag)
  index = first_free else return false
  write_number(edit cells, @entry_start(index), @header_size(), owner)
  proof bitmap.same_clear_cells(old cells, cells, @tally_start(index), @entry_start(index + 1))
  proof one_flip(self, old cells, cells, index, flag)
  true
}

fn FlagSet.entry(self, cells: [u8], index: Int) -> Entry {
  require @size() <= cells.size * 8, 0 <= index < @entries
  claim result == @entry_at(cells, index)

  Entry {
    owner: read_number(cells, @entry_start(index), @header_size()),
    room: count_clear(cells, @tally_start(index), @entry_start(index + 1)),
  }
}

// Returns the owner's bit if the entry has counted an odd number of flips, and otherwise 0.
fn FlagSet.flipped_by(self, entry: Entry) -> u64 {
  flips = 1 + @tally_size - entry.room
  if 1 <= entry.owner <= @bits and flips % 2 == 1 { u64(1) << (entry.owner - 1) } else { 0 }
}

fn FlagSet.is_free(self, entry: Entry) -> Bool { entry.owner == 0 and entry.room == @tally_size }

fn FlagSet.header_size(self) -> Width {
  claim result <= 7 and @bits <= largest(result)

  @bits.bit_width()
}

fn FlagSet.entry_start(self, index: Int) -> Size {
  require 0 <= index <= @entries

  @bits + index * (@header_size() + @tally_size)
}

fn FlagSet.tally_start(self, index: Int) -> Size {
  require 0 <= index < @entries

  @entry_start(index) + @header_size()
}

// The claims are written in terms of these definitions, which are never compiled. Those with a
// `count` are about that many of the first entries, or flags.

pub spec fn FlagSet.value(self, cells: [u8]) -> u64 {
  number_at(cells, 0, @bits) ^ @flipped(cells, @entries)
}

// An unused number takes any change. After that, each flag that changes needs a clear cell in a
// tally of its own, or else a free entry.
pub spec fn FlagSet.has_room(self, cells: [u8], change: u64) -> Bool {
  number_at(cells, 0, @bits) == 0
    or @entries_needed(cells, change, @bits) <= @free_entries(cells, @entries)
}

spec fn FlagSet.entries_needed(self, cells: [u8], change: u64, count: Int) -> Int {
  claim result >= 0 and (change != 0 or result == 0)

  if count <= 0 or count > 64 { return 0 }
  @entries_needed(cells, change, count - 1)
    + Int(has_bit(change, count - 1) and @room(cells, @entries, count - 1) == 0)
}

// The writes that the cells are sure to take.
pub spec fn FlagSet.reserve(self, cells: [u8]) -> Int {
  Int(number_at(cells, 0, @bits) == 0) + @pool_reserve(cells)
}

spec fn FlagSet.pool_reserve(self, cells: [u8]) -> Int {
  free = @free_entries(cells, @entries)
  free + max(@tally_size * (free + 1) - @shortfall(cells, @bits), 0)
}

spec fn FlagSet.entry_at(self, cells: [u8], index: Int) -> Entry {
  require 0 <= index < @entries
  claim result.room <= @tally_size

  Entry {
    owner: number_at(cells, @entry_start(index), @header_size()),
    room: clear_cells(cells, @tally_start(index), @entry_start(index + 1)),
  }
}

spec fn FlagSet.flipped(self, cells: [u8], count: Int) -> u64 {
  if count <= 0 or count > @entries { return 0 }
  @flipped(cells, count - 1) ^ @flipped_by(@entry_at(cells, count - 1))
}

spec fn FlagSet.free_entries(self, cells: [u8], count: Int) -> Int {
  claim 0 <= result <= max(count, 0)

  if count <= 0 or count > @entries { return 0 }
  @free_entries(cells, count - 1) + Int(@is_free(@entry_at(cells, count - 1)))
}

spec fn FlagSet.room(self, cells: [u8], count: Int, flag: Int) -> Int {
  claim 0 <= result <= max(count, 0) * @tally_size

  if count <= 0 or count > @entries { return 0 }
  @room(cells, count - 1, flag) + room_for(@entry_at(cells, count - 1), flag)
}

spec fn room_for(entry: Entry, flag: Int) -> Int {
  if entry.owner == flag + 1 { entry.room } else { 0 }
}

// How far the flags are from having a whole tally's room each.
spec fn FlagSet.shortfall(self, cells: [u8], count: Int) -> Int {
  claim 0 <= result <= max(count, 0) * @tally_size

  if count <= 0 { return 0 }
  @shortfall(cells, count - 1) + max(@tally_size - @room(cells, @entries, count - 1), 0)
}
