// A flag set is a binary number followed by a pool of blocks. The number takes the first write
// after an erase, and the blocks count how often each flag has flipped since.
//
// A block is a header and a tally. A flag claims an erased block by writing its own number plus one
// in the header, which counts as a flip, and then sets one cell of the tally for each flip until
// that's full. The flags share the pool, so the busy ones get the cells that the quiet ones leave.

import ./bitmap { Width, Writes, count_clear, largest, read_number, set_first_clear, write_number }

pub type FlagSet { pub readonly bits: Width, blocks: Size, tally_size: Size }

// What one block's cells say. An owner that isn't a flag's number plus one is ignored.
data Block { owner: u64, room: Size }

// Long tallies need fewer headers, but leave more cells unused in the blocks of quiet flags. This
// finds the length that takes the fewest cells.
pub fn FlagSet.new(bits: Width, wanted: Writes) -> FlagSet {
  var best = FlagSet { bits, blocks: wanted - 1, tally_size: 0 }

  // At worst, every flag but one claims a block and never flips again.
  busy_flips = wanted - bits
  if busy_flips <= 0 { return best }

  // The busy flag needs blocks * flips in each >= busy_flips, so one factor is at most the root.
  for factor in 1..=busy_flips.isqrt() + 1 {
    other = busy_flips.ceil_div(factor)
    short = FlagSet { bits, blocks: bits - 1 + other, tally_size: factor - 1 }
    long = FlagSet { bits, blocks: bits - 1 + factor, tally_size: other - 1 }
    if short.size() < best.size() { best = short }
    if long.size() < best.size() { best = long }
  }

  best
}

pub fn FlagSet.size(self) -> Size { @block_start(@blocks) }

pub fn FlagSet.writes(self) -> Size { 1 + @blocks + @tally_size * max(@blocks - (@bits - 1), 0) }

pub fn FlagSet.read(self, cells: [u8]) -> u64 {
  require @size() <= cells.size * 8

  var value = read_number(cells, 0, @bits)
  for index in 0..@blocks {
    block = @block(cells, index)
    flips = 1 + @tally_size - block.room
    if 1 <= block.owner <= @bits and flips % 2 == 1 { value ^= u64(1) << (block.owner - 1) }
  }

  value
}

// Each free block is sure to take one flip, in its header. Tallies only count once every flag but
// one has a whole tally's room, since any of the others could claim a block and leave it unused.
pub fn FlagSet.writes_left(self, cells: [u8]) -> Size {
  require @size() <= cells.size * 8

  var free = 0, room = [0; 64]
  for index in 0..@blocks {
    block = @block(cells, index)
    if @is_free(block) { free += 1 }
    if 1 <= block.owner <= @bits { room[block.owner - 1] += block.room }
  }

  var shortfall = 0
  for flag in 0..@bits { shortfall += max(@tally_size - room[flag], 0) }
  Int(read_number(cells, 0, @bits) == 0) + free + max(@tally_size * (free + 1) - shortfall, 0)
}

// Flips the flags in a mask. If it returns false, it may have flipped some of them.
pub fn FlagSet.apply(self, edit cells: [u8], change: u64) -> Bool {
  require @size() <= cells.size * 8, change <= largest(@bits)

  if read_number(cells, 0, @bits) == 0 {
    write_number(edit cells, 0, @bits, change)
    return true
  }

  for flag in 0..@bits {
    if (change >> flag) & 1 == 1 and not @flip(edit cells, flag) { return false }
  }

  true
}

fn FlagSet.flip(self, edit cells: [u8], flag: Int) -> Bool {
  owner = u64(flag + 1)
  var first_free: Int? = none
  for index in 0..@blocks {
    block = @block(cells, index)
    if block.owner == owner and block.room > 0 {
      set_first_clear(edit cells, @tally_start(index), @block_start(index + 1), 1)
      return true
    }

    if first_free is none and @is_free(block) { first_free = index }
  }

  index = first_free else return false
  write_number(edit cells, @block_start(index), @header_size(), owner)
  true
}

fn FlagSet.block(self, cells: [u8], index: Int) -> Block {
  Block {
    owner: read_number(cells, @block_start(index), @header_size()),
    room: count_clear(cells, @tally_start(index), @block_start(index + 1)),
  }
}

fn FlagSet.is_free(self, block: Block) -> Bool { block.owner == 0 and block.room == @tally_size }

fn FlagSet.header_size(self) -> Width { @bits.bit_width() }

fn FlagSet.block_start(self, index: Int) -> Int { @bits + index * (@header_size() + @tally_size) }

fn FlagSet.tally_start(self, index: Int) -> Int { @block_start(index) + @header_size() }
