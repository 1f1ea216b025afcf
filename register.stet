// A register splits its value into digits of a few bits each. A digit has a row of groups, and its
// value is the XOR of theirs, so a change to the digit can go to whichever group has room. A write
// makes at most one change to each digit.

part proofs/register

import ./arrangement { first_width, register_cells, register_value }
import ./bitmap { Width, Writes, largest }
import ./bitmap { is_erased, only_sets, same_cells }
import ./group { Group, GroupWidth, group_size, group_writes, max_width }

// Holds `width` bits of the value from bit `shift` up, in groups that begin at cell `start`.
data Digit { shift: Size, width: GroupWidth, start: Size, groups: Writes }
  where shift + width <= 64, start + groups * group_size(width) <= 1 << 56

pub type Register {
  pub readonly bits: Width,
  pub readonly writes: Size,
  pub readonly size: Size,
  digits: List<Digit>,
}
  claim tiles(@digits, @bits, @size)
  claim @writes >= 1 and every digit in @digits { @writes <= digit.writes() }

pub fn Register.new(bits: Width, wanted: Writes) -> Register {
  claim result.bits == bits and result.writes >= wanted
  claim result.size == register_cells(bits, wanted)
  claim every cells: [u8] { result.value(cells) == register_value(bits, wanted, cells) } by {
    digits_are_arranged(result.digits, bits, wanted, cells)
  }

  widths = best_widths(bits, wanted)
  var digits = List<Digit>(), shift = 0, size = 0, writes = Size.largest()
  while shift < bits {
    invariant 0 <= shift <= bits and tiles(digits, shift, size)
    invariant size + register_cells(bits - shift, wanted) == register_cells(bits, wanted)

    // Each digit so far has the width, the groups and the start that the arrangement gives it.
    invariant every each in digits { each.is_arranged(bits, wanted) }

    proof first_digit_is_best(bits - shift, wanted, min(bits - shift, max_width))
    width = widths[bits - shift - 1]
    digit = Digit { shift, width, start: size, groups: groups_needed(width, wanted) }
    digits.push(digit)
    shift += width
    size = digit.end()
    writes = min(writes, digit.writes())
  }

  Register { bits, writes, size, digits }
}

// Finds the split into digits that takes the fewest cells. Wide digits use fewer cells for each
// write, but only pay if there are enough writes to use up a group. Item n of the result is the
// width of the first digit for n + 1 bits. A tie goes to the narrower digit.
fn best_widths(bits: Width, wanted: Writes) -> List<GroupWidth> {
  claim result.size == bits and every at, width in result { width <= at + 1 }
  claim every at, width in result { width == first_width(at + 1, wanted) }

  var widths = List<GroupWidth>(), fewest_cells: List<Int> = [0]
  for count in 1..=bits {
    invariant fewest_cells.size == count
      and every at, cells in fewest_cells { 0 <= cells <= at * (1 << 47) }
    invariant every at, cells in fewest_cells { cells == register_cells(at, wanted) }

    var best: GroupWidth = 1, best_cells = Int.max_value()
    for width in 1..min(count, max_width) + 1 {
      invariant width == 1 or 0 <= best_cells <= count * (1 << 47)
      invariant best == arrangement.narrowest(count, wanted, width - 1)
      invariant best_cells
        == if width == 1 {
          Int.max_value()
        } else {
          arrangement.fewest_cells(count, wanted, width - 1)
        }

      cells = groups_needed(width, wanted) * group_size(width) + fewest_cells[count - width]
      if cells < best_cells { (best, best_cells) = (width, cells) }
    }

    widths.push(best)
    fewest_cells.push(best_cells)
  }

  widths
}

fn groups_needed(width: GroupWidth, wanted: Writes) -> Writes {
  claim result * group_writes(width) >= wanted
  claim result * group_size(width) <= 1 << 47
  claim result == arrangement.group_count(width, wanted)
  claim result * group_size(width) == arrangement.digit_cells(width, wanted)

  wanted.ceil_div(group_writes(width))
}

pub fn Register.read(self, cells: [u8]) -> u64 {
  require @size <= cells.size * 8
  claim result == @value(cells)

  var value = u64(0)
  for at, digit in @digits {
    invariant value == joined(@digits[..at], cells)

    value ^= digit.read(cells) << digit.shift
  }

  value
}

pub fn Register.writes_left(self, cells: [u8]) -> Size {
  require @size <= cells.size * 8
  claim result == @reserve(cells)

  var left = @writes
  for digit in @digits { left = min(left, digit.writes_left(cells)) }

  left
}

// XORs a change into the value. If it returns false, it may have made part of the change.
pub fn Register.apply(self, edit cells: [u8], change: u64) -> Bool {
  require @size <= cells.size * 8, change <= largest(@bits)
  claim result == @has_room(old cells, change)
  claim only_sets(old cells, cells, 0, @size)
  claim if result {
    @value(cells) == @value(old cells) ^ change and @reserve(cells) >= @reserve(old cells) - 1
  } else {
    @reserve(old cells) == 0
  }

  for at, digit in @digits {
    invariant every done in @digits[..at] { done.has_taken(old cells, cells, change) }

    // So if the loop ends, every digit had room.
    invariant every done in @digits[..at] { done.has_room_for(old cells, change) }

    // The later digits are untouched, so they still have the room that they began with.
    invariant every later in @digits[at..] {
      same_cells(old cells, cells, later.start, later.end())
    }

    spec before = cells
    proof same_digit(digit, old cells, before)
    part = digit.part_of(change)
    proof same_room(digit, old cells, before, part)
    if part != 0 and not digit.apply(edit cells, part) { return false }
    prove every index in 0..at { @digits[index].has_taken(old cells, cells, change) } by {
      same_digit(@digits[index], before, cells)
    }
  }

  proof parts_add_up(@digits, @bits, old cells, cells, change)

  true
}

fn Digit.end(self) -> Int { @start + @groups * group_size(@width) }

fn Digit.writes(self) -> Int { @groups * group_writes(@width) }

fn Digit.part_of(self, value: u64) -> u64 { (value >> @shift) & largest(@width) }

fn Digit.group(self, index: Int) -> Group {
  require 0 <= index < @groups
  claim result.width == @width and @start <= result.start and result.end() <= @end()

  Group { start: @start + index * group_size(@width), width: @width }
}

fn Digit.read(self, cells: [u8]) -> u64 {
  require @end() <= cells.size * 8
  claim result == @value(cells, @groups)
  claim result <= largest(@width) by { digit_fits(self, cells, @groups) }

  var value = u64(0)
  for index in 0..@groups { value ^= @group(index).read(cells) }

  value
}

fn Digit.writes_left(self, cells: [u8]) -> Size {
  require @end() <= cells.size * 8
  claim result == @reserve(cells, @groups)

  var left = 0
  for index in 0..@groups {
    invariant left == @reserve(cells, index) and left <= index * group_size(@width)

    left += @group(index).writes_left(cells)
  }

  left
}

// Older groups go first, since they often have room for a change that they weren't sure to take.
fn Digit.apply(self, edit cells: [u8], change: u64) -> Bool {
  require @end() <= cells.size * 8, 1 <= change <= group_size(@width)
  claim result == @has_room(old cells, change)
  claim only_sets(old cells, cells, @start, @end())
  claim if result {
    @value(cells, @groups) == @value(old cells, @groups) ^ change
      and @reserve(cells, @groups) >= @reserve(old cells, @groups) - 1
  } else {
    @reserve(old cells, @groups) == 0
  }

  for index in 0..@groups {
    invariant cells == old cells and @reserve(cells, index) == 0

    if @group(index).apply(edit cells, change) {
      proof one_group_changed(self, old cells, cells, @groups, index, change)
      return true
    }
  }

  false
}

// The claims are written in terms of these definitions, which are never compiled.

pub spec fn Register.value(self, cells: [u8]) -> u64 { joined(@digits, cells) }

// Every digit that has to change has a group with room for its part of the change.
pub spec fn Register.has_room(self, cells: [u8], change: u64) -> Bool {
  every digit in @digits { digit.has_room_for(cells, change) }
}

spec fn Digit.has_room_for(self, cells: [u8], change: u64) -> Bool {
  @part_of(change) == 0 or @has_room(cells, @part_of(change))
}

spec fn Digit.has_room(self, cells: [u8], part: u64) -> Bool {
  any index in 0..@groups { @group(index).has_room(cells, part) }
}

// The writes that the cells are sure to take.
pub spec fn Register.reserve(self, cells: [u8]) -> Int { least_reserve(@digits, cells, @writes) }

// The digits follow one another, and cover all of the value's bits within `size` cells.
spec fn tiles(digits: [Digit], bits: Int, size: Int) -> Bool {
  bits == bits_in(digits)
    and (every at, digit in digits {
      digit.shift == bits_in(digits[..at])
        and digit.end() <= size
        and every earlier in 0..at { digits[earlier].end() <= digit.start }
    })
}

spec fn bits_in(digits: [Digit]) -> Int {
  last = digits.last() else return 0
  last.shift + last.width
}

spec fn joined(digits: [Digit], cells: [u8]) -> u64 {
  last = digits.last() else return 0
  joined(digits[..digits.size - 1], cells) ^ (last.value(cells, last.groups) <<% last.shift)
}

spec fn least_reserve(digits: [Digit], cells: [u8], limit: Int) -> Int {
  claim min(limit, 0) <= result <= limit
  claim every digit in digits { result <= digit.reserve(cells, digit.groups) }
  claim result == limit or any digit in digits { result == digit.reserve(cells, digit.groups) }

  last = digits.last() else return limit
  min(least_reserve(digits[..digits.size - 1], cells, limit), last.reserve(cells, last.groups))
}

// The value of the first `count` groups.
spec fn Digit.value(self, cells: [u8], count: Int) -> u64 {
  if 0 < count <= @groups { @value(cells, count - 1) ^ @group(count - 1).value(cells) } else { 0 }
}

// The changes that the first `count` groups are sure to take.
spec fn Digit.reserve(self, cells: [u8], count: Int) -> Int {
  claim result >= 0

  if 0 < count <= @groups {
    @reserve(cells, count - 1) + @group(count - 1).reserve(cells)
  } else {
    0
  }
}
