// A register splits its value into digits of a few bits each. A digit has a row of groups, and its
// value is the XOR of theirs, so a change to the digit can go to whichever group has room. A write
// makes at most one change to each digit.

import ./bitmap { Width, Writes, largest }
import ./group { Group, GroupWidth, group_size, group_writes, max_width }

// Holds `width` bits of the value from bit `shift` up, in groups that begin at cell `start`.
data Digit { shift: Size, width: GroupWidth, start: Size, groups: Writes }

// The digits follow one another, both in the value and in the cells.
pub type Register {
  pub readonly bits: Width,
  pub readonly writes: Size,
  pub readonly size: Size,
  digits: List<Digit>,
}

pub fn Register.new(bits: Width, wanted: Writes) -> Register {
  widths = best_widths(bits, wanted)
  var digits = List<Digit>(), shift = 0, size = 0, writes = Int.max_value()
  while shift < bits {
    width = widths[bits - shift - 1]
    digit = Digit { shift, width, start: size, groups: groups_needed(width, wanted) }
    digits.push(digit)
    shift += width
    size = digit.end()
    writes = min(writes, digit.groups * group_writes(width))
  }

  Register { bits, writes, size, digits }
}

// Finds the split into digits that takes the fewest cells. Wide digits use fewer cells for each
// write, but only pay if there are enough writes to use up a group. Item n of the result is the
// width of the first digit for n + 1 bits. A tie goes to the narrower digit.
fn best_widths(bits: Width, wanted: Writes) -> List<GroupWidth> {
  var widths = List<GroupWidth>(), fewest_cells: List<Int> = [0]
  for count in 1..=bits {
    var best: GroupWidth = 1, best_cells = Int.max_value()
    for width in 1..=min(count, max_width) {
      cells = groups_needed(width, wanted) * group_size(width) + fewest_cells[count - width]
      if cells < best_cells { (best, best_cells) = (width, cells) }
    }

    widths.push(best)
    fewest_cells.push(best_cells)
  }

  widths
}

fn groups_needed(width: GroupWidth, wanted: Writes) -> Writes {
  wanted.ceil_div(group_writes(width))
}

pub fn Register.read(self, cells: [u8]) -> u64 {
  require @size <= cells.size * 8

  var value = u64(0)
  for digit in @digits { value ^= digit.read(cells) << digit.shift }
  value
}

pub fn Register.writes_left(self, cells: [u8]) -> Size {
  require @size <= cells.size * 8

  var left = @writes
  for digit in @digits { left = min(left, digit.writes_left(cells)) }
  left
}

// XORs a change into the value. If it returns false, it may have made part of the change.
pub fn Register.apply(self, edit cells: [u8], change: u64) -> Bool {
  require @size <= cells.size * 8, change <= largest(@bits)

  for digit in @digits {
    part = (change >> digit.shift) & largest(digit.width)
    if part != 0 and not digit.apply(edit cells, part) { return false }
  }

  true
}

fn Digit.end(self) -> Int { @start + @groups * group_size(@width) }

fn Digit.group(self, index: Int) -> Group {
  Group { start: @start + index * group_size(@width), width: @width }
}

fn Digit.read(self, cells: [u8]) -> u64 {
  var value = u64(0)
  for index in 0..@groups { value ^= @group(index).read(cells) }
  value
}

fn Digit.writes_left(self, cells: [u8]) -> Size {
  var left = 0
  for index in 0..@groups { left += @group(index).writes_left(cells) }
  left
}

// Older groups go first, since they often have room for a change that they weren't sure to take.
fn Digit.apply(self, edit cells: [u8], change: u64) -> Bool {
  for index in 0..@groups {
    if @group(index).apply(edit cells, change) { return true }
  }

  false
}
