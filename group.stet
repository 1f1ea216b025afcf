// The linear code that registers are made of. A group that holds k bits has 2^k - 1 cells, which
// are labeled from 1 up. Its value is the XOR of the labels of the cells that are set, as in the
// syndrome of a Hamming code. For k = 2 it's Rivest and Shamir's code, which writes two bits twice
// in three cells.
//
// To XOR a change into the value, set the cell with that label, or else two cells whose labels XOR
// to it. The labels from 0 up fall into 2^(k-1) such pairs, and each used cell spoils just one. So
// any change fits until 2^(k-1) cells are used.

import ./bitmap { count_clear, is_set, set_cell }

// A group of the greatest width takes more writes than any layout can be asked for.
pub const max_width = 46

pub type GroupWidth = Int where 1 <= it <= max_width

pub data Group { start: Size, width: GroupWidth }

pub fn group_size(width: GroupWidth) -> Size { (1 << width) - 1 }

// How many changes an erased group is sure to take. The first uses one cell, and the rest at most
// two each.
pub fn group_writes(width: GroupWidth) -> Size { 1 + pair_count(width) / 2 }

fn pair_count(width: GroupWidth) -> Size { 1 << (width - 1) }

pub fn Group.end(self) -> Int { @start + group_size(@width) }

pub fn Group.read(self, cells: [u8]) -> u64 {
  require @end() <= cells.size * 8

  var value = u64(0)
  for label in 1..=group_size(@width) {
    value ^= if is_set(cells, @cell(label)) { u64(label) } else { 0 }
  }

  value
}

pub fn Group.writes_left(self, cells: [u8]) -> Size {
  require @end() <= cells.size * 8

  used = group_size(@width) - count_clear(cells, @start, @end())
  if used == 0 { group_writes(@width) } else { max(pair_count(@width) - used + 1, 0) / 2 }
}

// XORs a change into the value. If it can't, it returns false and sets nothing.
pub fn Group.apply(self, edit cells: [u8], change: u64) -> Bool {
  require @end() <= cells.size * 8, 1 <= change <= group_size(@width)

  if not is_set(cells, @cell(Int(change))) {
    set_cell(edit cells, @cell(Int(change)))
    return true
  }

  for label in 1..=group_size(@width) {
    if is_set(cells, @cell(label)) { continue }

    // The change's own cell is set, so this label isn't the change, and its partner isn't 0.
    partner = Int(u64(label) ^ change)
    if not is_set(cells, @cell(partner)) {
      set_cell(edit cells, @cell(label))
      set_cell(edit cells, @cell(partner))
      return true
    }
  }

  false
}

fn Group.cell(self, label: Int) -> Int { @start + label - 1 }
