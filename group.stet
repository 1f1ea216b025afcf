// The linear code that registers are made of. A group that holds k bits has 2^k - 1 cells, which
// are labeled from 1 up. Its value is the XOR of the labels of the cells that are set, as in the
// syndrome of a Hamming code. For k = 2 it's Rivest and Shamir's code, which writes two bits twice
// in three cells.
//
// To XOR a change into the value, set the cell with that label, or else two cells whose labels XOR
// to it. The labels from 0 up fall into 2^(k-1) such pairs, and each used cell spoils just one. So
// any change fits until 2^(k-1) cells are used.

part proofs/group

import ./arrangement { cell, clear_cells, xor_of_labels }
import ./bitmap { count_clear, is_set, set_cell }
import ./bitmap { is_erased, only_sets, same_cells }

// A group of the greatest width takes more writes than any layout can be asked for.
pub const max_width = 46

pub type GroupWidth = Int where 1 <= it <= max_width

pub data Group { start: Size, width: GroupWidth }

pub fn group_size(width: GroupWidth) -> Size { (1 << width) - 1 }

// How many changes an erased group is sure to take. The first uses one cell, and the rest at most
// two each.
pub fn group_writes(width: GroupWidth) -> Size { 1 + pair_count(width) / 2 }

fn pair_count(width: GroupWidth) -> Size { 1 << (width - 1) }

pub fn Group.end(self) -> Int { @start + group_size(@width) }

pub fn Group.read(self, cells: [u8]) -> u64 {
  require @end() <= cells.size * 8
  claim result == @value(cells)

  var value = u64(0)
  for label in 1..group_size(@width) + 1 {
    invariant value == xor_of_labels(cells, @start, label - 1)

    value ^= if is_set(cells, @position(label)) { u64(label) } else { 0 }
  }

  value
}

pub fn Group.writes_left(self, cells: [u8]) -> Size {
  require @end() <= cells.size * 8
  claim result == @reserve(cells)

  used = group_size(@width) - count_clear(cells, @start, @end())
  if used == 0 { group_writes(@width) } else { max(pair_count(@width) - used + 1, 0) / 2 }
}

// XORs a change into the value. If it can't, it returns false and sets nothing.
pub fn Group.apply(self, edit cells: [u8], change: u64) -> Bool {
  require @end() <= cells.size * 8, 1 <= change <= group_size(@width)
  claim result == @has_room(old cells, change)
  claim only_sets(old cells, cells, @start, @end())
  claim if result {
    @value(cells) == @value(old cells) ^ change and @reserve(cells) >= @reserve(old cells) - 1
  } else {
    cells == old cells and @reserve(cells) == 0
  }

  if not is_set(cells, @position(Int(change))) {
    @set_label(edit cells, Int(change))
    return true
  }

  proof some_cell_is_used(cells, @start, @end(), @position(Int(change)))
  for label in 1..group_size(@width) + 1 {
    // If the loop ends, every pair has a used cell, so at least half of the labels are used.
    invariant every tried in 1..label { is_spoiled(cells, @start, change, tried) }

    if is_set(cells, @position(label)) { continue }

    // The change's own cell is set, so this label isn't the change, and its partner isn't 0.
    proof partner_is_a_label(@width, change, label)
    partner = Int(u64(label) ^ change)
    if not is_set(cells, @position(partner)) {
      @set_label(edit cells, label)
      @set_label(edit cells, partner)
      return true
    }
  }

  proof half_is_used(self, cells, change)
  false
}

fn Group.set_label(self, edit cells: [u8], label: Int) {
  require @end() <= cells.size * 8, 1 <= label <= group_size(@width)

  // This can't call `position`. Another program's proof would only assume that the call returns,
  // which isn't enough if that program must not panic.
  proved require not cell(cells, @start + label - 1)
  claim only_sets(old cells, cells, @position(label), @position(label) + 1)
  claim @value(cells) == @value(old cells) ^ u64(label)
  claim @used(cells) == @used(old cells) + 1

  set_cell(edit cells, @position(label))
  proof one_more_label(old cells, cells, @start, group_size(@width), label)
  proof bitmap.one_fewer_is_clear(old cells, cells, @start, @end(), @position(label))
}

fn Group.position(self, label: Size) -> Int { @start + label - 1 }

// The claims are written in terms of these definitions, which are never compiled.

pub spec fn Group.value(self, cells: [u8]) -> u64 {
  xor_of_labels(cells, @start, group_size(@width))
}

// The cell that's labeled with the change is clear, or two clear cells have labels that XOR to it.
pub spec fn Group.has_room(self, cells: [u8], change: u64) -> Bool {
  any label in 1..1 << @width {
    not cell(cells, @start + label - 1)
      and (label == change or not cell(cells, @start + (u64(label) ^ change) - 1))
  }
}

// The changes that the cells are sure to take.
pub spec fn Group.reserve(self, cells: [u8]) -> Int {
  claim 0 <= result <= group_writes(@width)

  if @used(cells) == 0 {
    group_writes(@width)
  } else {
    max(pair_count(@width) - @used(cells) + 1, 0) / 2
  }
}

spec fn Group.used(self, cells: [u8]) -> Int {
  group_size(@width) - clear_cells(cells, @start, @end())
}
