// Helpers that hold a layout to the rules in NOTES.md, using only what its users can call.

import writeonce { Kind, Layout, Width, Writes, set_bits }

// Numbers of writes for a test to draw, which keep its layout quick to wear out.
pub type FewWrites = Int where 1 <= it <= 40
pub type ManyWrites = Int where 1 <= it <= 200

pub fn layout_of(kind: Kind, bits: Width, writes: Writes) -> Layout {
  match kind {
    :register => Layout.register(bits, writes)
    :counter => Layout.counter(bits, writes)
    :flag_set => Layout.flag_set(bits, writes)
  }
}

// Updates the cells, and returns false if an erase is due. Along the way it checks every rule that
// is about one update. `cost` is how many writes the update counts as.
pub fn write(layout: Layout, edit cells: List<u8>, value: u64, cost: Int = 1) -> Bool {
  left = layout.writes_left(cells)
  match layout.update(cells, value) {
    :unchanged => {}
    :set(mask) => {
      expect layout.read(cells) != value
      expect mask.size == cells.size
      for at, bits in mask { expect bits & cells[at] == 0 }
      expect Int(mask[mask.size - 1]) < 1 << (layout.cells() - 8 * (mask.size - 1))
      set_bits(edit cells, mask)
    }
    :erase_due => {
      expect layout.read(cells) != value and left < cost
      return false
    }
  }

  expect layout.read(cells) == value
  expect layout.update(cells, value) == :unchanged
  expect layout.writes_left(cells) >= left - cost
  true
}

pub fn largest_value(bits: Width) -> u64 { u64.max_value() >> (64 - bits) }

// Keeps that many of a number's low bits.
pub fn fitted(bits: Width, number: u64) -> u64 { number & largest_value(bits) }

// Returns cells that repeat some bytes, whether or not any updates could have left them so.
pub fn scribbled(layout: Layout, noise: [u8]) -> List<u8> {
  List.filled_by(layout.bytes(), at => if noise.is_empty() { 0 } else { noise[at % noise.size] })
}

// Tries every series of updates from erased cells, and returns how many writes come before the
// earliest erase. After the first update, `next_values` lists the values that are one write away.
pub fn fewest_writes(layout: Layout, next_values: fn(u64) -> List<u64>) -> Int {
  var reached = Set.of([layout.erased()]), writes = 0
  loop {
    var next = Set<List<u8>>()
    for before in reached {
      current = layout.read(before)
      for value in if writes == 0 { other_values(layout, 0) } else { next_values(current) } {
        var cells = copy before
        if not write(layout, edit cells, value) { return writes }
        next.add(cells)
      }
    }

    reached = next
    writes += 1
  }
}

pub fn other_values(layout: Layout, current: u64) -> List<u64> {
  List.filled_by(1 << layout.bits(), n => u64(n)).filter(value => value != current)
}
