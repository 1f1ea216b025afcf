// The proofs only say that `writes_left` never promises too much. This finds what it could have
// promised, by trying every series of values on every pattern of a small layout.

import writeonce { Kind, Layout, Width, Writes }
import ./rules { fitted, layout_of, other_values }

// A pattern is up to 16 cells, as a number.
fn cells_of(layout: Layout, pattern: Int) -> List<u8> {
  copy u16(pattern).le_bytes()[..layout.bytes()]
}

// Returns the pattern after an update to another value, or none if an erase is due.
fn updated(layout: Layout, pattern: Int, value: u64) -> Int? {
  :set(mask) = layout.update(cells_of(layout, pattern), value) else return none
  var next = pattern
  for at, bits in mask { next |= Int(bits) << (8 * at) }

  next
}

// How many writes an update counts as, from README.md's table.
fn cost_of(layout: Layout, pattern: Int, value: u64) -> Int {
  if pattern == 0 { return 1 }
  current = layout.read(cells_of(layout, pattern))
  match layout.kind() {
    :register => 1
    :counter => Int(fitted(layout.bits(), value -% current))
    :flag_set => (value ^ current).count_ones()
  }
}

fn new_values(layout: Layout, pattern: Int) -> List<u64> {
  other_values(layout, layout.read(cells_of(layout, pattern)))
}

// Item n is the most writes that pattern n takes in every series of values. An update only leads to
// a larger pattern, so those are worked out first.
fn sure_writes(layout: Layout) -> List<Int> {
  var sure = List.filled(1 << layout.cells(), Int.max_value())
  for pattern in reverse 0..sure.size {
    for value in new_values(layout, pattern) {
      cost = cost_of(layout, pattern, value)
      writes = if updated(layout, pattern, value) is some(next) {
        cost + sure[next]
      } else {
        cost - 1
      }

      sure[pattern] = min(sure[pattern], writes)
    }
  }

  sure
}

// The most that `writes_left` falls short by, in any pattern that updates can lead to.
fn largest_shortfall(kind: Kind, bits: Width, writes: Writes) -> Int {
  layout = layout_of(kind, bits, writes)
  sure = sure_writes(layout)
  expect layout.writes() == sure[0]

  var reached = Set.of([0]), largest = 0
  for pattern, sure_count in sure {
    shortfall = sure_count - layout.writes_left(cells_of(layout, pattern))
    expect shortfall >= 0
    if not reached.has(pattern) { continue }
    largest = max(largest, shortfall)
    reached.extend(new_values(layout, pattern).filter_map(value => updated(layout, pattern, value)))
  }

  largest
}

// A register goes by how many cells each group has used, and not which, so it can fall short.
test largest_shortfall {
  :counter, 1, 9  => 0
  :counter, 3, 9  => 0
  :counter, 4, 5  => 0
  :flag_set, 1, 9 => 0
  :flag_set, 2, 8 => 0
  :flag_set, 3, 5 => 0
  :register, 2, 5 => 0
  :register, 3, 3 => 0
  :register, 4, 4 => 0
  :register, 3, 6 => 1
}
