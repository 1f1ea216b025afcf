// A counter is a binary number followed by a tally, and its value is their sum. The number takes
// the first write after an erase, so the count can resume from anywhere. Each step after that sets
// one cell of the tally, which is the least that any write can use.

import ./arrangement { clear_cells, counter_value, number_at }
import ./bitmap { Width, Writes, count_clear, largest, read_number, set_first_clear, write_number }
import ./bitmap { is_erased, only_sets }

pub type Counter { pub readonly bits: Width, pub readonly writes: Writes }

pub fn Counter.new(bits: Width, writes: Writes) -> Counter { Counter { bits, writes } }

pub fn Counter.size(self) -> Size { @bits + @writes - 1 }

pub fn Counter.read(self, cells: [u8]) -> u64 {
  require @size() <= cells.size * 8
  claim result == @value(cells)

  steps = @writes - 1 - count_clear(cells, @bits, @size())
  (read_number(cells, 0, @bits) +% u64(steps)) & largest(@bits)
}

pub fn Counter.writes_left(self, cells: [u8]) -> Size {
  require @size() <= cells.size * 8
  claim result == @reserve(cells)

  Int(read_number(cells, 0, @bits) == 0) + count_clear(cells, @bits, @size())
}

// Raises the count, and returns false if there's no room to.
pub fn Counter.raise(self, edit cells: [u8], steps: u64) -> Bool {
  require @size() <= cells.size * 8, 0 < steps <= largest(@bits)
  claim result == @has_room(old cells, steps)
  claim only_sets(old cells, cells, 0, @size())
  claim if result {
    @value(cells) == (@value(old cells) +% steps) & largest(@bits)
  }

  spec cost = if is_erased(old cells, @size()) { 1 } else { Int(steps) }
  claim if result {
    @reserve(cells) >= @reserve(old cells) - cost
  } else {
    @reserve(old cells) < cost
  }

  prove if is_erased(cells, @size()) { number_at(cells, 0, @bits) == 0 }

  if read_number(cells, 0, @bits) == 0 {
    write_number(edit cells, 0, @bits, steps)
    proof bitmap.same_clear_cells(old cells, cells, @bits, @size())
    return true
  }

  if steps > u64(count_clear(cells, @bits, @size())) { return false }
  set_first_clear(edit cells, @bits, @size(), Int(steps))
  proof bitmap.same_number(old cells, cells, 0, @bits)
  true
}

// How far a counter has to rise to get from one value to another. Like an odometer, it goes from
// its largest value round to 0.
pub fn steps_between(from: u64, to: u64, bits: Width) -> u64 {
  claim if from <= largest(bits) and to <= largest(bits) {
    (from +% result) & largest(bits) == to
      and result == if to >= from { to - from } else { to + (1 << bits) - from }
  }

  (to -% from) & largest(bits)
}

// The claims are written in terms of these definitions, which are never compiled.

pub spec fn Counter.value(self, cells: [u8]) -> u64 {
  steps = @writes - 1 - clear_cells(cells, @bits, @size())
  (number_at(cells, 0, @bits) +% u64(steps)) & largest(@bits)
}

// An unused number takes any rise. After that, the tally needs a clear cell for each step.
pub spec fn Counter.has_room(self, cells: [u8], steps: Int) -> Bool {
  number_at(cells, 0, @bits) == 0 or steps <= clear_cells(cells, @bits, @size())
}

// The writes that the cells are sure to take.
pub spec fn Counter.reserve(self, cells: [u8]) -> Int {
  Int(number_at(cells, 0, @bits) == 0) + clear_cells(cells, @bits, @size())
}

pub proof fn erased_counter(counter: Counter, cells: [u8]) {
  require is_erased(cells, counter.size())
  claim counter.value(cells) == 0 and counter.reserve(cells) == counter.writes
}

pub proof fn counter_is_arranged(counter: Counter, cells: [u8]) {
  claim counter.value(cells) == counter_value(counter.bits, counter.writes, cells)
}
