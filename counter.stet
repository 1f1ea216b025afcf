// A counter is a binary number followed by a tally, and its value is their sum. The number takes
// the first write after an erase, so the count can resume from anywhere. Each step after that sets
// one cell of the tally, which is the least that any write can use.

import ./bitmap { Width, Writes, count_clear, largest, read_number, set_first_clear, write_number }

pub type Counter { pub readonly bits: Width, pub readonly writes: Writes }

pub fn Counter.new(bits: Width, writes: Writes) -> Counter { Counter { bits, writes } }

pub fn Counter.size(self) -> Size { @bits + @writes - 1 }

pub fn Counter.read(self, cells: [u8]) -> u64 {
  require @size() <= cells.size * 8

  steps = @writes - 1 - count_clear(cells, @bits, @size())
  (read_number(cells, 0, @bits) +% u64(steps)) & largest(@bits)
}

pub fn Counter.writes_left(self, cells: [u8]) -> Size {
  require @size() <= cells.size * 8

  Int(read_number(cells, 0, @bits) == 0) + count_clear(cells, @bits, @size())
}

// Raises the count, and returns false if there's no room to.
pub fn Counter.raise(self, edit cells: [u8], steps: u64) -> Bool {
  require @size() <= cells.size * 8, 0 < steps <= largest(@bits)

  if read_number(cells, 0, @bits) == 0 {
    write_number(edit cells, 0, @bits, steps)
    return true
  }

  if steps > u64(count_clear(cells, @bits, @size())) { return false }
  set_first_clear(edit cells, @bits, @size(), Int(steps))
  true
}

// How far a counter has to rise to get from one value to another. Like an odometer, it goes from
// its largest value round to 0.
pub fn steps_between(from: u64, to: u64, bits: Width) -> u64 { (to -% from) & largest(bits) }
