// A coffee machine keeps its grind setting, its count of cups and its warning lights in memory
// whose bits can only be cleared by an erase. This shows a register's cells filling up, and then
// counts the erases that a few years of coffee would take.

import random
import writeonce { Layout, set_bits }

// Stands in for the part of a device that holds one value, and is erased as a whole.
type Memory { layout: Layout, cells: List<u8>, changes: Int = 0, erases: Int = 0 }

fn Memory.new(take layout: Layout) -> Memory { Memory { cells: layout.erased(), layout } }

fn Memory.value(self) -> u64 { @layout.read(@cells) }

fn Memory.store(edit self, value: u64) {
  loop {
    match @layout.update(@cells, value) {
      :unchanged => return
      :set(mask) => {
        set_bits(edit @cells, mask)
        @changes += 1
        return
      }
      :erase_due => {
        // Erased cells take any value, so the next pass is the last.
        @cells = @layout.erased()
        @erases += 1
      }
    }
  }
}

fn Memory.picture(self) -> Text {
  var picture = ""
  for at in 0..@layout.cells() {
    picture.push(if (@cells[at / 8] >> (at % 8)) & 1 == 1 { '#' } else { '.' })
  }

  picture
}

fn show_cells_filling() {
  var grind = Memory(Layout.register(bits: 4, writes: 5))
  Console.print(
    "4 bits in {grind.layout.cells()} cells, for at least {grind.layout.writes()} writes"
  )
  for value in [u64(9), 4, 4, 9, 12, 1, 7, 10, 3, 14, 5] {
    erases = grind.erases
    grind.store(value)
    note = if grind.erases > erases { "  (erased first)" } else { "" }
    Console.print("  {grind.picture()}  reads {grind.value()}{note}")
  }
}

fn count_erases() {
  var grind = Memory(Layout.register(bits: 6, writes: 100))
  var cups = Memory(Layout.counter(bits: 32, writes: 1000))
  var warnings = Memory(Layout.flag_set(flags: 12, writes: 500))
  var rng = random.new(1)
  for _ in 0..10_000 {
    grind.store(u64(rng.below(64)))
    cups.store(cups.value() + 1)
    warnings.store(warnings.value() ^ (u64(1) << rng.below(12)))
  }

  Console.print("\nAfter {cups.value()} cups")
  report("grind", grind)
  report("cups", cups)
  report("warnings", warnings)
}

fn report(name: Str, memory: Memory) {
  Console.print(
    "  {name}: {memory.changes} changes in {memory.cells.size} bytes took {memory.erases} erases"
  )
}

fn main() {
  show_cells_filling()
  count_erases()
}
