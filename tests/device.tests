// Stands in for a device whose power can fail, and holds a durable layout to the rules in NOTES.md,
// using only what its users can call. `finish` makes a whole change, `every_cut` tries each way of
// cutting one, and `cut_at_random` picks one of those ways, for layouts that have too many.

import random
import writeonce { Block, DurableLayout, Kind, Step, Width, Writes, set_bits }
import ./rules { fitted, layout_of }

// The first block and the second.
pub type Blocks = List<List<u8>>

pub type Change = write(u64) | reset

pub fn durable_of(kind: Kind, bits: Width, writes: Writes) -> DurableLayout {
  match kind {
    :register => DurableLayout.register(bits, writes)
    :counter => DurableLayout.counter(bits, writes)
    :flag_set => DurableLayout.flag_set(bits, writes)
  }
}

pub fn erased_blocks(layout: DurableLayout) -> Blocks { [layout.erased(), layout.erased()] }

pub fn value_in(layout: DurableLayout, blocks: Blocks) -> u64 { layout.read(blocks[0], blocks[1]) }

pub fn left_in(layout: DurableLayout, blocks: Blocks) -> Int {
  layout.writes_left(blocks[0], blocks[1])
}

// A block's header and each of its two slots are padded to a whole byte.
pub fn spare_bits(layout: DurableLayout) -> List<u8> {
  writes = layout.writes()
  slot_writes = if layout.kind() == :register { writes.ceil_div(2) } else { writes }
  slot = layout_of(layout.kind(), layout.bits(), slot_writes).cells()
  [writes + 2, slot, slot].flat_map(cells => {
    List.filled_by(cells.ceil_div(8), at => u8.wrap(0xff << min(cells - 8 * at, 8)))
  })
}

// How many writes a change counts as, unless it's the first after an erase.
pub fn cost_of(layout: DurableLayout, from: u64, to: u64) -> i128 {
  match layout.kind() {
    :register => Int(from != to)
    :counter => fitted(layout.bits(), to -% from)
    :flag_set => (from ^ to).count_ones()
  }
}

pub fn erases_in(steps: [Step]) -> Int { steps.count(step => step is :erase(_)) }

// Whether no block is erased twice in a row.
pub fn erases_take_turns(steps: [Step]) -> Bool {
  erases = steps.filter(step => step is :erase(_))
  every at in 1..erases.size { erases[at] != erases[at - 1] }
}

// How many cells of a block a step sets.
pub fn cells_set(step: Step, block: Block) -> Int {
  if step is :set(target, mask) and target == block {
    mask.sum(bits => bits.count_ones())
  } else {
    0
  }
}

pub fn steps_of(layout: DurableLayout, blocks: Blocks, change: Change) -> List<Step> {
  match change {
    :write(value) => layout.update(blocks[0], blocks[1], value)
    :reset => layout.reset(blocks[0], blocks[1])
  }
}

fn value_after(change: Change) -> u64 {
  if change is :write(value) { value } else { 0 }
}

// Makes a whole change, and returns its steps. Along the way it checks every rule that is about one
// finished change.
pub fn finish(layout: DurableLayout, edit blocks: Blocks, change: Change) -> List<Step> {
  (held, left) = (value_in(layout, blocks), left_in(layout, blocks))
  were_erased = blocks.all(cells => is_erased(layout, cells))
  steps = steps_of(layout, blocks, change)
  for at, step in steps {
    if step is :erase(block) { expect not is_erased(layout, blocks[Int(block)]) }
    carry_out(edit blocks, step)
    expect steps_of(layout, blocks, change) == steps[at + 1..]
  }

  expect steps.size <= 4 and value_in(layout, blocks) == value_after(change)
  match change {
    :write(value) => {
      cost = cost_of(layout, held, value)
      expect steps.is_empty() == (held == value) and erases_in(steps) <= 1
      expect left_in(layout, blocks) >= left - cost
      if erases_in(steps) > 0 {
        expect left < cost and left_in(layout, blocks) == layout.writes() - 1
      }
    }
    :reset => {
      expect steps.is_empty() == were_erased and erases_in(steps) <= 3
      expect blocks.all(cells => is_erased(layout, cells))
      expect left_in(layout, blocks) == layout.writes()
    }
  }

  steps
}

// Finishes a write of each value in turn, and returns all of their steps.
pub fn write_each(layout: DurableLayout, edit blocks: Blocks, values: [u64]) -> List<Step> {
  var steps = List<Step>()
  for value in values { steps.append(finish(layout, edit blocks, :write(value))) }

  steps
}

// The values from..=to.
pub fn counting(from: Int, to: Int) -> List<u64> {
  List.filled_by(to - from + 1, at => u64(from + at))
}

fn is_erased(layout: DurableLayout, cells: [u8]) -> Bool {
  spare = spare_bits(layout)
  every at, byte in cells { byte & ~spare[at] == 0 }
}

// Returns every state that a change can leave: before each step, and with every subset of the bits
// that it changes. It checks that each reads as the old value or the new one.
pub fn every_cut(layout: DurableLayout, blocks: Blocks, change: Change) -> List<Blocks> {
  var cuts: List<Blocks> = [blocks], done = copy blocks
  for step in steps_of(layout, blocks, change) {
    var subsets: List<Blocks> = [done]
    for bit in bits_changed(done, step) {
      subsets.append(subsets.map(subset => flipped(subset, bit)))
    }

    cuts.extend(subsets[1..])
    carry_out(edit done, step)
  }

  before = value_in(layout, blocks)
  for cut in cuts {
    expect [before, value_after(change)].has(value_in(layout, cut))
  }

  cuts
}

// Cuts a change during one of its steps, and makes the same check. It returns how many steps were
// unfinished, counting that one.
pub fn cut_at_random(
  layout: DurableLayout,
  edit blocks: Blocks,
  change: Change,
  edit rng: random.Rng,
) -> Int {
  before = value_in(layout, blocks)
  steps = steps_of(layout, blocks, change)
  if steps.is_empty() { return 0 }
  finished = rng.below(steps.size)
  for step in steps[..finished] { carry_out(edit blocks, step) }

  // From none of the step's bits to all of them.
  quarters = rng.below(5)
  for bit in bits_changed(blocks, steps[finished]) {
    if rng.below(4) < quarters { blocks = flipped(blocks, bit) }
  }

  expect [before, value_after(change)].has(value_in(layout, blocks))
  steps.size - finished
}

// Checks that a mask has some cells, and only clear ones.
pub fn carry_out(edit blocks: Blocks, step: Step) {
  match step {
    :set(block, mask) => {
      expect mask.any(bits => bits != 0)
      for at, bits in mask { expect bits & blocks[Int(block)][at] == 0 }
      set_bits(edit blocks[Int(block)], mask)
    }
    :erase(block) => blocks[Int(block)].fill(0)
  }
}

data Bit { block: Int, byte: Int, mask: u8 }

fn bits_changed(before: Blocks, step: Step) -> List<Bit> {
  var after = copy before, bits = List<Bit>()
  carry_out(edit after, step)
  for block, cells in before {
    for byte, was in cells {
      changed = was ^ after[block][byte]
      if changed == 0 { continue }
      for shift in 0..8 {
        if (changed >> shift) & 1 == 1 { bits.push(Bit { block, byte, mask: u8(1) << shift }) }
      }
    }
  }

  bits
}

fn flipped(take blocks: Blocks, bit: Bit) -> Blocks {
  blocks[bit.block][bit.byte] ^= bit.mask
  blocks
}
