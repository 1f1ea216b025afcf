// Compares the package with a plain model, which says exactly which cells each update sets and when
// an erase is due. The model calls nothing in the package, and has to stay that way.

import random
import writeonce { Kind, Update, Width, set_bits }
import ./rules { fitted, layout_of }

type ModelWrites = Int where 1 <= it <= 70

// For a register, `runs` are its groups. For a flag set they're its entries, and for a counter
// there's just the tally.
data Model { kind: Kind, bits: Int, size: Int, runs: List<Run> }

// Cells from..to. In a register, they hold `width` bits from bit `shift` up. In a flag set, the
// first `width` of them are the header.
data Run { from: Int, to: Int, width: Int = 0, shift: Int = 0 }

fn model_of(kind: Kind, bits: Int, writes: Int) -> Model {
  runs = match kind {
    :register => groups_of(bits, writes)
    :counter => [Run { from: bits, to: bits + writes - 1 }]
    :flag_set => entries_of(bits, writes)
  }

  Model { kind, bits, size: runs.last()?.to else bits, runs }
}

// For ModelWrites, no digit wider than 10 bits could pay.
const writes_in_a_group = [1, 2, 3, 5, 9, 17, 33, 65, 129, 257]

fn groups_of(bits: Int, writes: Int) -> List<Run> {
  // Item n is the fewest cells for n bits, and the widths of the digits. Taking the least such pair
  // gives a tie to the narrower digit.
  var splits: List<(Int, List<Int>)> = [(0, [])]
  for count in 1..=bits {
    choices = List.filled_by(min(count, 10), at => {
      (cells, widths) = splits[count - at - 1]
      (cells + writes.ceil_div(writes_in_a_group[at]) * (2.pow(at + 1) - 1), [at + 1] + widths)
    })

    splits.push(choices.sorted()[0])
  }

  var runs = List<Run>(), shift = 0
  for width in splits[bits].1 {
    for _ in 0..writes.ceil_div(writes_in_a_group[width - 1]) {
      from = runs.last()?.to else 0
      runs.push(Run { from, to: from + 2.pow(width) - 1, width, shift })
    }

    shift += width
  }

  runs
}

fn entries_of(flags: Int, writes: Int) -> List<Run> {
  width = flags.to_radix(2, 1).size
  choices = List.filled_by(writes, tally => {
    // In the worst order, all of the flags but one take an entry for a single flip.
    var count = 0, done = 1
    while done < writes {
      count += 1
      done += if count < flags { 1 } else { 1 + tally }
    }

    (count * (width + tally), width + tally, count)
  })

  (_, length, entries) = choices.sorted()[0]
  List.filled_by(entries, at => Run {
    from: flags + at * length,
    to: flags + (at + 1) * length,
    width,
  })
}

fn is_on(cells: [u8], at: Int) -> Bool { (cells[at / 8] >> (at % 8)) & 1 == 1 }

fn clear_in(cells: [u8], from: Int, to: Int) -> List<Int> {
  List.filled_by(to - from, at => from + at).filter(at => not is_on(cells, at))
}

fn number_in(cells: [u8], from: Int, width: Int) -> u64 {
  List.filled_by(width, bit => u64(is_on(cells, from + bit)) << bit).sum()
}

fn ones_of(number: u64) -> List<Int> {
  List.filled_by(64, bit => bit).filter(bit => (number >> bit) & 1 == 1)
}

fn low_bits(number: u64, count: Int) -> u64 { number & (u64.max_value() >> (64 - count)) }

fn Model.read(self, cells: [u8]) -> u64 {
  var value = if @kind == :register { u64(0) } else { number_in(cells, 0, @bits) }
  for run in @runs {
    owner = Int(number_in(cells, run.from, run.width))
    if @kind == :flag_set and not 1 <= owner <= @bits { continue }
    if @kind == :flag_set { value ^= u64(1) << (owner - 1) }
    for at in run.from..run.to {
      if not is_on(cells, at) { continue }
      match @kind {
        :register => value ^= u64(at - run.from + 1) << run.shift
        :counter => value = low_bits(value +% 1, @bits)
        :flag_set => if at >= run.from + run.width { value ^= u64(1) << (owner - 1) }
      }
    }
  }

  value
}

// The cells that make a change to a group, if it has room.
fn cells_in_group(cells: [u8], group: Run, change: Int) -> List<Int>? {
  labels = clear_in(cells, group.from, group.to).map(at => at - group.from + 1)
  if labels.has(change) { return [group.from + change - 1] }
  label = try labels.first_where(each => labels.has(each ^ change))
  [group.from + label - 1, group.from + (label ^ change) - 1]
}

fn Model.change_digits(self, cells: [u8], change: u64) -> List<Int>? {
  var chosen = List<Int>()
  for digit in @runs.chunks_by(run => run.shift) {
    part = Int(low_bits(change >> digit[0].shift, digit[0].width))
    if part == 0 { continue }
    chosen.extend(try digit.filter_map(group => cells_in_group(cells, group, part)).first())
  }

  chosen
}

fn Model.flip_flags(self, cells: [u8], change: u64) -> List<Int>? {
  var chosen = List<Int>()
  var free = @runs.filter(run => clear_in(cells, run.from, run.to).size == run.to - run.from)
  for flag in ones_of(change) {
    owned = @runs.filter(run => number_in(cells, run.from, run.width) == u64(flag + 1))
    if owned.flat_map(run => clear_in(cells, run.from + run.width, run.to)).first() is some(at) {
      chosen.push(at)
      continue
    }

    if free.is_empty() { return none }
    entry = free.remove(0)
    chosen.extend(ones_of(u64(flag + 1)).map(bit => entry.from + bit))
  }

  chosen
}

fn Model.cells_to_set(self, cells: [u8], from: u64, to: u64) -> List<Int>? {
  if @kind == :register { return @change_digits(cells, from ^ to) }
  change = if @kind == :counter { low_bits(to -% from, @bits) } else { from ^ to }
  if number_in(cells, 0, @bits) == 0 { return ones_of(change) }
  if @kind == :flag_set { return @flip_flags(cells, change) }
  tally = clear_in(cells, @bits, @size)
  if change > u64(tally.size) { none } else { copy tally[..Int(change)] }
}

fn Model.update(self, cells: [u8], value: u64) -> Update {
  current = @read(cells)
  if value == current { return :unchanged }
  chosen = @cells_to_set(cells, current, value) else return :erase_due
  var mask = List.filled(cells.size, u8(0))
  for at in chosen { mask[at / 8] |= u8(1) << (at % 8) }

  :set(mask)
}

// Starts from erased cells or from damaged ones, and carries on well past the first erase that's
// due, since a smaller change may still fit.
test "updates agree with the model until the cells are worn out" (
  bits: Width,
  writes: ModelWrites,
  is_damaged: Bool,
  seed: u64,
) {
  kind = each(Kind.all)
  layout = layout_of(kind, bits, writes)
  model = model_of(kind, bits, writes)
  expect layout.cells() == model.size

  var rng = random.new(seed), cells = layout.erased(), refusals = 0
  if is_damaged {
    cells = cells.map(_ => u8.wrap(rng.next() & rng.next() & rng.next()))
  }

  while refusals < 10 {
    current = layout.read(cells)
    expect current == model.read(cells)
    value = fitted(bits, match rng.below(3) {
      0 => rng.next()
      1 => current +% u64(1 + rng.below(3))
      else => current ^ (u64(1) << rng.below(bits))
    })

    update = layout.update(cells, value)
    expect update == model.update(cells, value)
    match update {
      :unchanged => {}
      :set(mask) => set_bits(edit cells, mask)
      :erase_due => refusals += 1
    }
  }
}
