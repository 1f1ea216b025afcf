import random
import writeonce { DurableLayout, Kind, Step, TooLarge, Width, WrongSize, set_bits }
import ./device { Blocks, Change, counting, cut_at_random, durable_of, erased_blocks, erases_in }
import ./device { erases_take_turns, every_cut, finish, left_in, spare_bits, value_in, write_each }
import ./rules { FewWrites, fitted, largest_value }

test "a register reads as each value in turn" {
  layout = DurableLayout.register(bits: 8, writes: 10)
  var blocks = erased_blocks(layout)
  expect value_in(layout, blocks) == 0 and left_in(layout, blocks) == 10
  for at, value in [u64(200), 17, 17, 255, 0] {
    steps = finish(layout, edit blocks, :write(value))
    expect erases_in(steps) == 0 and steps.is_empty() == (at == 2)
  }
}

test "flags that are cut going from 256 to 260 never read 257" {
  layout = DurableLayout.flag_set(flags: 16, writes: 100)
  var blocks = erased_blocks(layout)

  // The longer history puts the change in a slot's pool, where a cut can flip the wrong flag.
  history: List<u64> = each([256], [257, 256])
  _ = write_each(layout, edit blocks, history)

  cuts = every_cut(layout, blocks, :write(260))
  expect Set.of(cuts.map(cut => value_in(layout, cut))) == Set.of([u64(256), 260])
  for cut in cuts {
    var next = copy cut
    expect finish(layout, edit next, :write(value_in(layout, cut))).is_empty()
    _ = finish(layout, edit next, :write(1))
  }
}

test "the blocks are erased in turn, and no cut of an erase loses the value" {
  layout = DurableLayout.register(bits: 2, writes: 2)
  var blocks = erased_blocks(layout), made = List<Step>(), updates = 0, last_erase = 0
  while erases_in(made) < 8 {
    value = u64(updates % 3 + 1)
    cuts = every_cut(layout, blocks, :write(value))
    expect updates == 0 or cuts.all(cut => value_in(layout, cut) != 0)
    steps = finish(layout, edit blocks, :write(value))
    if erases_in(steps) > 0 {
      expect updates >= last_erase + 2
      last_erase = updates
    }

    made.append(steps)
    updates += 1
  }

  expect erases_take_turns(made)
}

test "a count that was cut short doesn't come back in a later update" {
  layout = DurableLayout.counter(bits: 32, writes: 1000)
  var blocks = erased_blocks(layout)

  // The longer history puts the rise in a slot's tally.
  history: List<u64> = each([5], [4, 5])
  _ = write_each(layout, edit blocks, history)

  unfinished = every_cut(layout, blocks, :write(15)).filter(cut => value_in(layout, cut) == 5)
  expect unfinished.size >= 16
  for cut in unfinished {
    expect every_cut(layout, cut, :write(7)).all(again => value_in(layout, again) is 5 | 7)
    var next = copy cut
    _ = finish(layout, edit next, :write(7))
  }
}

test "a counter goes round through 0 with no erase" {
  layout = DurableLayout.counter(bits: 32, writes: 1000)
  var blocks = erased_blocks(layout)
  values = counting(0, 999).map(rise => fitted(32, 4_294_967_000 + rise))
  expect erases_in(write_each(layout, edit blocks, values)) == 0
  expect value_in(layout, blocks) == 703
}

test "counting down erases at about every other write, and counting up doesn't" {
  layout = DurableLayout.counter(bits: 32, writes: 1000)
  var down = erased_blocks(layout), up = erased_blocks(layout)
  expect erases_in(write_each(layout, edit down, counting(1, 1000).reversed())) == 498
  expect erases_in(write_each(layout, edit up, counting(1, 1000))) == 0
}

test "if two blocks have the same generation, the first has the value" {
  layout = DurableLayout.register(bits: 16, writes: 10)
  var one = erased_blocks(layout), another = erased_blocks(layout)
  _ = finish(layout, edit one, :write(100))
  _ = finish(layout, edit another, :write(200))
  expect layout.read(one[0], another[0]) == 100 and layout.read(another[0], one[0]) == 200
}

test "the first block's size is checked, then the second's, and then the value" {
  layout = DurableLayout.register(bits: 8, writes: 10)
  expected = layout.block_bytes()
  right = layout.erased()
  short = List.filled(expected - 1, u8(0))
  long = List.filled(expected + 1, u8(0))
  expect layout.update(short, long, 256) fails WrongSize { expected, given: expected - 1 }
  expect layout.update(right, long, 256) fails WrongSize { expected, given: expected + 1 }
  expect layout.update(right, right, 256) fails TooLarge { value: 256, largest: 255 }
  expect layout.read(short, long) fails WrongSize { expected, given: expected - 1 }
  expect layout.read(right, long) fails WrongSize { expected, given: expected + 1 }
  expect layout.writes_left(short, long) fails WrongSize { expected, given: expected - 1 }
  expect layout.writes_left(right, long) fails WrongSize { expected, given: expected + 1 }
}

test "blocks with every bit set take any other value, with one erase" {
  layout = DurableLayout.register(bits: 8, writes: 10)
  full: Blocks = List.filled(2, List.filled(layout.block_bytes(), u8(0xff)))
  held = value_in(layout, full)
  expect held < 256
  for value in 0..256 {
    var blocks = copy full
    expect erases_in(finish(layout, edit blocks, :write(u64(value)))) == Int(u64(value) != held)
  }
}

test "blocks that hold anything can be updated, and are erased in turn" (
  bits: Width,
  writes: FewWrites,
  is_dirty: [Bool; 2],
  seed: u64,
) {
  layout = durable_of(each(Kind.all), bits, writes)
  var rng = random.new(seed), blocks = erased_blocks(layout)
  for at in 0..2 {
    if is_dirty[at] { blocks[at] = rng.bytes(layout.block_bytes()) }
  }

  expect value_in(layout, blocks) <= largest_value(bits)
  values = List.filled_by(3 * writes, _ => fitted(bits, rng.next()))
  expect erases_take_turns(write_each(layout, edit blocks, values))
}

test "a value survives one cut after another" (bits: Width, writes: FewWrites, seed: u64) {
  layout = durable_of(each(Kind.all), bits, writes)
  var rng = random.new(seed), blocks = erased_blocks(layout)
  for _ in 0..8 * writes {
    held = value_in(layout, blocks)
    number = match rng.below(8) {
      0 => rng.next()
      1..=4 => held +% u64(rng.below(3))
      else => held ^ (u64(1) << rng.below(bits))
    }

    value = fitted(bits, number)
    if rng.below(3) == 0 {
      _ = finish(layout, edit blocks, :write(value))
    } else {
      _ = cut_at_random(layout, edit blocks, :write(value), edit rng)
    }
  }
}

test "spare bits are ignored, and never set" (bits: Width, writes: FewWrites, numbers: List<u64>) {
  layout = durable_of(each(Kind.all), bits, writes)
  spare = spare_bits(layout)
  var blocks = erased_blocks(layout)
  for number in numbers {
    value = fitted(bits, number)
    var dirty = copy blocks
    for edit cells in dirty { set_bits(edit cells, spare) }

    expect value_in(layout, dirty) == value_in(layout, blocks)
    expect left_in(layout, dirty) == left_in(layout, blocks)
    expect layout.update(dirty[0], dirty[1], value) == finish(layout, edit blocks, :write(value))
    for at, mask in spare { expect (blocks[0][at] | blocks[1][at]) & mask == 0 }
  }
}

test "without cuts, each block takes all of the writes, and counts them down" (
  bits: Width,
  writes: FewWrites,
  seed: u64,
) {
  layout = durable_of(each(Kind.all), bits, writes)
  var rng = random.new(seed), blocks = erased_blocks(layout)
  for made in 0..4 * writes {
    held = value_in(layout, blocks)
    value = if layout.kind() == :register or made % writes == 0 {
      held ^ (1 + rng.next() % largest_value(bits))
    } else if layout.kind() == :counter {
      fitted(bits, held +% 1)
    } else {
      held ^ (u64(1) << rng.below(bits))
    }

    erases = erases_in(finish(layout, edit blocks, :write(value)))
    expect erases == Int(made >= 2 * writes and made % writes == 0)
    expect left_in(layout, blocks) == writes - 1 - made % writes
  }
}

test "after a change of two flags, the next write can leave as many writes as before" {
  layout = DurableLayout.flag_set(flags: 2, writes: 10)
  var blocks = erased_blocks(layout)
  for (value, left) in [(u64(1), 9), (2, 7), (3, 7)] {
    _ = finish(layout, edit blocks, :write(value))
    expect left_in(layout, blocks) == left
  }
}

test "a counter promises nothing while a cut has left its idle slot ahead" {
  layout = DurableLayout.counter(bits: 32, writes: 1000)
  var blocks = erased_blocks(layout)
  _ = write_each(layout, edit blocks, [4, 5])

  // Every bit of the rise to 6 was set, but not the cell that commits it.
  cuts = every_cut(layout, blocks, :write(6))
  blocks = copy cuts[cuts.size - 2]
  expect value_in(layout, blocks) == 5 and left_in(layout, blocks) == 0
  expect finish(layout, edit blocks, :write(6)).size == 1
  expect left_in(layout, blocks) == 997
}

// From erased blocks, this follows every update and reset, and every cut of them, until it finds no
// new state. The device's functions check the rules in each.
test "the rules hold in every state that a small layout can reach" {
  set_time_limit(120s)
  (bits, writes) = each((1, 1), (1, 3), (2, 1), (2, 2))
  layout = durable_of(each(Kind.all), bits, writes)
  changes = List.filled_by(1 << bits, value => Change.write(u64(value))) + [Change.reset]
  var waiting: List<Blocks> = [erased_blocks(layout)], seen = Set.of(waiting)
  while waiting.pop() is some(blocks) {
    for change in changes {
      var next = copy blocks
      _ = finish(layout, edit next, change)
      for cut in every_cut(layout, blocks, change) {
        if not seen.has(cut) {
          seen.add(cut)
          waiting.push(cut)
        }
      }
    }
  }
}
