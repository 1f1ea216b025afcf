import random
import writeonce { DurableLayout, Kind, Step, Width, WrongSize }
import ./device { Blocks, cells_set, counting, cut_at_random, durable_of, erased_blocks, erases_in }
import ./device { every_cut, finish, left_in, spare_bits, value_in, write_each }
import ./rules { FewWrites, fitted }

test "a reset leaves a register as new, and new blocks need none" {
  layout = DurableLayout.register(bits: 8, writes: 10)
  var blocks = erased_blocks(layout)
  expect finish(layout, edit blocks, :reset).is_empty()
  _ = write_each(layout, edit blocks, [200, 17, 255])

  _ = finish(layout, edit blocks, :reset)
  expect blocks == List.filled(2, List.filled(10, u8(0)))
  expect value_in(layout, blocks) == 0 and left_in(layout, blocks) == 10
  expect finish(layout, edit blocks, :reset).is_empty()
}

test "after a reset, updates take the same steps as on a new device" {
  layout = DurableLayout.register(bits: 32, writes: 100)
  var blocks = erased_blocks(layout), first_time = List<List<Step>>()
  for value in 1..=250 {
    first_time.push(finish(layout, edit blocks, :write(u64(value))))
  }

  _ = finish(layout, edit blocks, :reset)
  expect blocks == erased_blocks(layout)
  for value in 1..=200 {
    steps = finish(layout, edit blocks, :write(u64(value)))
    expect steps == first_time[value - 1] and erases_in(steps) == 0
  }

  expect finish(layout, edit blocks, :write(201)).has(:erase(:first))
}

test "flags that read 0 still need a reset" {
  layout = DurableLayout.flag_set(flags: 16, writes: 100)
  var blocks = erased_blocks(layout)
  _ = write_each(layout, edit blocks, [260, 0])

  expect value_in(layout, blocks) == 0 and finish(layout, edit blocks, :write(0)).is_empty()
  expect not finish(layout, edit blocks, :reset).is_empty()
  expect blocks == erased_blocks(layout)
}

test "a write of 0 moves with just a mark, which leaves a reset nothing to hand over" {
  layout = DurableLayout.register(bits: 16, writes: 10)
  var blocks = erased_blocks(layout)
  _ = write_each(layout, edit blocks, counting(1, 10))

  steps = finish(layout, edit blocks, :write(0))
  expect steps.size == 1 and cells_set(steps[0], :second) == 1
  expect value_in(layout, blocks) == 0 and left_in(layout, blocks) == 9
  expect finish(layout, edit blocks, :reset) == [:erase(:first), :erase(:second)]
}

test "a counter's guarantee starts afresh after a reset" {
  layout = DurableLayout.counter(bits: 32, writes: 1000)
  var blocks = erased_blocks(layout)
  _ = write_each(layout, edit blocks, counting(1, 1500))

  _ = finish(layout, edit blocks, :reset)
  expect value_in(layout, blocks) == 0 and left_in(layout, blocks) == 1000
  expect erases_in(finish(layout, edit blocks, :write(7))) == 0
  expect value_in(layout, blocks) == 7 and left_in(layout, blocks) == 999
}

test "a reset clears blocks with every bit set" {
  layout = DurableLayout.register(bits: 8, writes: 10)
  var blocks: Blocks = List.filled(2, List.filled(10, u8(0xff)))
  _ = finish(layout, edit blocks, :reset)
  expect blocks == erased_blocks(layout)
}

test "blocks with only spare bits set need no reset" {
  cells: List<u8> = [0, 240, 0, 0, 0, 0, 0, 0, 0, 0]
  expect DurableLayout.register(bits: 8, writes: 10).reset(cells, cells).is_empty()
}

test "a reset checks the first block's size, and then the second's" {
  layout = DurableLayout.register(bits: 8, writes: 10)
  expect layout.reset([u8(0); 9], [u8(0); 11]) fails WrongSize { expected: 10, given: 9 }
  expect layout.reset([u8(0); 10], [u8(0); 11]) fails WrongSize { expected: 10, given: 11 }
}

type Leftovers = nothing | only_spare_bits | one_bit | noise

test "a reset clears blocks that hold anything" (
  bits: Width,
  writes: FewWrites,
  leftovers: [Leftovers; 2],
  seed: u64,
) {
  layout = durable_of(each(Kind.all), bits, writes)
  var rng = random.new(seed), blocks = erased_blocks(layout)
  for at in 0..2 {
    match leftovers[at] {
      :nothing => {}
      :only_spare_bits => blocks[at] = spare_bits(layout)
      :one_bit => blocks[at][rng.below(layout.block_bytes())] = u8(1) << rng.below(8)
      :noise => blocks[at] = rng.bytes(layout.block_bytes())
    }
  }

  _ = finish(layout, edit blocks, :reset)
  expect finish(layout, edit blocks, :reset).is_empty()
}

test "a cut reset never brings back an earlier door code, and the next one finishes the job" {
  layout = DurableLayout.register(bits: 16, writes: 2)
  var blocks = erased_blocks(layout)

  // These take the value through each slot, each block and each generation.
  for code in [u64(4821), 1030, 9, 2080, 513, 4100, 66, 8200] {
    _ = finish(layout, edit blocks, :write(code))
    cuts = every_cut(layout, blocks, :reset)
    expect Set.of(cuts.map(cut => value_in(layout, cut))) == Set.of([code, 0])
    for cut in cuts {
      var next = copy cut
      _ = finish(layout, edit next, :reset)
      expect next == erased_blocks(layout)
    }
  }
}

test "a cut during a reset's step never adds to the steps that were unfinished" (
  bits: Width,
  writes: FewWrites,
  numbers: List<u64>,
  seed: u64,
) {
  layout = durable_of(each(Kind.all), bits, writes)
  var rng = random.new(seed), blocks = erased_blocks(layout)
  for number in numbers {
    _ = cut_at_random(layout, edit blocks, :write(fitted(bits, number)), edit rng)
  }

  _ = finish(layout, edit blocks, :write(fitted(bits, rng.next())))
  for _ in 0..8 {
    unfinished = cut_at_random(layout, edit blocks, :reset, edit rng)
    expect layout.reset(blocks[0], blocks[1]).size <= unfinished
  }
}

test "a value survives any mix of cut updates and cut resets" (
  bits: Width,
  writes: FewWrites,
  seed: u64,
) {
  layout = durable_of(each(Kind.all), bits, writes)
  var rng = random.new(seed), blocks = erased_blocks(layout)
  for _ in 0..100 {
    number = if rng.below(2) == 0 { rng.next() } else { value_in(layout, blocks) +% 1 }
    value = fitted(bits, number)
    match rng.below(16) {
      0 => _ = finish(layout, edit blocks, :reset)
      1..=4 => _ = cut_at_random(layout, edit blocks, :reset, edit rng)
      5..=8 => _ = cut_at_random(layout, edit blocks, :write(value), edit rng)
      else => _ = finish(layout, edit blocks, :write(value))
    }
  }
}
