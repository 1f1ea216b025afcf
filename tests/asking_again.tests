// A caller may stop between two steps, and ask for the same update or reset again.

import random
import writeonce { DurableLayout, Kind, Step }
import ./device { Blocks, carry_out, cells_set, counting, durable_of, erased_blocks, erases_in }
import ./device { erases_take_turns, every_cut, finish, left_in, value_in, write_each }

const register = DurableLayout.register(bits: 16, writes: 10)

// Makes only the first step of a write.
fn begin(layout: DurableLayout, edit blocks: Blocks, value: u64) {
  carry_out(edit blocks, layout.update(blocks[0], blocks[1], value)[0])
}

// Makes only the first step that it's given, and asks again until there's none. It returns the
// steps that it made.
fn step_by_step<E>(edit blocks: Blocks, ask: fn([u8], [u8]) -> List<Step> fails E) -> List<Step> {
  var made = List<Step>()
  while ask(blocks[0], blocks[1]) is [step, ..] {
    expect made.size < 4
    carry_out(edit blocks, step)
    made.push(step)
  }

  made
}

test "a reset that's stopped after each try's first erase is finished by the second try" {
  var blocks = erased_blocks(register), erases = 0
  _ = finish(register, edit blocks, :write(4821))
  for _ in 0..2 {
    for step in register.reset(blocks[0], blocks[1]) {
      carry_out(edit blocks, step)
      if step is :erase(_) {
        erases += 1
        break
      }
    }
  }

  expect erases == 2 and blocks == erased_blocks(register)
  expect register.reset(blocks[0], blocks[1]).is_empty()
}

test "a reset of one used block takes three steps, one at a time" {
  var blocks = erased_blocks(register)
  _ = finish(register, edit blocks, :write(4821))
  steps = step_by_step(edit blocks, (first, second) => register.reset(first, second))
  expect steps.size == 3 and blocks == erased_blocks(register)
}

test "a reset of two used blocks takes four steps, one at a time" {
  var blocks = erased_blocks(register)
  _ = write_each(register, edit blocks, counting(1, 20))
  steps = step_by_step(edit blocks, (first, second) => {
    expect register.read(first, second) is 20 | 0
    register.reset(first, second)
  })

  expect steps.size == 4 and erases_in(steps) == 3 and blocks == erased_blocks(register)
}

test "a first write needs no erase, one step at a time" {
  var blocks = erased_blocks(register)
  steps = step_by_step(edit blocks, (first, second) => register.update(first, second, 4821))
  expect steps.size == 2 and erases_in(steps) == 0 and blocks[1] == register.erased()
  expect value_in(register, blocks) == 4821 and left_in(register, blocks) == 9
}

test "a value moves to the other block and back, one step at a time" {
  layout = durable_of(each(Kind.register, Kind.counter), each(16, 32), 10)
  var blocks = erased_blocks(layout)
  _ = write_each(layout, edit blocks, counting(1, 10))
  there = step_by_step(edit blocks, (first, second) => layout.update(first, second, 11))
  expect there.size == 2 and erases_in(there) == 0

  _ = write_each(layout, edit blocks, counting(12, 20))
  back = step_by_step(edit blocks, (first, second) => layout.update(first, second, 21))
  expect back.size == 3 and back[0] is :erase(_) and erases_in(back) == 1
  expect value_in(layout, blocks) == 21 and left_in(layout, blocks) == 9
}

test "a value whose move was given up doesn't come back" {
  var blocks = erased_blocks(register)
  _ = write_each(register, edit blocks, counting(1, 10))
  begin(register, edit blocks, 11)
  expect value_in(register, blocks) == 10 and finish(register, edit blocks, :write(10)).is_empty()
  expect every_cut(register, blocks, :write(12)).all(cut => value_in(register, cut) is 10 | 12)

  _ = finish(register, edit blocks, :write(12))
  expect value_in(register, blocks) == 12 and left_in(register, blocks) == 9
}

test "blocks with every bit set take the same steps one at a time as all at once" {
  full: Blocks = List.filled(2, List.filled(register.block_bytes(), u8(0xff)))
  var cleared = copy full, written = copy full
  reset = step_by_step(edit cleared, (first, second) => register.reset(first, second))
  expect reset == register.reset(full[0], full[1]) and cleared == erased_blocks(register)

  update = step_by_step(edit written, (first, second) => register.update(first, second, 4821))
  expect update == register.update(full[0], full[1], 4821) and value_in(register, written) == 4821
}

test "an unfinished first write is erased by a reset, and passed over by another write" {
  var blocks = erased_blocks(register)
  begin(register, edit blocks, 4821)
  expect value_in(register, blocks) == 0 and left_in(register, blocks) == 10
  expect register.reset(blocks[0], blocks[1]) == [:erase(:first)]

  steps = finish(register, edit blocks, :write(7))
  expect steps.size == 2 and steps.all(step => step is :set(:second, _))
  expect value_in(register, blocks) == 7 and left_in(register, blocks) == 9
}

test "after two unfinished writes, a third cancels one and erases the other" {
  var blocks = erased_blocks(register)
  for value in [u64(1), 2] { begin(register, edit blocks, value) }
  expect left_in(register, blocks) == 0

  steps = register.update(blocks[0], blocks[1], 3)
  expect steps is [_, :erase(:second), :set(:second, _), :set(:second, _)]
  expect cells_set(steps[0], :first) == 1
  for step in steps {
    expect value_in(register, blocks) == 0
    carry_out(edit blocks, step)
  }

  expect value_in(register, blocks) == 3 and left_in(register, blocks) == 9
}

test "a write that was left unfinished doesn't make the other block take two erases in a row" {
  layout = durable_of(each(Kind.all), 8, 1)
  var blocks = erased_blocks(layout)
  for value in [u64(1), 2] { begin(layout, edit blocks, value) }

  // The first block still holds all of a write of 1 but its mark.
  erases = write_each(layout, edit blocks, [3, 1, 2]).filter(step => step is :erase(_))
  expect erases == [:erase(:second), :erase(:first), :erase(:second)]
}

test "leftovers that read as the value, but have no room, aren't taken for an unfinished write" {
  layout = DurableLayout.counter(bits: 8, writes: 9)

  // Each block's first slot holds 1, and a full tally of 8.
  var blocks: Blocks = List.filled(2, [0, 0, 1, 0xff, 0, 0])
  expect erases_in(finish(layout, edit blocks, :write(9))) == 1 and left_in(layout, blocks) == 8
}

// Noise all over a block hardly ever looks like an unfinished step, so each part has its own.
type Part = clear | one_cell | noise

test "asking again gives the steps that were left, whatever each part of the blocks holds" (
  parts: [[Part; 3]; 2],
  seed: u64,
) {
  // A block is a byte for the header, and one for each slot.
  layout = durable_of(each(Kind.all), 2, each(1..=3))
  var rng = random.new(seed), blocks = erased_blocks(layout), made = List<Step>()
  for block, kinds in parts {
    for at, part in kinds {
      blocks[block][at] = match part {
        :clear => 0
        :one_cell => u8(1) << rng.below(4)
        :noise => u8.wrap(rng.next())
      }
    }
  }

  // The device's functions ask again after each step.
  for _ in 0..12 {
    var cleared = copy blocks
    _ = finish(layout, edit cleared, :reset)
    made.append(finish(layout, edit blocks, :write(u64(rng.below(4)))))
  }

  expect erases_take_turns(made)
}
