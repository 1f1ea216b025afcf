// Follows README.md's advice for a device with a cell that won't set or won't erase.

import writeonce { DurableLayout }
import ./device { carry_out, counting, erased_blocks, finish, value_in, write_each }

test "if a reset's cell won't set, its erases still leave every byte zero" {
  layout = DurableLayout.register(bits: 16, writes: 10)
  var blocks = erased_blocks(layout)
  (from, to) = each((4821, 4821), (1, 20))
  _ = write_each(layout, edit blocks, counting(from, to))

  for step in layout.reset(blocks[0], blocks[1]) {
    if step is :erase(_) { carry_out(edit blocks, step) }
  }

  expect blocks == erased_blocks(layout)
}

test "if an erase doesn't take, dropping the other steps keeps the old value, until one does" {
  layout = DurableLayout.register(bits: 16, writes: 10)
  var blocks = erased_blocks(layout)
  _ = write_each(layout, edit blocks, counting(1, 20))

  for value in 21..=24 {
    step = layout.update(blocks[0], blocks[1], u64(value))[0]
    expect step == :erase(:first)
    carry_out(edit blocks, step)
    blocks[0][0] = 1  // Cell 0 stays set.
    expect value_in(layout, blocks) == 20
  }

  _ = finish(layout, edit blocks, :write(25))
}

test "if a reset's erase doesn't take, its other erases remove the value, but don't finish it" {
  layout = DurableLayout.register(bits: 16, writes: 10)
  var blocks = erased_blocks(layout)
  _ = write_each(layout, edit blocks, counting(1, 20))

  steps = layout.reset(blocks[0], blocks[1])
  expect steps is [:erase(_), :set(_, _), :erase(_), :erase(_)]
  for at, step in steps {
    if step is :erase(_) { carry_out(edit blocks, step) }
    blocks[0][0] |= 1  // Cell 0 stays set.
    if at == 0 { expect value_in(layout, blocks) == 20 }
  }

  var stuck = erased_blocks(layout)
  stuck[0][0] = 1
  expect blocks == stuck and value_in(layout, blocks) == 0
  expect layout.reset(blocks[0], blocks[1]) == [:erase(:first)]
}
