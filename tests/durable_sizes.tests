import writeonce { DurableLayout, Kind, TooSmall, Width, Writes }
import ./device { durable_of }
import ./rules { layout_of }

fn bytes_per_block(writes: Writes) -> List<Int> {
  [
    DurableLayout.register(32, writes).block_bytes(),
    DurableLayout.counter(32, writes).block_bytes(),
    DurableLayout.flag_set(16, writes).block_bytes(),
  ]
}

// README.md has these in a table.
test bytes_per_block {
  10   => [32, 14, 18]
  100  => [267, 47, 89]
  1000 => [1662, 384, 514]
}

test "a 32-bit register beats plain copies" {
  expect DurableLayout.register(32, 100).block_bytes() <= 300
  layout = DurableLayout.fitting(:register, bits: 32, block_bytes: 4096)
  expect layout.block_bytes() <= 4096 and layout.writes() > 1024
  expect DurableLayout.register(32, layout.writes() + 1).block_bytes() > 4096
}

test "a block that's too small for one write is refused, with the bytes that it needs" {
  needed = DurableLayout.register(32, 1).block_bytes()
  given = each(0, 3, needed - 1)
  expect DurableLayout.fitting(:register, 32, given) fails TooSmall { needed, given }
  expect DurableLayout.fitting(:register, 32, needed).block_bytes() == needed
  expect "{TooSmall { needed, given: 3 }}" == "one write needs 9 bytes in each block, not 3"
}

test "a block takes at most three times an ordinary layout's bytes, plus two" {
  (kind, writes) = (each(Kind.all), each(1, 2, 3, 7, 8, 9, 100, 1000, 1 << 20))
  for bits in 1..=64 {
    layout = durable_of(kind, bits, writes)
    expect layout.kind() == kind and layout.bits() == bits and layout.writes() == writes
    expect layout.block_bytes() <= 3 * layout_of(kind, bits, writes).bytes() + 2
  }
}

test "sizing by bytes gives the layout for the most writes that fit" (bits: Width, extra: u16) {
  kind = each(Kind.all)
  bytes = durable_of(kind, bits, 1).block_bytes() + extra
  layout = DurableLayout.fitting(kind, bits, bytes)
  expect layout == durable_of(kind, bits, layout.writes())
  expect layout.block_bytes() <= bytes < durable_of(kind, bits, layout.writes() + 1).block_bytes()
}

test "the largest blocks get the most writes that can be asked for" {
  expect DurableLayout.fitting(each(Kind.all), 64, Size.largest()).writes() == 1 << 44
}
