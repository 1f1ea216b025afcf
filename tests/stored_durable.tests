// Every answer here is the one that the first version with durable layouts gave. If one of these
// tests fails, mend the code: people's devices hold such blocks.

import codec
import crc
import random
import writeonce { DurableLayout, Kind, Writes }
import ./device { Blocks, durable_of, erases_in, finish, value_in }
import ./rules { fitted }

const stored_file: [u8] = embed "stored_durable.txt"

type Stored { layout: DurableLayout, value: u64, writes_left: Int, blocks: Blocks }

fn parse_stored(line: Str) -> Stored? {
  [kind, bits, writes, value, left, first, second] = line.words().list() else return none
  Stored {
    layout: durable_of(try Kind.from_name(kind), try bits.to_int(), try writes.to_int()),
    value: try value.to_u64(),
    writes_left: try left.to_int(),
    blocks: [try codec.from_hex(first), try codec.from_hex(second)],
  }
}

test "stored blocks still read as their values, and take the writes that they had left" {
  text = stored_file.utf8_lossy()
  lines = text.lines().filter(line => not line.starts_with("#"))
  expect lines.size == 18
  for line in lines {
    stored = parse_stored(line) else panic("stored_durable.txt has a bad line")
    layout = stored.layout
    expect value_in(layout, stored.blocks) == stored.value

    var blocks = copy stored.blocks
    for _ in 0..stored.writes_left {
      value = value_in(layout, blocks)
      next = if layout.kind() == :flag_set { value ^ 1 } else { value +% 1 }
      steps = finish(layout, edit blocks, :write(fitted(layout.bits(), next)))
      expect erases_in(steps) == 0
    }
  }
}

// A checksum, over all 64 widths, of each layout's size and what it reads from random blocks.
fn fingerprint(kind: Kind, writes: Writes) -> u32 {
  var answers = List<u8>(), rng = random.new(writes)
  for bits in 1..=64 {
    layout = durable_of(kind, bits, writes)
    size = layout.block_bytes()
    answers.put_le64(u64(size))
    for _ in 0..8 {
      answers.put_le64(layout.read(rng.bytes(size), rng.bytes(size)))
    }
  }

  crc.crc32(0, answers)
}

test fingerprint {
  :register, 1    => 0x79f80d03
  :register, 2    => 0x07d55bcb
  :register, 7    => 0x02d3f2ce
  :register, 10   => 0xba3b5eae
  :register, 101  => 0xdcf6a0f2
  :register, 1000 => 0x0631fe26
  :counter, 1     => 0x79f80d03
  :counter, 2     => 0xb7edc237
  :counter, 7     => 0xa3343bcc
  :counter, 10    => 0xc5b94e2f
  :counter, 101   => 0x73d75813
  :counter, 1000  => 0x8feb1207
  :flag_set, 1    => 0x79f80d03
  :flag_set, 2    => 0x159ce854
  :flag_set, 7    => 0x583b5e09
  :flag_set, 10   => 0x4586b530
  :flag_set, 101  => 0x4a2b27fa
  :flag_set, 1000 => 0x8fcefd61
}
