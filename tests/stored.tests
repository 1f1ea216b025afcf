// Stored cells outlive a version of the package, so every answer here is the one that the first
// version gave. If one of these tests fails, mend the code: people's devices hold such cells.

import codec
import crc
import random
import writeonce { Kind, Layout, Writes }
import ./rules { fitted, layout_of, write }

const stored_file: [u8] = embed "stored.txt"

type Stored { layout: Layout, value: u64, writes_left: Int, cells: List<u8> }

fn parse_stored(line: Str) -> Stored? {
  [kind, bits, writes, value, left, hex] = line.words().list() else return none
  Stored {
    layout: layout_of(try Kind.from_name(kind), try bits.to_int(), try writes.to_int()),
    value: try value.to_u64(),
    writes_left: try left.to_int(),
    cells: try codec.from_hex(hex),
  }
}

fn stored_examples() -> List<Stored> {
  text = stored_file.utf8_lossy()
  text.lines()
    .filter(line => not line.starts_with("#"))
    .map(line => { parse_stored(line) else panic("stored.txt has a bad line") })
}

test "stored cells still read as their values, and take the writes that they had left" {
  examples = stored_examples()
  expect examples.size == 28
  for stored in examples {
    layout = stored.layout
    expect layout.read(stored.cells) == stored.value
    expect layout.writes_left(stored.cells) == stored.writes_left

    var cells = copy stored.cells
    for _ in 0..stored.writes_left {
      value = layout.read(cells)
      next = if layout.kind() == :flag_set { value ^ 1 } else { value +% 1 }
      expect write(layout, edit cells, fitted(layout.bits(), next))
    }
  }
}

// A checksum, over all 64 widths, of each layout's size, its guarantee and what it reads from
// random cells. Almost any other arrangement would read something else from them.
fn fingerprint(kind: Kind, writes: Writes) -> u32 {
  var answers = List<u8>(), rng = random.new(writes)
  for bits in 1..=64 {
    layout = layout_of(kind, bits, writes)
    answers.put_le64(u64(layout.cells()))
    answers.put_le64(u64(layout.writes()))
    for _ in 0..4 { answers.put_le64(layout.read(rng.bytes(layout.bytes()))) }
  }

  crc.crc32(0, answers)
}

test fingerprint {
  :register, 1    => 0x0a0fb977
  :register, 2    => 0x98f2dfac
  :register, 3    => 0x65edc10c
  :register, 5    => 0x2d7610c5
  :register, 10   => 0x8d996c66
  :register, 16   => 0xa45f6ea3
  :register, 50   => 0xcd4c67cf
  :register, 100  => 0x945d38ef
  :register, 256  => 0xbfda9e44
  :register, 1000 => 0xef5a3774
  :counter, 1     => 0x0a0fb977
  :counter, 2     => 0xeed65f1e
  :counter, 3     => 0xa7162c11
  :counter, 5     => 0x878a5c73
  :counter, 10    => 0x59dd4eaf
  :counter, 16    => 0x63c43a63
  :counter, 50    => 0xf87efb0b
  :counter, 100   => 0xa287deb2
  :counter, 256   => 0x5807a8f8
  :counter, 1000  => 0x168d8c0f
  :flag_set, 1    => 0x0a0fb977
  :flag_set, 2    => 0xef6f5779
  :flag_set, 3    => 0x6f5f348f
  :flag_set, 5    => 0x4eeaaf22
  :flag_set, 10   => 0x0c9cc5b5
  :flag_set, 16   => 0xc6f97caa
  :flag_set, 50   => 0x5f7572ef
  :flag_set, 100  => 0xacc2b5de
  :flag_set, 256  => 0xacb2305c
  :flag_set, 1000 => 0xe0a452a9
}
