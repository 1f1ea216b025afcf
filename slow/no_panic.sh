#!/bin/sh
# Releases programs that add this package, and say that they must not panic. Run it from the top of
# the package.
set -eu

package=$(pwd)
project=$(mktemp -d)
trap 'rm -rf "$project"' EXIT
cd "$project"
cp "$package/package.stet" .
stet add "$package" local/writeonce

cat >main.stet <<'END'
must not panic

import local/writeonce { DurableLayout, Layout }

fn main() -> u8 {
  ordinary = Layout.register(bits: 8, writes: 10)
  _ = ordinary.update(ordinary.erased(), 200) catch _ { return 1 }

  durable = DurableLayout.register(bits: 8, writes: 10)
  _ = durable.update(durable.erased(), durable.erased(), 200) catch _ { return 1 }
  0
}
END
stet release main.stet

# This one makes every call, with a layout, cells and a value that could be anything.
cat >main.stet <<'END'
must not panic

import local/writeonce { DurableLayout, Layout, Width, Writes, set_bits }

fn use_ordinary(layout: Layout, take cells: List<u8>, value: u64) {
  if layout.update(cells, value) is :set(mask) { set_bits(edit cells, mask) }
  Console.print("{layout.read(cells)} {layout.writes_left(cells)} {layout.erased().size}")
  Console.print("{layout.kind()} {layout.bits()} {layout.writes()}")
  Console.print("{layout.cells()} {layout.bytes()}")
}

fn use_durable(layout: DurableLayout, first: [u8], second: [u8], value: u64) {
  Console.print("{layout.update(first, second, value).size} {layout.reset(first, second).size}")
  Console.print("{layout.read(first, second)} {layout.writes_left(first, second)}")
  Console.print("{layout.kind()} {layout.bits()} {layout.writes()}")
  Console.print("{layout.block_bytes()} {layout.erased().size}")
}

fn main() {
  [first, second, ..] = Env.args() else return
  bits = Width.of(Random.below(100)) else return
  writes = Writes.of(Random.below(1 << 50)) else return
  value = first.bytes.le64(0) else return

  use_ordinary(Layout.register(bits, writes), first.bytes, value)
  use_ordinary(Layout.counter(bits, writes), first.bytes, value)
  use_ordinary(Layout.flag_set(bits, writes), first.bytes, value)
  for layout in [
    DurableLayout.register(bits, writes),
    DurableLayout.counter(bits, writes),
    DurableLayout.flag_set(bits, writes),
  ] {
    fitted = DurableLayout.fitting(layout.kind(), bits, first.size)
    use_durable(layout, first.bytes, second.bytes, value)
    use_durable(fitted, first.bytes, second.bytes, value)
  }
}
END
stet release main.stet
