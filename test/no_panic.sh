#!/bin/sh
# Releases a program that adds this package, and says that it must not panic.
set -eu

package=$(pwd)
project=$(mktemp -d)
trap 'rm -rf "$project"' EXIT
cd "$project"
cp "$package/package.stet" .
stet add "$package" local/writeonce

cat >main.stet <<'END'
must not panic

import local/writeonce { DurableLayout, Layout }

fn main() -> u8 {
  ordinary = Layout.register(bits: 8, writes: 10)
  _ = ordinary.update(ordinary.erased(), 200) catch _ { return 1 }

  durable = DurableLayout.register(bits: 8, writes: 10)
  _ = durable.update(durable.erased(), durable.erased(), 200) catch _ { return 1 }
  0
}
END
stet release main.stet
