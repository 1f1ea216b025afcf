#!/bin/sh
# Runs each of README.md's examples as it's written, in a new project that adds this package.
set -eu

package=$(pwd)
project=$(mktemp -d)
trap 'rm -rf "$project"' EXIT
cd "$project"
cp "$package/package.stet" .
stet add "$package" local/writeonce

run_example() {
  awk -v wanted="$1" '/^```/ { fences++; next } fences == 2 * wanted - 1' "$package/README.md" >main.stet
  stet run main.stet >printed
}

run_example 1
diff - printed <<END
200, with 9 writes left
17, with 8 writes left
17, with 8 writes left
255, with 7 writes left
0, with 6 writes left
END

run_example 2
diff - printed <<END
boot 1, with 999 writes left
boot 2, with 998 writes left
boot 3, with 997 writes left
END

run_example 3
diff - printed <<END
erased after writing 0: false
erased after a reset: true
END
