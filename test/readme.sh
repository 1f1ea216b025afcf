#!/bin/sh
# Runs each of README.md's examples as it's written, in a new project that adds this package, and
# compares what it prints with the output that's shown.
set -eu

package=$(pwd)
project=$(mktemp -d)
trap 'rm -rf "$project"' EXIT
cd "$project"
cp "$package/package.stet" .
stet add "$package" local/writeonce

# Prints README.md's nth fenced block of a language.
fenced() {
  awk -v fence='```'"$1" -v wanted="$2" '
    /^```/ { inside = $0 == fence && ++count == wanted; next }
    inside' "$package/README.md"
}

for example in 1 2; do
  fenced stet "$example" >main.stet
  stet run main.stet >printed
  fenced text "$example" | diff - printed
done
