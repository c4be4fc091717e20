#!/bin/sh
# Adds the package to a new project, and uses it from there. Code in this folder counts as part of
# the package, so the compiler lets it do things that a real user can't.
set -eu

package=$PWD
project=$(mktemp -d)
trap 'rm -rf "$project"' EXIT
cd "$project"
stet new . tool empty
stet add "$package" acme/versions

# Runs the program that's on standard input, and compares what it prints with the arguments.
expect_lines() {
  cat > src/main.stet
  stet run src/main.stet > printed
  printf '%s\n' "$@" | diff - printed
}

# A handle can be compared, and used as a key, even once its slot has been reused.
expect_lines 'true false 2' <<'STET'
import acme/versions { Store }

fn main() {
  var store = Store<Int>.new([0])
  base = store.original()
  stale = store.set(base, 0, 1)
  store.release(stale)
  fresh = store.set(base, 0, 1)
  Console.print("{base == store.original()} {stale == fresh} {Set.of([stale, fresh, fresh]).size}")
}
STET

# Users copy the examples, so each has to work from outside. This prints one of README's.
readme_example() {
  awk -v wanted="$1" '/^```/ { fences++; next } fences == 2 * wanted - 1' "$package/README.md"
}

readme_example 1 | expect_lines '0 10 20' '3: 10 -> 20' '7: 0 -> 1' false
readme_example 2 | expect_lines Ann
readme_example 3 | expect_lines '1: 2.5'
readme_example 4 | expect_lines 'the version belongs to another store'

for program in "$package"/demo/main.stet "$package"/bench/main.stet "$package"/bench/*/main.stet; do
  sed 's|^import versions|import acme/versions|' "$program" > src/main.stet
  stet check src/main.stet
done
