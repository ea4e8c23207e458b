#!/bin/sh
# Adds the package to a new program, as a user would. Its guards are proved again there, without
# the files in proofs/, and that can fail even though `stet prove` passes here.
set -eu

package=$PWD
scratch=$(mktemp -d)
trap 'rm -rf "$scratch"' EXIT

cd "$scratch"
stet new shop tool empty
cd shop
stet add "$package" local/variety

cat > src/main.stet <<'END'
import local/variety { Item, Pool, Visit }
import random

fn main() {
  pool = Pool.new([Item { quality: 1.0, features: [1.0] }])
  var rng = random.new(1)
  Console.print("{pool.draw(edit rng, size: 1)} {pool.draw_with([0.9, 0.9])} {pool.chances()}")
  visit = Visit.new(pool, seen: [0], recent: 1)
  Console.print("{visit.draw(edit rng)} {visit.draw_with([])} {visit.chances()}")
  _ = visit.swap(edit rng, [0], 0) catch reason { Console.print("{reason}") }
}
END
stet prove
test "$(stet run)" = "[0] [] [0.5]
[] [] [0]
nothing can take the dismissed item's place"
