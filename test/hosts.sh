#!/bin/sh
# Builds the library for Rust, and runs the caller's tests and the README's example.
set -e

stet build --lib rust shadows.stet -o dist/rust
cd hosts/rust
cargo test --offline --quiet --release

test "$(cargo run --offline --quiet --release --example tower)" = "[60, 60]
[0, 60]
[0, 60]
[60, 60]
park 5 loses 120 of 360 cell-minutes
proposal 7 takes 120"

# A strip of a city that's 20 km wide. Its 100 towers or more have to account for all that's lost,
# in cell-minutes and in percent.
city=$(mktemp -d)
trap 'rm -r "$city"' EXIT
cargo run --offline --quiet --release --example sample_city "$city" 20000 500
cargo run --offline --quiet --release "$city" 20000 1000 51.5 172 > "$city/parks.csv"
awk -F , '
  function wrong() { print "wrong: " $0; is_wrong = 1 }
  NR > 1 {
    shares = percents = 0
    count = split($8, share, /[= ]/)
    if (NF != 9 || split($9, percent, /[= ]/) != count) wrong()
    for (i = 1; i < count; i += 2) {
      towers += !seen[share[i]]++; shares += share[i + 1]; percents += percent[i + 1]
      error = percent[i + 1] * $6 - 100 * share[i + 1]
      if (percent[i] != share[i] || error >= $6 || -error >= $6) wrong()
    }
    if (shares != $6 || percents != 100 * ($6 > 0) || $5 != $4 - $6 || $7 != 0) wrong()
  }
  END { exit is_wrong || towers < 100 }
' "$city/parks.csv"

# Figures can add up and still be wrong, so they're also set beside a model.
STRIP="$city" cargo test --offline --quiet --release --test sample_city -- --ignored

# With effects, the strip has the same rasters, figures and shares. Nothing in it is lowered, so
# each share is between what's spared and what's taken alone.
rasters=$(cksum "$city"/*.u32)
cargo run --offline --quiet --release "$city" 20000 1000 51.5 172 --effects > "$city/effects.csv"
test "$(cksum "$city"/*.u32)" = "$rasters"
test "$(awk -F , 'NR > 1 && $5 > 0 { print $1, $2, $3, $4, $5 }' "$city/effects.csv")" = \
  "$(cut -d , -f 1-8 "$city/parks.csv" |
    awk -F '[,= ]' 'NR > 1 { for (i = 8; i < NF; i += 2) print $1, $i, $4, $6, $(i + 1) }')"
awk -F , '
  NR > 1 && !(0 <= $7 && $7 <= $5 && $5 <= $6) { print "wrong: " $0; is_wrong = 1 }
  END { exit is_wrong }
' "$city/effects.csv"

# The sample city can be written to a folder whose name isn't UTF-8.
latin="$city/$(printf 'Z\374rich')"
cargo run --offline --quiet --release --example sample_city "$latin" 20000 1
head -c 80000 "$city/existing.i32" | cmp - "$latin/existing.i32"
