#!/bin/sh
# Builds the library for Rust, and runs the caller's tests and the README's example.
set -e

stet build --lib rust shadows.stet -o dist/rust
cd hosts/rust
cargo test --offline --quiet --release

test "$(cargo run --offline --quiet --release --example tower)" = "[60, 60]
[0, 60]
[0, 60]
[60, 60]
park 5 loses 120 of 360 cell-minutes
proposal 7 takes 120"
