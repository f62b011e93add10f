#!/bin/sh
# Builds the library for Rust, and runs all the tests in hosts/rust.
set -e

stet build --lib rust shadows.stet -o dist/rust
cd hosts/rust
cargo test --offline --quiet --release --no-run
cargo test --offline --quiet --release --bins

# One after another, these files would take about a minute. So no two tests may use the same folder.
basename -s .rs tests/*.rs | xargs -n 1 -P 3 cargo test --offline --quiet --release --test
