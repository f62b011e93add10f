#!/bin/sh
# Builds the library for Rust, and runs all the tests in hosts/rust.
set -e

stet build --lib rust shadows.stet -o dist/rust
cd hosts/rust
cargo test --offline --quiet --release
