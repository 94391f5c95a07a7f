#!/bin/sh
# Builds the library for Rust, and tests its caller. It runs in the package's folder.
set -eu

stet build --lib rust passport_lines.stet -o dist/rust
cd hosts/rust
cargo test --offline --quiet
cargo run --offline --quiet -- 2027-01-09 < crew.txt | diff crew.csv -
