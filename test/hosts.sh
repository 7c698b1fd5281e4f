#!/bin/sh
# Builds the library for Rust, and runs the Rust tests and demo. It runs in the package's folder.
set -e

stet build --lib rust staleness.stet -o dist/rust
cargo test --offline --quiet --manifest-path hosts/rust/Cargo.toml
cargo test --offline --quiet --manifest-path hosts/rust/Cargo.toml --release --test load

# The demo's pass ends in silence, so the timer has to be what taints the last figure.
cargo run --offline --quiet --manifest-path hosts/rust/Cargo.toml > dist/demo.txt
grep ready_to_image dist/demo.txt | tail -n 1 | grep -q -e '-> Stale$'

# Its change of lists drops the failed gyro, and attitude error comes back on the spare.
grep -q ' gyro  *removed$' dist/demo.txt
sed -n '/spare_gyro  *added$/,$p' dist/demo.txt | grep -q 'attitude_error  *Invalid -> Fresh$'
