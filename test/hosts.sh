#!/bin/sh
# Builds the library for Rust, and runs the Rust tests, README.md's example and the demo. It runs
# in the package's folder.
set -e

stet build --lib rust staleness.stet -o dist/rust
cargo test --offline --quiet --manifest-path hosts/rust/Cargo.toml
cargo test --offline --quiet --manifest-path hosts/rust/Cargo.toml --release --test load

# README.md's example has to print what it shows, in a crate that's set up as it says.
block() { sed -n "/^\`\`\`$1\$/,/^\`\`\`\$/p" README.md | sed '1d;$d'; }
outside=$(mktemp -d)
trap 'rm -rf "$outside"' EXIT
ln -s "$PWD" "$outside/staleness"
cargo new --offline --quiet --vcs none "$outside/example"
block toml | sed 1d >> "$outside/example/Cargo.toml"  # That already ends with [dependencies].
block rust > "$outside/example/src/main.rs"
cargo run --offline --quiet --manifest-path "$outside/example/Cargo.toml" > "$outside/printed"
block text | diff - "$outside/printed"

# The demo's pass ends in silence, so the timer has to be what taints the last figure.
cargo run --offline --quiet --manifest-path hosts/rust/Cargo.toml > dist/demo.txt
grep ready_to_image dist/demo.txt | tail -n 1 | grep -q -e '-> Stale$'

# Its change of lists drops the failed gyro, and attitude error comes back on the spare.
grep -q ' gyro  *removed$' dist/demo.txt
sed -n '/spare_gyro  *added$/,$p' dist/demo.txt | grep -q 'attitude_error  *Invalid -> Fresh$'
