[package]
name = "ground_station"
version = "0.1.0"
edition = "2021"

[dependencies]
stet_staleness = { path = "../../dist/rust" }

# These are for an optimized build: cargo test --release --test load
[[test]]
name = "load"
test = false
