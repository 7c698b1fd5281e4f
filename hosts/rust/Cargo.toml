[package]
name = "ground_station"
version = "0.1.0"
edition = "2021"

[dependencies]
stet_staleness = { path = "../../dist/rust" }
