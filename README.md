# staleness
Tells ground software, written in Rust, which telemetry parameters are fresh, stale or invalid.
