# staleness
Tells ground software, written in Rust, which telemetry parameters are fresh, stale or invalid, and reports every change. When a sensor stops reporting, every figure that's computed from it goes stale too.

| Status | A raw parameter | A formula |
|-|-|-|
| fresh | Its latest sample is valid, and no older than its maximum age | All of its inputs are fresh |
| stale | Its latest sample is valid, but older than that | An input is stale, and none is invalid |
| invalid | It has no sample yet, or its latest isn't valid | An input is invalid |

## Using it
Build the crate, and watch the demo's three-second pass:

    stet release staleness.stet --lib rust -o dist/rust
    cargo run --manifest-path hosts/rust/Cargo.toml

In your own program, add dist/rust as a path dependency named `stet_staleness`:

```rust
use std::time::SystemTime;
use stet_staleness::stet::{block_on, Micros};
use stet_staleness::{Formula, Monitor, RawParameter, Sample, Status};

fn main() -> Result<(), Box<dyn std::error::Error>> {
    let volts = RawParameter { name: "volts".into(), max_age: Micros::from_millis(500) };
    let margin = Formula { name: "margin".into(), inputs: vec!["volts".into()] };
    let period = Micros::from_millis(100);
    let mut monitor = Monitor::load(&[volts], &[margin], period)?;

    // Both turn fresh.
    let sample = Sample { measured_at: SystemTime::now(), is_valid: true };
    for change in monitor.feed("volts", &sample)? {
        println!("{change:?}");
    }

    // No more samples come, so both turn stale.
    while monitor.status("margin")? == Status::Fresh {
        for change in block_on(monitor.tick())? {
            println!("{change:?}");
        }
    }
    Ok(())
}
```

- `feed` and `tick` each return the changes that they made. `status`, `statuses` and `age` give the state as of the last of those calls, so keep the timer running.
- `tick` is async, and runs on any executor. It borrows the monitor while it sleeps, so don't run it under a lock that your feeders need. Race it against your next sample, as with `select!`. Dropping it loses no change, and doesn't put the tick off. `watch` in hosts/rust/src/lib.rs is such a loop.
- Each `feed` or `tick` visits every parameter. With 500 sensors and 500 formulas, that took about 5 µs, or 16 µs if a status changed.

## What's proved
- A formula's status is exactly the worst of its inputs', so it's never better than anything upstream of it.
- A raw parameter's status follows from its latest sample and that sample's age, as in the table.
- A sample that isn't refused is kept if it's the first or the newest. It never improves another raw parameter, and a tick never improves any parameter.
- A sample's age never decreases until a newer sample replaces it.
- `tick` returns each change that it made, once, and no others. `feed` does the same for its aging, and then for its sample. A sample that's refused changes nothing.
- Lists that load have no cycle and no unknown input, and what's loaded has just the parameters, maximum ages and inputs that they give.
- No index or sum in the library's own code can go out of range.

## What's only tested, or checked as it runs
- Tested: that good lists load and good samples aren't refused, which error a bad one gets, that ages match the clocks, when the timer ticks, dropping a tick, `statuses` and `age`, and the Rust caller. The statuses and changes are also compared with a plain model, on generated formulas and samples.
- Checked as it runs, with a panic that comes back as an error: that the monotonic clock never goes back, that there are at most 2^30 parameters and 2^30 links, and two lookups while loading.
