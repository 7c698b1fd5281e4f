# staleness
This library tells a ground station's software, written in Rust, which telemetry parameters can be trusted. You give it a list of sensors, each with a maximum age, and a list of formulas, each naming its inputs. Then you send it samples as they arrive, and it reports every change of status. When a sensor stops reporting, every figure that's computed from it goes stale too.

| Status | A sensor (a raw parameter) | A formula |
|-|-|-|
| fresh | Its latest sample is valid, and no older than its maximum age | All of its inputs are fresh |
| stale | Its latest sample is valid, but older than that | An input is stale, and none is invalid |
| invalid | It has no sample yet, or its latest isn't valid | An input is invalid |

Everything starts out invalid. An operator's mark can make a status worse than the table says, but never better.

There are two crates. `stet_staleness` is built from the Stet code, and has the `Monitor`, which keeps the statuses. `ground_station` has `watch`, the loop that feeds a monitor and runs its timer. Most programs use both.

## Running it
From this folder, build the library, and then watch the demo's three-second pass:

```sh
stet release staleness.stet --lib rust -o dist/rust
cargo run --manifest-path hosts/rust/Cargo.toml
```

To check a change, run `stet prove --thorough` and then `stet test --thorough --scripts`.

## Using the loop in your program
Build the library as above, and add both crates to your Cargo.toml. These paths assume that this folder is named `staleness`, and is beside your own.

```toml
[dependencies]
ground_station = { path = "../staleness/hosts/rust" }
stet_staleness = { path = "../staleness/dist/rust" }
```

This is a whole src/main.rs. It needs no async runtime, though `watch` runs on any.

```rust
use ground_station::{downlink, watch, Event};
use std::{error::Error, thread, time::SystemTime};
use stet_staleness::stet::{block_on, Micros};
use stet_staleness::{Formula, Mark, Monitor, RawParameter, Sample};

fn main() -> Result<(), Box<dyn Error>> {
    let volts = RawParameter { name: "volts".into(), max_age: Micros::from_secs(2) };
    let margin = Formula { name: "margin".into(), inputs: vec!["volts".into()] };
    let period = Micros::from_millis(100); // How often the timer ages the samples.
    let allowance = Micros::from_millis(50); // How far ahead of our clock a stamp may be.
    let mut monitor = Monitor::load(&[volts], &[margin], period, allowance)?;

    // This thread stands in for the radio and the operators. The downlink closes when it ends.
    let (sender, mut receiver) = downlink::channel();
    thread::spawn(move || {
        let live = || Sample { measured_at: SystemTime::now(), is_valid: true };
        sender.send("volts", live())?;
        sender.send("temp", live())?;
        sender.send_mark("margin", Mark::Invalid)?;
        sender.send_lift("margin")
    });

    // The loop runs until the downlink has closed and nothing is fresh.
    block_on(watch(&mut monitor, &mut receiver, |event| match event {
        Event::Changed(it) => println!("{}: {:?} -> {:?}", it.parameter, it.previous, it.current),
        Event::SampleRefused(name, why) => println!("refused a sample of {name}: {why}"),
        other => println!("{other:?}"),
    }))?;
    Ok(())
}
```

It prints these lines. The last two come after 2 s, when the only sample of `volts` expires.

```text
volts: Invalid -> Fresh
margin: Invalid -> Fresh
refused a sample of temp: no parameter is named temp
margin: Fresh -> Invalid
margin: Invalid -> Fresh
volts: Fresh -> Stale
margin: Fresh -> Stale
```

The loop takes messages in the order that they were sent, and passes each event to your closure, which mustn't block. If it refuses a message, it passes on why, and carries on. It writes no log.

| To | Call the sender's | The loop passes on | Or, if it refuses |
|-|-|-|-|
| Feed in a sample | `send` | `Changed` | `SampleRefused` |
| Replace the lists | `send_lists` | `Added`, then `Changed`, then `Removed` | `Rejected` |
| Mark a parameter, or lift its mark | `send_mark`, `send_lift` | `Changed` | `Refused` |

### Samples
A sample has the time when it was measured, and says whether it's valid. It carries no value. Its age is counted from that stamp, so played-back data can't look live. To count from arrival, stamp it as it arrives. It replaces the sensor's latest sample only if it's newer, and is otherwise ignored, with no error.

A sample is refused if its name is unknown or is a formula's, or if it's stamped further ahead of this machine's wall clock than the allowance. One that's ahead by less, or by just that much, ages as if it had been stamped on arrival.

### New lists
New lists are given whole, and are checked as on loading. If they're rejected, nothing changes. A sensor that's a sensor in both lists keeps its sample, and its new maximum age applies at once. Any other sensor is invalid until it reports. Any name that's in both keeps its mark, even if it changes from sensor to formula, or back. A name that's left out goes invalid, and is forgotten.

### Marks
A stuck sensor keeps sending valid samples, and a formula can have a bad calibration. An operator who knows better can mark any sensor or formula: `Mark::Stale` if it's in doubt, or `Mark::Invalid` if it's known to be wrong. Its status is then the worse of the mark and what the table gives it, and the formulas downstream follow as usual.

A parameter has one mark at most, and another replaces it. A mark lasts until it's lifted. Samples are still taken in and aged meanwhile, so a lift shows the sensor as it is by then.

### Stopping the loop
To stop the loop, drop its future. To start it again, call `watch` with the same monitor and receiver. What it hadn't taken stays waiting, in order, along with whatever is sent while it's stopped. To shut down for good, drop the receiver, which discards what's waiting. Every send then returns `Err(Closed)`.

However much is waiting, the loop gives way to its thread's other tasks within 50 ms, unless one message or tick takes longer, counting the time in your closure.

## Using the monitor without the loop
You can also call a `Monitor` yourself, as you might while its loop is stopped.

- `feed`, `tick`, `reload`, `mark` and `lift` each age all the samples first, and return the changes that they made. `status`, `statuses`, `age` and `mark_of` give the state as of the last of those calls, so keep the timer running.
- `tick` is async, and sleeps until the next tick is due. It borrows the monitor meanwhile, so don't run it under a lock that your feeders need. Race it against your next sample, as `watch` does. Dropping it loses no change, and doesn't put the tick off.
- Carry on after a bad sample. `feed` refuses most with a `Refusal`, but a stamp that's over about 18,000 years from 1970 gets a `CallError` of kind `InvalidArgument`. Neither changes the monitor.
- With 500 sensors and 500 formulas, a `feed` took about 6 µs, or 20 µs if a status changed. A `mark` or `lift` took about 20 µs, and a `reload` about 0.4 ms. The times grow with the lists.

## Limits
### When the loop falls behind
To catch up, `watch` passes over a waiting valid sample when the same sensor's next one can stand in for it. Every fault and every refusal is still heard, and each sensor ends up with the same sample. A loop of your own can ask `can_pass_over` about two samples.

In the tests, with 500 sensors and 500 formulas at 100 frames a second, that settles the statuses within 2 s of a hold-up. It isn't always enough:

- A loop that stays behind can leave a healthy sensor unheard. With 5,000 sensors and 5,000 formulas at 10 frames a second, some weren't yet fresh after 30 s.
- A slow display can keep the statuses from settling. In one trial, two of 500 sensors had a maximum age of 250 ms and 200 formulas each, at 100 frames a second, and the display took 1 ms an event. Nearly all 500 were still stale 7 s after a hold-up of 1 s, in four runs of six.
- The loop doesn't say that it's behind, and nothing limits how much can wait. A mark waits behind every earlier message, so its parameter can look fresh meanwhile.

### What a display isn't told
- The loop doesn't confirm a mark or a lift, so one that changes no status gives no event. A refused mark and a refused lift give the same event, and you can't call `mark_of` while the loop has the monitor.
- Lists that leave a name out by mistake lift its mark, and nothing says so. If the name comes back, it has no mark.
- While the loop is stopped, nothing ages, so a display can be out of date until it's started again.
- If you set a memory limit, a call that reaches it partway, such as a big `reload`, can close the monitor. Its samples and marks are then lost, and the loop ends with a `CallError` that has `handles_closed` set. The last that a display heard may be "fresh".

### When the clocks disagree
Stamps say which of two samples is newer, unless the wall clock has been set back so far that the latest stamp is more than the allowance ahead of it. Then the younger sample is the newer, so a sensor is still heard after the clock is put right. The library can't tell whether a clock that was set back is now right or wrong, and doesn't report that it moved.

- A fault that's reported only once can be lost. A valid sample that's stamped ahead shuts out those behind it for as long as the allowance. A fault among those is ignored, with no error, and the sensor stays fresh.
- A fault that's stamped further ahead than the allowance is refused like any other sample, so the sensor stays fresh until its latest sample expires.
- While the wall clock is behind, live samples can be refused as from the future. An old sample can look live, replace one that's really newer, and so clear a fault.
- Only the wall clock shows that the machine was suspended, so setting it back before the next call hides that much of the suspend. A jump forward looks like a suspend, and can make sensors stale until their next samples.

## What's proved
These are proved of the monitor, for any lists, calls and readings of the clocks. `stet prove --list-claims` lists the claims behind them.

- **Statuses.** Each status is just what the table gives, or its mark if that's worse. So a figure never looks better than anything upstream of it, and nothing that's marked, or is computed from something marked, is fresh.
- **Silence.** A sensor that has been silent for longer than its maximum age isn't fresh after the next call that ages the samples. That holds however close together the calls are, however often the lists change, and after a suspend that the wall clock shows.
- **Samples.** A sample never gets younger, and only a newer one replaces it. It's refused for just the three reasons above, and then nothing changes. Otherwise it's kept if it's the first or is newer, and it improves no other sensor.
- **Changes.** Each call returns every change that it made, once, and no others. So a display that follows only the changes always has every parameter's true status.
- **Lists.** Lists that load have no cycle and no unknown input, and are loaded just as they were given. New lists keep just the samples and marks that this page says, and change nothing if they're rejected with a `LoadError`.
- **Marks.** Only marking or lifting a name, or leaving it out of new lists, changes its mark.
- **The timer.** The next tick is due a period after the last one ended, and nothing puts it off.
- **Passing over.** `can_pass_over` never says yes to leaving out a fault. When it says yes, and nothing but aging comes before the next sample is taken, every sample and status ends up as if both had been. That's proved of the steps inside `feed`.
- **Ranges.** No index or sum in the library's own code can go out of range.

The proofs are about the Stet calls that return, and not the Rust around them. They take the clocks' readings as true, and rely on the claims of Stet's standard library and its graph package.

## What's only tested
- Nothing about the loop is proved, since it's in Rust. It's compared with a plain model on drawn messages and stops. It's also tested with threads that race it, with a log that can't be written, and under load.
- It's only tested that good lists always load, that a name that's used twice is always rejected, and that a reported cycle is real.
- It's only tested that a tick really sleeps for the time that it asks, that dropping its future loses nothing, and that a stall between readings of the clocks isn't counted twice and doesn't let an older sample in.
- The errors' wording, and that `can_pass_over` says yes when it should, are only tested.
- The monitor's calls are also compared with a plain model, on generated lists, samples, marks and clock settings, and are tested through the built crate.

A few things are checked as it runs, and give an error if they fail. Neither a maximum age nor the allowance may be negative, and the period has to be at least 1 ms. The monotonic clock mustn't go back, there can be at most 2^30 parameters and 2^30 links, and two lookups while loading have to succeed.

## Where things are
| File | What it has |
|-|-|
| staleness.stet | The monitor's calls, which read the clocks |
| tracker.stet | How the statuses follow from the samples and marks |
| catalog.stet | The checking and linking of the lists |
| proofs/ | The proofs about runs of several calls |
| model.tests, agreement.tests | The plain model, and the test that compares the monitor with it |
| hosts/rust/src | The loop in lib.rs, how it catches up in backlog.rs, and the demo in main.rs |
| hosts/rust/tests | The Rust tests, in a file for each subject |
| NOTES.md | The rules that must always hold, and finer ones that this page leaves out |
