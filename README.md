# staleness
Tells ground software, written in Rust, which telemetry parameters are fresh, stale or invalid, and reports every change. When a sensor stops reporting, every figure that's computed from it goes stale too.

| Status | A raw parameter | A formula |
|-|-|-|
| fresh | Its latest sample is valid, and no older than its maximum age | All of its inputs are fresh |
| stale | Its latest sample is valid, but older than that | An input is stale, and none is invalid |
| invalid | It has no sample yet, or its latest isn't valid | An input is invalid |

That's for a parameter with no mark. An operator's mark can make it worse, but never better.

## Using it
Build the crate, and watch the demo's three-second pass:

    stet release staleness.stet --lib rust -o dist/rust
    cargo run --manifest-path hosts/rust/Cargo.toml

In your own program, add dist/rust as a path dependency named `stet_staleness`:

```rust
use std::time::SystemTime;
use stet_staleness::stet::{block_on, Micros};
use stet_staleness::{Formula, Monitor, RawParameter, Sample, Status};

fn main() -> Result<(), Box<dyn std::error::Error>> {
    let volts = RawParameter { name: "volts".into(), max_age: Micros::from_millis(500) };
    let margin = Formula { name: "margin".into(), inputs: vec!["volts".into()] };
    let period = Micros::from_millis(100);
    let allowance = Micros::from_millis(50); // How far ahead of our clock a stamp may be.
    let mut monitor = Monitor::load(&[volts], &[margin], period, allowance)?;

    // Both turn fresh.
    let sample = Sample { measured_at: SystemTime::now(), is_valid: true };
    for change in monitor.feed("volts", &sample)? {
        println!("{change:?}");
    }

    // No more samples come, so both turn stale.
    while monitor.status("margin")? == Status::Fresh {
        for change in block_on(monitor.tick())? {
            println!("{change:?}");
        }
    }
    Ok(())
}
```

- `feed`, `tick`, `reload`, `mark` and `lift` each return the changes that they made. `status`, `statuses` and `age` give the state as of the last of those calls, so keep the timer running.
- `tick` is async, and runs on any executor. It borrows the monitor while it sleeps, so don't run it under a lock that your feeders need. Race it against your next sample, as with `select!`. Dropping it loses no change, and doesn't put the tick off. `watch` in hosts/rust/src/lib.rs is such a loop. When its downlink closes, it keeps the timer running until nothing is fresh.
- Carry on after a bad sample, as `watch` does. `feed` refuses most with a `Refusal`, but a stamp that's over about 18,000 years from 1970 gets a `CallError` of kind `InvalidArgument`. Neither changes the monitor. `watch` writes no log, and passes on each refused sample's name and why, as `Event::SampleRefused`.
- Each `feed` or `tick` visits every parameter. With 500 sensors and 500 formulas, that took about 5 µs, or 16 µs if a status changed. A `mark` or `lift` visits them all too, and took about 20 µs, or up to 90 µs if 500 statuses changed. A `reload` of that size took about 1 ms.

## Changing the lists
`reload` gives a running monitor new lists, whole, in the form that `load` takes. The period, the allowance and the time of the next tick stay. In the example above, this would move `margin` to a spare sensor:

```rust
let spare = RawParameter { name: "spare_volts".into(), max_age: Micros::from_secs(10) };
let margin = Formula { name: "margin".into(), inputs: vec!["spare_volts".into()] };
let reload = monitor.reload(&[spare], &[margin])?;
println!("added {:?}, removed {:?}", reload.added, reload.removed);
for change in reload.changes {
    println!("{change:?}");
}
```

- The lists are checked as on loading, with the same errors. If they're rejected, nothing changes.
- A sensor that's a sensor in both lists keeps its sample, and its new maximum age applies at once. Any other sensor is invalid until it reports. Any name that's in both keeps its mark, even if it changes from sensor to formula, or back. A name that's left out is forgotten, along with its mark.
- The changes come in three parts: what expired under the old lists, the removed parameters going invalid, and what differs under the new lists. So one call can report a parameter going stale and then fresh again.
- While `watch` has the monitor, call `send_lists` on the sender that takes your samples, as the demo does when its gyro fails. The loop takes both in order, and passes on each added name, change and removed name as an `Event`. If the lists are rejected, it passes on why, and carries on with the old ones.

## Marking a parameter
A stuck sensor keeps sending valid samples, and a formula can have a bad calibration. An operator who knows better can mark any sensor or formula: `Mark::Stale` if it's in doubt, or `Mark::Invalid` if it's known to be wrong. In the first example, this would taint `volts` and `margin`, and then let them recover:

```rust
use stet_staleness::Mark;

for change in monitor.mark("volts", Mark::Invalid)? {
    println!("{change:?}");
}
assert_eq!(monitor.mark_of("volts")?, Some(Mark::Invalid));
assert_eq!(monitor.mark_of("margin")?, None); // It's only downstream of one.

for change in monitor.lift("volts")? {
    println!("{change:?}");
}
```

- A marked parameter's status is the worse of its mark and what the table gives it, so one that's invalid stays invalid under a stale mark. The formulas downstream follow as usual.
- A parameter has one mark at most, and another replaces it. It lasts until it's lifted, whatever samples arrive. Those are still taken in and aged, so a lift shows the sensor as it is by then.
- `mark` and `lift` first age all the samples, and return the changes from that ahead of their own. Lifting a mark that isn't there is no error. An unknown name is refused, and nothing changes.
- While `watch` has the monitor, call `send_mark` or `send_lift` on the sender that takes your samples. The loop takes them all in order, and passes on the changes. If it refuses one, it passes on why, as `Event::Refused`, and carries on.

## Stopping the loop, and starting it again
`watch` only borrows the monitor and the downlink's receiver. To stop it, drop its future, and to start it again, call it with the same two. With tokio, for example:

```rust
let (sender, mut receiver) = downlink::channel();

tokio::select! {
    end = watch(&mut monitor, &mut receiver, &mut report) => end?,
    _ = stop_requested => {}
}
sender.send_mark("volts", Mark::Invalid)?; // This waits for the next loop.
watch(&mut monitor, &mut receiver, &mut report).await?;
```

- What the loop hadn't taken stays waiting, in order, along with whatever is sent while it's stopped. No message or event is lost or repeated.
- However much is waiting, other tasks on its thread get a turn within 50 ms, unless one message or tick takes longer, and can stop it. It gives way after each tick, and after the message that ends a millisecond's work. `report` runs within those turns, so it mustn't block.
- While it's stopped, no status changes, so a display can be out of date until it's started again. Nothing limits how much can wait.
- To shut down for good, drop the receiver, which discards what's waiting. Every send then returns `Err(Closed)`.

## When the loop falls behind
To catch up, `watch` may pass over a waiting valid sample if the same sensor's next one is also waiting, is valid and newer, and isn't refused, with no mark, lift or lists between them. It passes over nothing else, so every fault and every refusal is still heard, and each sensor ends up with the same sample. A loop of your own can ask `can_pass_over` about two samples.

- It works in rounds, and takes each sensor's last sample of a round even if a newer one has come since. A round ends early if such samples cost 10 ms in changes.
- A loop that stays behind can leave a healthy sensor unheard. With 5,000 sensors and 5,000 formulas at 10 frames a second, some weren't yet fresh after 30 s.
- A slow display can keep the statuses from settling. In one trial, two of 500 sensors had a maximum age of 250 ms and 200 formulas each, at 100 frames a second, and the display took 1 ms an event. Nearly all 500 were still stale 7 s after a hold-up of 1 s, in four runs of six.
- If that next sample is refused after all, as when the wall clock has been set back meanwhile, the loop takes those that it passed over just ahead of it.
- A backlog of what can't be passed over, such as samples that aren't valid, is taken one by one, and a mark waits behind it.

## When the clocks disagree
The allowance is how far ahead of this machine's wall clock a stamp may be. A sample that's ahead by that much or less ages as if it had been stamped on arrival, and one that's further ahead is refused.

Stamps say which of two samples is *newer*, with one exception. If the wall clock has been set back, so that the latest sample's stamp is more than the allowance ahead of it, then an arriving sample is newer just if it's younger. So a sensor is still heard after the clock is put right.

The library can't tell whether a clock that was set back is now right or wrong, and doesn't guess. The limits are:
- While the wall clock is behind, an old sample can look live, and can replace one that's really newer.
- A sample that's stamped ahead can shut out those behind it for as long as the allowance.

## What's proved
All of this holds after a `reload` too, with the lists that are then in force.

**Statuses**
- A formula's status is exactly the worst of its inputs' and any mark of its own, so it's never better than anything upstream of it.
- A raw parameter's status follows from its latest sample and that sample's age, as in the table, unless its mark is worse. Everything starts out invalid, with no mark.
- `status`, `statuses`, `age` and `mark_of` return just what the monitor holds. `statuses` lists each parameter once, after its inputs.

**Ages**
- These calls age the samples: a `feed`, `reload`, `mark` or `lift` that succeeds, and a `tick` that finishes its sleep. A call that's refused or rejected ages nothing, and nor does a tick whose sleep is cut short.
- Each of them adds exactly the time that has passed on the monotonic clock to every sample that it keeps. If the wall clock says that a sample is older still, it gets that age. A tick reads the clocks after its sleep.
- So a sensor that has been silent for longer than its current maximum age isn't fresh after the next of those calls. That holds however close together the calls are, and however often the lists change (proofs/silence.stet).
- After any of those calls, no sensor is fresh on a sample that the wall clock shows was stamped, or arrived, more than its maximum age ago. That holds whatever the allowance, and even if the machine was suspended.
- A sample's age never decreases while it's kept, and only a newer sample replaces it. A second copy, with the same stamp, doesn't renew it, but makes it invalid if the copy isn't valid.
- A tick asks to sleep for just the time until it's due, and the next is due a period after it ends. No other call puts it off, and nor does a tick whose sleep is cut short.

**Samples**
- A sample is refused exactly if its name is unknown, it's for a formula, or it's stamped further ahead of the wall clock than the allowance. The error says which, and nothing changes.
- Any other sample is kept if it's the first, or is newer than the latest. It starts out as old as the wall clock says, or at 0 if it's stamped ahead.
- So if the wall clock is set back, and leaves the latest sample's stamp more than the allowance ahead, that stamp can't shut out a younger sample.
- A sample never improves another raw parameter, or does more to its sample than age it. A tick never improves any parameter, and only ages the samples.

**Passing over a sample**
- `can_pass_over` only says yes for a sensor's valid sample, and only if neither it nor the next is stamped further ahead than the allowance.
- If it says yes, and the next sample is then taken, every sample, age and status is just as if both had been, whatever the clocks do in between. That's proved of the steps inside `feed`, with nothing but aging between the two samples (proofs/passing.stet).
- That it says yes when it should, and which samples the loop asks about, is only tested.

**Marks**
- A marked parameter is never fresh, and nor is anything that's computed from it, however far downstream.
- Once no mark is left, every status follows from the samples alone, as in the table.
- `mark` leaves its parameter with just that mark, and `lift` leaves it with none. Neither touches another mark, or does more to a sample than age it. Each is refused exactly if the name is unknown, and then nothing changes.
- No `feed` or `tick` changes a mark. What's proved about samples and ages holds for a marked sensor too.

**Changes**
- A call returns each change that it made, once, and no others. The changes from aging come first, and then those from its sample, mark, lift or new lists. In each part, a formula comes after its inputs.
- With new lists, the removed parameters go invalid first, each after its old inputs. Then come the changes to the parameters of the new lists.
- So over any run of calls, someone who starts with every name invalid, and follows only the changes, has every parameter's true status after each call, and has every removed name as invalid. Each change starts from the status that they had (proofs/display.stet).

**Loading, and new lists**
- Lists that load have no cycle and no unknown input, and what's loaded has just the parameters, maximum ages and inputs that they give.
- If lists are rejected for a duplicate name, an unknown input or a formula with no inputs, they really have the fault that's named. That good lists always load is only tested, since nothing proves that a cycle that's reported is real.
- A `reload` that's rejected with a `LoadError` changes nothing.
- Otherwise each sensor that's a sensor in both lists keeps its sample, with its stamp and validity, and no other parameter has one. Each name that's in both keeps its mark, and no other has one.
- `reload` returns just the names that it added and those that it removed, each once.

No index or sum in the library's own code can go out of range.

## Where the proofs stop
- They're about the Stet calls that return, and not the Rust around them. If you set a memory limit, a call that reaches it partway, such as a big `reload`, can close the monitor. Its samples and marks are then lost, and its `CallError` has `handles_closed` set.
- They take the clocks' readings as true. A wall clock that's wrong has the limits above. Only the wall clock shows a suspend, so setting it back before the next call hides that much of the suspend.
- The two clocks can't be read at one instant. If `feed` is held up between them, its sample may look older by that long. Where ages decide which is newer, that can get the one sample ignored.
- Nothing ages between calls, so it's up to the caller to keep the timer running, and to pass each change on.
- They rely on the claims of Stet's standard library and its graph package.

## What's only tested, or checked as it runs
- Tested: that a name that's used twice is always rejected, that lists are only rejected for a cycle if they have one, which formulas that error names, and the errors' wording.
- Tested: that a tick really sleeps for the time that it asks, and is only cut short if it's canceled, and that a stall between clock readings isn't counted twice, and doesn't let an older sample in.
- Tested in Rust: the built crate, dropping a tick's future, feeding from several threads, that new lists with a negative maximum age change nothing, and the ground station's loop, with new lists, marks and lifts racing its samples.
- The loop is in Rust, so nothing about it is proved. It's compared with a plain model on drawn messages and stops, for its events, the samples that it passes over, and those that it ends up with. It's also tested with a log that can't be written, with senders racing its shutdown, and in an optimized build for giving way and for settling after a hold-up.
- The exported calls are also compared with a plain model (model.tests), on generated formulas, allowances, samples, ticks, new lists, marks, lifts and wall clock settings, with times down to a microsecond. That covers the statuses, ages, marks, refusals, tick times, the names added and removed, and the changes and their order.
- Checked as it runs, and returned as an error: that neither a maximum age nor the allowance is negative, that the period is at least 1 ms, that the monotonic clock never goes back, that there are at most 2^30 parameters and 2^30 links, and two lookups while loading.
