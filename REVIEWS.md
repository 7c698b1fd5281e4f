# Reviews

## 2027-01-07, at 7b89143
**No bug found** on input that a ground station is likely to have. The cases below are for the owner to decide.

### What I tried
All of it was through the released Rust crate, from callers that aren't committed.
- Three million random calls against a new model of NOTES.md, on fake clocks: feeds, ticks, reloads, marks and lifts, with tied stamps, ages and allowances at their edges, the wall clock set both ways, odd names, and bad lists. Every status, age, mark, refusal and change agreed, and all 2,474 cycles that it named were real.
- Chains, fans, ladders, dense graphs and rings, of up to 400,000 parameters or 1.6 million links. No call took a second.
- Ticks that were dropped 2.7 million times, moved between threads, and run for 3,000 monitors at once, and the shortest and longest periods. Dropping and moving them lost no change and leaked nothing.
- README.md's examples, the demo, and `watch` with a backlog of 200,000 samples and under a memory limit.

### For the owner to decide
I saw each of these, and each could hurt a user. In 1 to 4, the sensor's maximum age is 2 s and the allowance is 50 ms.

1. **A fault report that's stamped a little too far ahead is dropped.** Feed a valid sample, and 10 ms later one that isn't valid, stamped 51 ms ahead. It's refused, as NOTES.md says, so the sensor stays fresh until the first sample expires. `watch` only says so on standard error, and sends no `Event`, so a display can't show it. Should the loop pass on refused samples, as it does refused marks?
2. **A sample that's stamped ahead can hide a fault for longer than the allowance.** Feed a valid sample stamped 50 ms ahead, and 10 ms later one that isn't valid, stamped on time. The second is ignored with no error, and 1.9 s later the sensor is still fresh. README.md names the shutting out, which lasts for the allowance, but a fault that's reported only once is lost for good. Is that acceptable?
3. **While the wall clock is behind, an old sample can clear a fault.** Feed a sample that isn't valid at 12:00:00. A second later, set the clock back by a minute, and feed a valid one stamped 11:59:01. The sensor turns fresh on data that's a minute old, and live samples are refused as from the future. README.md names this limit. Should operators be told when the clock goes back?
4. **Setting the clock back can hide a suspend.** Feed a valid sample, suspend for an hour, and set the clock back by an hour before the next call. The sensor is fresh, with an age of 1 ms. NOTES.md names this limit, and neither of the clocks that the library reads shows it.
5. **Under a memory limit, new lists can destroy the monitor.** Run `watch` under `Limits::new().memory(3 << 20)`, with two sensors, one fresh and one marked. Send lists that add 10,000 to 16,000 sensors. The loop ends with `TooLarge`, the monitor is lost with its samples and marks, and the last that a display heard of the first sensor is "fresh". Lists that add 9,000 load, and those that add 17,000 to 20,000 are rejected with no harm. It takes a limit that the caller sets, and far more than SPEC.md's hundreds of parameters. Should "if lists are rejected for any reason, it carries on" cover it?
6. **Under that limit, one bad sample can end the loop.** A sample whose name is 4 MiB long ends `watch` with `TooLarge`, and leaves a sensor fresh with no timer running. README.md says that `watch` carries on after a bad sample, and it does after a mark with that name. I don't count it as a bug, since no real name is that long.
7. **Lists that leave a name out by mistake lift its mark.** Mark a sensor invalid, reload without it, and reload with it. Its next valid sample makes it fresh, and nothing says that a mark was dropped. The ticket asks for the mark to be forgotten. Should `reload` say which marks it dropped?
8. **Stopping the loop makes its senders panic.** `watch` says to drop its future to stop sooner, which drops the receiver. The next `send` then panics its thread, with "the ground station has stopped". Should it return an error?
