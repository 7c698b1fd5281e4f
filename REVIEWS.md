# Reviews

## 2027-01-07, at 7b89143
**No bug found** on input that a ground station is likely to have. The cases below are for the owner to decide.

### What I tried
All of it was through the released Rust crate, from callers that aren't committed.
- Three million random calls against a new model of NOTES.md, on fake clocks: feeds, ticks, reloads, marks and lifts, with tied stamps, ages and allowances at their edges, the wall clock set both ways, odd names, and bad lists. Every status, age, mark, refusal and change agreed, and all 2,474 cycles that it named were real.
- Chains, fans, ladders, dense graphs and rings, of up to 400,000 parameters or 1.6 million links. No call took a second.
- Ticks that were dropped 2.7 million times, moved between threads, and run for 3,000 monitors at once, and the shortest and longest periods. Dropping and moving them lost no change and leaked nothing.
- README.md's examples, the demo, and `watch` with a backlog of 200,000 samples and under a memory limit.

### For the owner to decide
I saw each of these, and each could hurt a user. In 1 to 4, the sensor's maximum age is 2 s and the allowance is 50 ms.

1. **A fault report that's stamped a little too far ahead is dropped.** Feed a valid sample, and 10 ms later one that isn't valid, stamped 51 ms ahead. It's refused, as NOTES.md says, so the sensor stays fresh until the first sample expires. `watch` only says so on standard error, and sends no `Event`, so a display can't show it. Should the loop pass on refused samples, as it does refused marks?
2. **A sample that's stamped ahead can hide a fault for longer than the allowance.** Feed a valid sample stamped 50 ms ahead, and 10 ms later one that isn't valid, stamped on time. The second is ignored with no error, and 1.9 s later the sensor is still fresh. README.md names the shutting out, which lasts for the allowance, but a fault that's reported only once is lost for good. Is that acceptable?
3. **While the wall clock is behind, an old sample can clear a fault.** Feed a sample that isn't valid at 12:00:00. A second later, set the clock back by a minute, and feed a valid one stamped 11:59:01. The sensor turns fresh on data that's a minute old, and live samples are refused as from the future. README.md names this limit. Should operators be told when the clock goes back?
4. **Setting the clock back can hide a suspend.** Feed a valid sample, suspend for an hour, and set the clock back by an hour before the next call. The sensor is fresh, with an age of 1 ms. NOTES.md names this limit, and neither of the clocks that the library reads shows it.
5. **Under a memory limit, new lists can destroy the monitor.** Run `watch` under `Limits::new().memory(3 << 20)`, with two sensors, one fresh and one marked. Send lists that add 10,000 to 16,000 sensors. The loop ends with `TooLarge`, the monitor is lost with its samples and marks, and the last that a display heard of the first sensor is "fresh". Lists that add 9,000 load, and those that add 17,000 to 20,000 are rejected with no harm. It takes a limit that the caller sets, and far more than SPEC.md's hundreds of parameters. Should "if lists are rejected for any reason, it carries on" cover it?
6. **Under that limit, one bad sample can end the loop.** A sample whose name is 4 MiB long ends `watch` with `TooLarge`, and leaves a sensor fresh with no timer running. README.md says that `watch` carries on after a bad sample, and it does after a mark with that name. I don't count it as a bug, since no real name is that long.
7. **Lists that leave a name out by mistake lift its mark.** Mark a sensor invalid, reload without it, and reload with it. Its next valid sample makes it fresh, and nothing says that a mark was dropped. The ticket asks for the mark to be forgotten. Should `reload` say which marks it dropped?
8. **Stopping the loop makes its senders panic.** `watch` says to drop its future to stop sooner, which drops the receiver. The next `send` then panics its thread, with "the ground station has stopped". Should it return an error?

## 2027-01-07, second review, at faf82ba
**Two bugs found,** both seen in the ground station's loop, `watch`. I found no wrong answer from a call of the monitor itself.

### Bugs
1. **If its log can't be written, a refused sample stops the loop, and silent sensors stay fresh.**
   - Input: sensors `volts` and `amps` (maximum age 2 s), a formula `power` of both, a period of 100 ms and an allowance of 50 ms. Run `watch` with standard error on a full disk (`2>/dev/full`). Send a valid sample of each sensor, then one of an unknown name, `temp`, and then no more.
   - Right answer: all three go stale after 2 s, as they do when the log works. README.md says that `watch` carries on after a bad sample, and NOTES.md's rule 2 says that a silent sensor stops looking fresh.
   - What it did: it panicked with "failed printing to stderr: No space left on device". The last that the display heard of all three was "fresh". A sample of `volts` that's stamped 60 ms ahead does the same, while a refused mark does no harm.
   - It can also hang, with no warning. Make standard error a pipe that's open but isn't being read, as when a log collector stalls, and send `temp` 1,500 times, 1 ms apart. The loop stopped after 1,190 lines, and all three were still fresh when I ended it at 6 s.
2. **After one short stall, the loop stays behind, and healthy sensors go on flickering between stale and fresh.**
   - Input: sensors `s0` to `s499` (maximum age 500 ms), and 500 formulas, each of one sensor and the next. The period is 100 ms and the allowance 50 ms. Every 10 ms, another thread stamps a frame with the time, and sends a valid sample of each sensor, in order. `report` only counts the events, except that once, 2 s in, it takes 600 ms. Use a release build.
   - Right answer: the parameters go stale once, and are fresh again for good within a few seconds. No sensor has stopped reporting, and the loop can take this rate: with no stall, it reported nothing stale in a minute. With the same stall and a maximum age of 2 s, it caught up in three runs of three.
   - What it did: in three runs of three, beside those, it was still flickering when the minute ended. Each reported over a million changes, and up to 140,000 in a second. A mark that was sent 54 s after the stall took 0.5 to 0.6 s to show, against 0.01 to 0.09 s in the runs that caught up. In a run of two minutes, it was still behind at the end. A maximum age of 2 s with a stall of 2.5 s flickers too.
   - It takes a busy downlink, and the rate depends on the machine. Here a `feed` took 10 to 12 µs, or 25 to 30 µs if it changed a status, so those frames take about half of the loop's time. At 80 frames a second it recovered in two runs of three, and at 64 or fewer it recovered within a second. 700 sensors at 50 frames a second didn't recover in the 12 s that I gave them.

### What I tried
I left the rules and the large graphs to the first review. All of this was through the released Rust crate, from callers that aren't committed.
- `watch` under steady frames, of 300 to 20,000 sensors at 1 to 1,000 frames a second, with and without a stall, and with its log working, full and blocked.
- The timer after a `fork`, under 5,000 signals a second, with no file descriptors left, with its waker replaced, behind another monitor's hour-long tick, and dropped by a panic. It kept time, or lost nothing, in each. With no thread to be had, `tick` returns an error and keeps the monitor.
- Threads with small stacks. 32 KiB was enough, and at 16 KiB `feed` and `reload` are refused with no harm.
- 200,000 rounds of new names, rejected lists, refused samples and marks, and then 40,000 short-lived threads. Memory stayed at about 3 MB.
- The `borrowed` calls, with their names overwritten and freed afterward, and the oldest stamps and longest maximum ages that the crate takes.

### For the owner to decide
I saw each of these too. The numbers carry on from the first review's.

9. **A mark waits behind every queued sample, and nothing says that the loop is behind.** With 5,000 sensors and 5,000 formulas at 10 frames a second, a mark took 7 s to show. With 500 of each at 1,000 frames a second, it took 6.5 s. The parameter looked fresh for over a second of that. The ticket asks for that order, and both loads are more than the loop can take. Should it warn of a backlog, or bound it?
10. **While it has a backlog, `watch` never yields.** At that second load, one poll of it lasted 32 s, and even at bug 2's load, with no stall, one lasted over a second. Until then nothing else on its thread can run, such as a display's task, or a `select!` that would drop it to stop it. Should it yield now and then?
11. **Stopping the loop loses the marks that are still queued.** Call `send_mark`, and drop `watch`'s future before its next poll. The call returns as usual, no `Event` comes, and the monitor has no mark, so the sensor is still fresh. Should the loop take what's queued before it stops?
12. **The loop never confirms a mark or a lift.** Mark a sensor that's already invalid, or lift that mark, and no `Event` comes. `mark_of` can't be called while `watch` has the monitor, so a display can't ask which parameters are marked. A refused mark and a refused lift also give the same `Event`. Should the loop pass on each mark and lift that it takes?
