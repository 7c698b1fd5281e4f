# Notes

## Open questions
None.

## Rules that must always hold
1. A figure never looks better than the worst of its inputs, however far upstream that is.
2. A sensor that stops reporting stops looking fresh once its sample is past the maximum age that's then in force, however often the lists change. No allowance keeps it fresh for longer than that age after its last sample arrived.
3. A sample freshens only its own parameter. A figure downstream that has no mark is fresh when all of its inputs are, and no sooner.
4. A sample never gets younger, and only a newer one replaces it. New lists never lose the sample of a sensor that they keep.
5. Operators are told of every change of status, once, and of none that didn't happen. So someone who starts with every name invalid, and follows only the reported changes, has every parameter's true status after each call, and has every removed name as invalid. Each change starts from the status that they had.
6. Formulas that contain a cycle, or name an unknown input, are never loaded.
7. A sample that isn't refused, and is younger than the latest, is never ignored on account of a stamp that's more than the allowance ahead of the wall clock.
8. Lists that are rejected change nothing, not even an age.
9. A marked parameter is never fresh, and nor is anything that's computed from it.
10. Once no mark is left, every status follows from the samples alone.
11. While the ground station's loop runs, a silent sensor stops looking fresh, whatever samples are refused and whatever becomes of the log.
12. Stopping the loop and starting it again loses no message or event, and repeats none.
13. Passing over a sample never hides a fault, and never changes which sample a sensor ends up with.

## Other rules
- Names are compared exactly, and raw parameters and formulas share them. A name that's used twice is rejected, but a formula may name an input twice.
- A formula with no inputs is rejected, since it would look fresh forever.
- Formulas only name their inputs. Samples carry no values, and the library works none out.
- Loading stops at the first fault. A cycle's error lists the formulas on it.
- A maximum age may be 0, and can't be negative. The same goes for the allowance, of which a monitor has one. The timer's period is at least 1 ms.
- A raw parameter is invalid only if it has no sample yet, its latest isn't valid, or an operator has marked it invalid. Age alone only makes it stale, however long the silence.
- A sample's age is counted from when it was measured, so that played-back data can't look live. A new sample that's already past its maximum age leaves its parameter stale. To count from arrival, the caller stamps each sample as it arrives.
- A sample for an unknown name, or for a formula, is refused.
- A sample that's stamped further ahead of the wall clock than the allowance is refused, valid or not. One that's ahead by the allowance or less ages as if it had been stamped on arrival, but keeps its own stamp for telling newer from older, and for spotting a second copy.
- Stamps say which of two samples is newer, unless the latest one's is more than the allowance ahead of the wall clock when the other arrives. Then the arriving sample is newer just if its age on arrival is less than the latest one's age at that moment. A newer sample replaces the latest, valid or not, and later ones are compared with its stamp.
- A sample that isn't newer than the latest is ignored, with no error. One with the same stamp, to the microsecond, is a second copy: it doesn't renew the sample, but if either copy isn't valid, the sample isn't.
- Feeding in a sample ages all the others first. So one call can report a parameter going stale and then fresh again.
- Changes are listed with each formula after its inputs. Everything starts out invalid, and that isn't reported as a change.
- The next tick is due one period after the last one ended. Ticks that were missed aren't made up.
- The wall clock is trusted for a sample's age on arrival. After that it ages by the monotonic clock, but is never younger than the wall clock says. So a suspend counts, from the first call after it, less however far the clock was set back between the sample's arrival and that call.
- A jump forward in the wall clock may make samples stale until the next ones come, because the library can't tell it from a suspend. Setting the clock back changes no age and no status by itself.
- If `feed` is held up between reading the clocks, its new sample may look older by that long, but never younger. That's the age that counts where ages decide which is newer, so a stall can get that one sample ignored, but can't let an older one in.
- New lists are given whole, and are checked as on loading, with the same errors. They don't put the next tick off.
- Parameters are matched by name, wherever they stand in the lists. A sensor that's a sensor in both keeps its latest sample, with its stamp, validity and age, and its new maximum age applies to that sample at once. Any other sensor has no sample.
- A name that changes from sensor to formula, or back, is neither added nor removed. One that's left out is unknown from then on, and nothing of it is remembered if it comes back.
- A change of lists reports the names added and those removed, each once and in any order, and one list of changes in three parts:
  1. What aging the samples under the old lists changes.
  2. Each removed parameter that isn't invalid by then going invalid, with each formula after its old inputs.
  3. Each parameter of the new lists whose status now differs, with each formula after its new inputs. An added one counts as having been invalid, and nothing passes through another status on the way.
- The ground station's loop takes new lists in order with the samples. It passes on the added names, then the changes, and then the removed names, so a display never gets a change for a name that it doesn't have. If lists are rejected for any reason, it says why and carries on with the old ones.
- An operator can mark any sensor or formula as stale or invalid. Its status is then the worse of the mark and what its sample or its inputs give it, so a stale mark never hides that it's invalid.
- A parameter has one mark at most, and another replaces it, with no status in between. It lasts until it's lifted, whatever samples arrive, and those are still taken in and aged. The formulas downstream get no mark of their own.
- Marking or lifting ages all the samples first, even if the mark stays as it was. It reports what that changes, and then its own changes, and doesn't put the next tick off. Lifting a mark that isn't there is no error.
- Marking, lifting or asking about an unknown name is refused, and nothing changes, not even an age.
- New lists keep the mark of each name that they keep, even if it changes from sensor to formula, or back. A removed name's mark is forgotten.
- The ground station's loop takes marks and lifts in order with the samples and new lists, and passes on their changes. If it refuses one, it passes on why, and carries on.
- The loop writes no log. It passes on each sample that's refused, for whatever reason, with its name and why, in order with the other events, and carries on. That's a different event from a refused mark or lift.
- What a stopped loop hadn't taken stays waiting, in order, along with whatever is sent while it's stopped. A loop that's started on the same monitor and downlink goes on from there.
- Once the downlink's receiver has been dropped, sending a sample, lists, a mark or a lift returns an error.
- However much is waiting, the loop gives way to its thread's other tasks within 50 ms, unless one message or tick, with the passing on of its events, takes longer. It then carries on without needing a new message.
- The loop tries to catch up after a hold-up, but a heavy load or a slow display can keep the statuses from settling, as README.md says. It may pass over a waiting valid sample if that sensor's next one is also waiting, is valid and newer, and isn't refused, with no mark, lift or lists between them. It passes over nothing else, and no refusal goes unreported.
- If a sample is refused after others were passed over for it, because the wall clock was set back or a stopped loop's monitor got new lists, those are taken after all, just ahead of it.
