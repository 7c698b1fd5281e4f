# Notes

## Open questions
None.

## Rules that must always hold
1. A figure never looks better than the worst of its inputs, however far upstream that is.
2. A sensor that stops reporting stops looking fresh once its sample is past its maximum age. No allowance keeps it fresh for longer than that age after its last sample arrived.
3. A sample freshens only its own parameter. A figure downstream is fresh when all of its inputs are, and no sooner.
4. A sample never gets younger, and only a newer one replaces it.
5. Operators are told of every change of status, once, and of none that didn't happen.
6. Formulas that contain a cycle, or name an unknown input, are never loaded.
7. A sample that isn't refused, and is younger than the latest, is never ignored on account of a stamp that's more than the allowance ahead of the wall clock.

## Other rules
- Names are compared exactly, and raw parameters and formulas share them. A name that's used twice is rejected, but a formula may name an input twice.
- A formula with no inputs is rejected, since it would look fresh forever.
- Formulas only name their inputs. Samples carry no values, and the library works none out.
- Loading stops at the first fault. A cycle's error lists the formulas on it.
- A maximum age may be 0, and can't be negative. The same goes for the allowance, of which a monitor has one. The timer's period is at least 1 ms.
- A raw parameter is invalid only if it has no sample yet, or its latest is marked as not valid. Age alone only makes it stale, however long the silence.
- A sample's age is counted from when it was measured, so that played-back data can't look live. A new sample that's already past its maximum age leaves its parameter stale. To count from arrival, the caller stamps each sample as it arrives.
- A sample for an unknown name, or for a formula, is refused.
- A sample that's stamped further ahead of the wall clock than the allowance is refused, valid or not. One that's ahead by the allowance or less ages as if it had been stamped on arrival, but keeps its own stamp for telling newer from older, and for spotting a second copy.
- Stamps say which of two samples is newer, unless the latest one's is more than the allowance ahead of the wall clock when the other arrives. Then the arriving sample is newer just if its age on arrival is less than the latest one's age at that moment. A newer sample replaces the latest, valid or not, and later ones are compared with its stamp.
- A sample that isn't newer than the latest is ignored, with no error. One with the same stamp, to the microsecond, is a second copy: it doesn't renew the sample, but if either copy isn't valid, the sample isn't.
- Feeding in a sample ages all the others first. So one call can report a parameter going stale and then fresh again.
- Changes are listed with each formula after its inputs. Everything starts out invalid, and that isn't reported as a change.
- The next tick is due one period after the last one ended. Ticks that were missed aren't made up.
- The wall clock is trusted for a sample's age on arrival. After that it ages by the monotonic clock, but is never younger than the wall clock says. So a suspend counts, from the first call after it, less however far the clock was set back between the sample's arrival and that call.
- A jump forward in the wall clock may make samples stale until the next ones come, because the library can't tell it from a suspend. Setting the clock back changes no age and no status by itself.
- If `feed` is held up between reading the clocks, its new sample may look older by that long, but never younger. That's the age that counts where ages decide which is newer, so a stall can get that one sample ignored, but can't let an older one in.
