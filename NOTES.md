# Notes

## Rules that must always hold
1. A figure never looks better than the worst of its inputs, however far upstream that is. A marked parameter is never fresh, and so nor is anything that's computed from it.
2. A sensor that stops reporting stops looking fresh once its sample is past the maximum age that's then in force, however often the lists change. No allowance keeps it fresh for longer than that age after its last sample arrived. While the loop runs, that holds whatever samples are refused and whatever becomes of the log.
3. A sample freshens only its own parameter. A figure downstream that has no mark is fresh when all of its inputs are, and no sooner. Once no mark is left, every status follows from the samples alone.
4. A sample never gets younger, and only a newer one replaces it. New lists never lose the sample of a sensor that they keep.
5. A sample that isn't refused, and is younger than the latest, is never ignored on account of a stamp that's more than the allowance ahead of the wall clock.
6. Operators are told of every change of status, once, and of none that didn't happen. So someone who starts with every name invalid, and follows only the reported changes, has every parameter's true status after each call, and has every removed name as invalid. Each change starts from the status that they had.
7. Formulas that contain a cycle, or name an unknown input, are never loaded. Lists that are rejected change nothing, not even an age.
8. Stopping the loop and starting it again loses no message or event, and repeats none.
9. Passing over a sample never hides a fault, and never changes which sample a sensor ends up with.

## Other rules
### Lists
- Names are compared exactly, and sensors and formulas share them. A name that's used twice is rejected, but a formula may name an input twice.
- A formula with no inputs is rejected, since it would look fresh forever. A maximum age may be 0, and so may the allowance.
- Loading stops at the first fault. It looks for duplicate names, then at each formula's inputs, and then for a cycle, whose error lists the formulas on it.
- New lists match parameters by name, wherever they stand. A sample that's kept has its stamp, validity and age. A name that changes from sensor to formula, or back, is neither added nor removed. The period and the allowance stay.

### Samples and ages
- A sample that's ahead, within the allowance, keeps its own stamp for telling newer from older. A newer sample replaces the latest, valid or not, and later ones are compared with its stamp.
- A sample with the same stamp as the latest, to the microsecond, is a second copy. It doesn't renew the sample, but if either copy isn't valid, the sample isn't.
- Where ages decide which is newer, the arriving sample's age on arrival has to be less than the latest one's at that moment.
- The wall clock is trusted for a sample's age on arrival. After that it ages by the monotonic clock, but is never younger than the wall clock says. Setting the clock back changes no age and no status by itself.
- If `feed` is held up between reading the clocks, its new sample may look older by that long, but never younger. So where ages decide which is newer, a stall can get that one sample ignored, but can't let an older one in.

### Calls and their changes
- A call that's refused changes nothing, not even an age. Marking, lifting or asking about an unknown name is refused. Lifting a mark that isn't there is no error, and marking or lifting ages the samples even if the mark stays as it was.
- Ticks that were missed aren't made up.
- A call reports the changes from aging first, and then its own, so it can report a parameter going stale and then fresh again. Within each part, a formula comes after its inputs, and nothing passes through another status on the way, even when one mark replaces another. `statuses` also has each formula after its inputs.
- New lists report the names added and those removed, each once and in any order. Their own changes are in two parts. First each removed parameter that isn't yet invalid goes invalid, after its old inputs. Then come the parameters of the new lists whose statuses differ, where an added one counts as having been invalid.
- A formula that's downstream of a mark gets no mark of its own.

### The loop
- It passes on a refusal, and carries on, whatever the reason. That includes a stamp that's out of range, a negative maximum age, and a message that's too big to take in under a memory limit.
- After giving way, it carries on without needing a new message.
- It may pass over a waiting valid sample only if that sensor's next one is also waiting, is valid and newer, and isn't refused, with no mark, lift or lists between them.
- It works in rounds, and takes each sensor's last sample of a round even if a newer one has come since. A round ends early if the changes from such samples take over 10 ms.
- If a sample is refused after others were passed over for it, because the wall clock was set back or a stopped loop's monitor got new lists, those are taken after all, just ahead of it.
