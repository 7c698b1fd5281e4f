// Proves that passing over a sample changes nothing, once the sensor's next one has been taken.

part of staleness

// Returns the tracker that takes both samples, and the one that passes over the first. In between,
// any time passes, and the wall clock may be set to any date. Only the prover uses this.
pub fn take_and_pass_over(
  tracker: Tracker,
  id: ParameterId,
  first: Latest,
  elapsed: Age,
  date: Moment,
  next: Latest,
  allowance: Allowance,
) -> (Tracker, Tracker) {
  require tracker.catalog.has(id)
  require tracker.can_pass_over(id, first.sample, next.sample, first.arrived_at, allowance)
  require next.sample.measured_at - next.arrived_at <= allowance  // It isn't refused.

  // Every sensor ends up with the same sample, at the same age, and every status is the same.
  claim every other in tracker.catalog.order { result.0.latest(other) == result.1.latest(other) }
  claim every other in tracker.catalog.order { result.0.status(other) == result.1.status(other) }

  var taking = tracker
  _ = taking.record(id, first, allowance)
  _ = taking.advance(elapsed, date)
  _ = taking.record(id, next, allowance)

  var passing = tracker
  _ = passing.advance(elapsed, date)
  _ = passing.record(id, next, allowance)

  proof same_samples_and_marks_same_statuses(taking, passing)
  (taking, passing)
}
