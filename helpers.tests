// What the tests share. The model uses none of it.

import ./catalog { Age, Formula, RawParameter }
import ./tracker { Change, Sample }

pub fn raw(name: Str, max_age: Age = 1s) -> RawParameter { RawParameter { name, max_age } }

pub fn formula(name: Str, inputs: [Text]) -> Formula { Formula { name, inputs } }

pub fn measured(ago: Duration, is_valid: Bool = true) -> Sample {
  Sample { measured_at: Clock.now() - ago, is_valid }
}

pub fn live() -> Sample { measured(0s) }

// Returns a line for each change, such as "volts fresh>stale".
pub fn describe(changes: [Change]) -> List<Text> {
  changes.map(change => "{change.parameter} {change.previous.name}>{change.current.name}")
}

// A test's sleeps are rounded up to whole milliseconds, so this adds to the simulated clocks.
pub shared type PreciseClock {
  // Time that has passed on both clocks, besides what was slept.
  pub skipped: Duration = 0s,
  // How far the wall clock has been set, forward or back.
  pub offset: Duration = 0s,
  // How long the thread is held up after each of its next readings of either clock.
  pub stalls: List<Duration> = [],
}

pub PreciseClock is Clock {
  fn now(edit self) -> Moment { Clock.now() + @read_skipped() + @offset }
  fn monotonic(edit self) -> MonotonicTime { Clock.monotonic() + @read_skipped() }
  fn monotonic_micros(edit self) -> Int { Clock.monotonic_micros() + @read_skipped().micros() }
}

fn PreciseClock.read_skipped(edit self) -> Duration {
  reading = @skipped
  if not @stalls.is_empty() { @skipped += @stalls.remove(0) }
  reading
}

pub fn PreciseClock.stall_after(edit self, readings: Int, time: Duration) {
  @stalls = List.filled(readings - 1, 0s) + [time]
}

pub fn PreciseClock.skip(edit self, time: Duration) { @skipped += time }

pub fn PreciseClock.set_by(edit self, time: Duration) { @offset += time }
