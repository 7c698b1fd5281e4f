// Tells ground software which telemetry parameters are fresh, stale or invalid.

// A panic would cost the ground software its monitor, so every index has to be proved.
must only panic explicitly

part proofs/display, proofs/passing, proofs/silence

import tasks
import ./catalog { Age, Catalog, Formula, LoadError, ParameterId, RawParameter, is_fault_of }
import ./tracker {
  Allowance, Change, Latest, Mark, Reload, Sample, Status, Tracker, age_after, is_aged, is_newer,
  is_no_better, joined, same_samples_and_marks_same_statuses,
}

// The time between the timer's ticks. A library can't sleep for less than a millisecond.
pub type Period = Duration where it >= 1ms, "the timer's period has to be at least 1 ms"

// Why a sample, a mark or a question was refused. The call that fails changes nothing.
pub type Refusal =
  // No parameter has this name.
  | unknown(Text)
  // This is a formula, and only a raw parameter has samples.
  | not_raw(Text)
  // This parameter's sample is stamped further ahead of the wall clock than the allowance.
  | from_the_future(Text)

Refusal is Shown {
  fn text(self) -> Text {
    match self {
      :unknown(name) => "no parameter is named {name}"
      :not_raw(name) => "{name} is a formula, so it has no samples"
      :from_the_future(name) => "a sample of {name} is stamped with a time in the future"
    }
  }
}

// Keeps the status of every parameter. A status only changes in a call that returns the change.
pub type Monitor {
  tracker: Tracker,
  // The samples' ages are as of this time.
  aged_at: MonotonicTime,
  allowance: Allowance,
  period: Period,
  // It's kept here so that a tick that's canceled and begun again is due at the same time.
  next_tick: MonotonicTime,
}
  // No method, including any that's added later, can lose a sample or any of its age. Only `reload`
  // can change the catalog, and it says for itself what it keeps.
  claim every method except [reload] { has_aged_or_replaced_all(old self, self) }
  // Only an operator's calls can change a mark. New lists say for themselves which they keep.
  claim every method except [mark, lift, set_mark, reload] { @tracker.has_same_marks(old @tracker) }
  // No method can change the timer's period or the allowance.
  claim every method { @period == old @period and @allowance == old @allowance }

// ## Four ways to say that samples age
// Two give the least that a sample can have aged, which is the time on the monotonic clock. The two
// that are exact also need the wall clock's `date`, since that can make a sample older still.

// Each sample has been replaced by a newer one, or else has aged by at least the time that has
// passed. It's the weakest of the four, and so it can hold of `feed` too.
spec fn has_aged_or_replaced_all(before: Monitor, after: Monitor) -> Bool {
  identical(after.tracker.catalog, before.tracker.catalog)
    and after.aged_at >= before.aged_at
    and every id in after.tracker.catalog.order {
      if before.tracker.latest(id) is some(held) {
        after.tracker.latest(id) is some(latest)
          and if latest.sample.measured_at == held.sample.measured_at {
            latest.age >= held.age + (after.aged_at - before.aged_at) and latest.age >= held.age
          } else {
            arrived_newer(latest.sample, held, after.aged_at - before.aged_at, before.allowance)
          }
      }
    }
}

// No sample has come or gone, and each has aged by at least the time that has passed.
spec fn has_aged_all_at_least(before: Monitor, after: Monitor) -> Bool {
  identical(after.tracker.catalog, before.tracker.catalog)
    and every id in after.tracker.catalog.order {
      match before.tracker.latest(id) {
        some(held) => after.tracker.latest(id) is some(latest)
          and latest.sample == held.sample
          and latest.age >= held.age + (after.aged_at - before.aged_at)
        none => after.tracker.latest(id) is none
      }
    }
}

// The parameter looks no better than it did. It has the same sample, if any, and that's older by
// just the time that has passed, or else is just as old as the wall clock's `date` says.
spec fn has_aged_one_exactly(
  before: Monitor,
  after: Monitor,
  id: ParameterId,
  date: Moment,
) -> Bool {
  is_no_better(after.tracker.status(id), before.tracker.status(id))
    and is_aged(
      after.tracker.latest(id),
      before.tracker.latest(id),
      after.aged_at - before.aged_at,
      date,
    )
}

// Each sensor has the sample, if any, that a sensor of its name had before, aged in just that way.
// It's the only one of the four that holds across new lists, in which ids mean something else.
spec fn has_aged_by_name_exactly(before: Monitor, after: Monitor, date: Moment) -> Bool {
  every id in after.tracker.catalog.order {
    if after.tracker.catalog.is_raw(id) {
      held = before.tracker.latest_of(after.tracker.catalog.parameter(id).name)
      is_aged(after.tracker.latest(id), held, after.aged_at - before.aged_at, date)
    }
  }
}

// ## Exactly what a call does, if it ages the samples and then acts
// Each says that its changes split in two: every change that aging made, and then every change that
// the act made. `aged` is the tracker in between. It leaves no room for made-up changes, since its
// samples and marks are fixed, and so are its statuses (`same_samples_and_marks_same_statuses`).

// The samples were aged up to the clock's time, which left `aged`, and made these changes.
spec fn has_aged_first(before: Monitor, after: Monitor, aged: Tracker, changes: [Change]) -> Bool {
  has_read_clock(after.aged_at)
    and (any Clock.now returned date {
      aged.has_aged(before.tracker, after.aged_at - before.aged_at, date)
    })
    and aged.has_reported(changes, before.tracker)
}

// Then the sample was recorded, as having arrived when the wall clock was last read.
spec fn has_fed(
  before: Monitor,
  after: Monitor,
  name: Str,
  sample: Sample,
  changes: [Change],
) -> Bool {
  after.tracker.catalog.find(name) is some(id)
    and last Clock.now returned arrival
    and any split in 0..=changes.size {
      any aged: Tracker {
        has_aged_first(before, after, aged, changes[..split])
          and after.tracker.has_recorded(aged, id, on_arrival(sample, arrival), after.allowance)
          and after.tracker.has_reported(changes[split..], aged)
      }
    }
}

// Then the samples were moved to the new lists.
spec fn has_reloaded(before: Monitor, after: Monitor, removed: [Text], changes: [Change]) -> Bool {
  any split in 0..=changes.size {
    any aged: Tracker {
      has_aged_first(before, after, aged, changes[..split])
        and after.tracker.has_kept_samples(aged)
        and after.tracker.has_reported_reload(changes[split..], removed, aged)
    }
  }
}

// Then the name got this mark, or none.
spec fn has_set_mark(
  before: Monitor,
  after: Monitor,
  name: Str,
  mark: Mark?,
  changes: [Change],
) -> Bool {
  after.tracker.catalog.find(name) is some(id) and any split in 0..=changes.size {
    any aged: Tracker {
      has_aged_first(before, after, aged, changes[..split])
        and after.tracker.has_marked(aged, id, mark)
        and after.tracker.has_reported(changes[split..], aged)
    }
  }
}

// ## Other terms of the claims
// The sample arrived during the call, and was newer than `held`, once that had aged.
spec fn arrived_newer(
  sample: Sample,
  held: Latest,
  elapsed: Duration,
  allowance: Allowance,
) -> Bool {
  last Clock.now returned arrival
    and any Clock.now returned date {
      is_newer(
        on_arrival(sample, arrival),
        held.sample.measured_at,
        age_after(held, elapsed, date),
        allowance,
      )
    }
}

// No sensor looks fresh on a sample that the wall clock showed, during the call, to have been
// stamped or to have arrived more than its maximum age ago.
spec fn trusts_no_old_sample(tracker: Tracker) -> Bool {
  any Clock.now returned date {
    every id in tracker.catalog.order {
      if tracker.catalog.parameter(id).source is :sensor(max_age) and tracker.status(id) is :fresh {
        tracker.latest(id) is some(latest)
          and date - latest.sample.measured_at <= max_age
          and date - latest.arrived_at <= max_age
      }
    }
  }
}

// A sample starts out as old as the wall clock says, or at 0 if it's stamped ahead.
spec fn on_arrival(sample: Sample, date: Moment) -> Latest {
  age = if sample.measured_at > date { 0s } else { date - sample.measured_at }
  Latest { sample, arrived_at: date, age }
}

spec fn is_as_new(latest: Latest?, sample: Sample) -> Bool {
  latest is some(held) and held.sample.measured_at >= sample.measured_at
}

// The monotonic clock gave this time during the call.
spec fn has_read_clock(time: MonotonicTime) -> Bool {
  any Clock.monotonic returned now { now == time }
}

spec fn was_cut_short() -> Bool { sleep_through returned false }

// ## The calls
// Checks and loads the parameters, which all start out invalid. Formulas may be in any order.
// `allowance` is how far ahead of the wall clock a sample's stamp may be.
export fn Monitor.load(
  raw_parameters: [RawParameter],
  formulas: [Formula],
  period: Period,
  allowance: Allowance,
) -> Monitor fails LoadError {
  claim if succeeds { result.tracker.catalog.matches(raw_parameters, formulas) }
  claim if fails error { is_fault_of(error, raw_parameters, formulas) }
  claim if succeeds {
    every id in result.tracker.catalog.order {
      result.tracker.status(id) is :invalid
        and result.tracker.latest(id) is none
        and result.tracker.mark(id) is none
    }
  }

  claim if succeeds {
    last Clock.monotonic returned now
      and result.aged_at == now
      and result.allowance == allowance
      and result.period == period
      and result.next_tick == now + period
  }

  tracker = Tracker(Catalog.load(raw_parameters, formulas))
  now = Clock.monotonic()
  Monitor { tracker, aged_at: now, allowance, period, next_tick: now + period }
}

// Sleeps until the timer's next tick, ages the samples, and returns the changes. Call it in a loop.
//
// To feed in a sample while it's asleep, drop its future, as `select!` does. That changes nothing,
// and doesn't put the tick off.
export fn Monitor.tick(edit self) waits -> List<Change> {
  claim was_cut_short() or trusts_no_old_sample(@tracker)
  claim @tracker.has_reported(result, old @tracker)
  claim has_aged_all_at_least(old self, self)
  claim was_cut_short()
    or any Clock.now returned date {
      every id in @tracker.catalog.order { has_aged_one_exactly(old self, self, id, date) }
    }

  // Unless its sleep is cut short, it ages the samples up to a time that it read after any sleep.
  claim if was_cut_short() {
    identical(self, old self) and result.is_empty()
  } else {
    has_read_clock(@aged_at)
  }

  claim after sleep_through returned true { has_read_clock(@aged_at) }
  claim before sleep_through { Clock.now never called }  // So the date is from after it too.

  // It sleeps for just the time that's left, and the next tick is due a period after this one.
  claim sleep_through.calls.size <= 1
  claim before sleep_through(time) {
    last Clock.monotonic returned now and time == old @next_tick - now
  }

  claim sleep_through called or any Clock.monotonic returned now { now >= old @next_tick }
  claim was_cut_short() or last Clock.monotonic returned now and @next_tick == now + @period

  remaining = @next_tick - Clock.monotonic()
  if remaining > 0s and not sleep_through(remaining) { return [] }

  changes = @catch_up(read_clocks())

  // The period starts after the work, or slow ticks could follow each other with no sleep between
  // them, and leave no room for a sample.
  @next_tick = Clock.monotonic() + @period
  changes
}

// Feeds in a raw parameter's sample, which replaces the one before it only if it's newer. Stamps
// say which is, unless the one before is now more than the allowance ahead of the wall clock. Then
// the younger is.
//
// It first ages all the samples, so that a formula can't turn fresh on an input that has expired
// unnoticed. It returns the changes that this makes, and then those that the new sample makes.
export fn Monitor.feed(edit self, name: Str, sample: Sample) -> List<Change> fails Refusal {
  // It's refused for just these reasons, and then nothing changes.
  claim match @tracker.catalog.find(name) {
    none => fails :unknown(name)
    some(id) if not @tracker.catalog.is_raw(id) => fails :not_raw(name)
    some(_) => last Clock.now returned arrival
      and if sample.measured_at - arrival > @allowance {
        fails :from_the_future(name)
      } else {
        succeeds
      }
  }

  claim if fails { identical(self, old self) }

  // Otherwise this says exactly what becomes of every sample, mark and status, and what's returned.
  claim if succeeds { has_fed(old self, self, name, sample, result) }

  // That leaves out the timer, which is never put off, and the order in which the clocks are read.
  // The sample's age is counted from no later than when the wall clock was last read.
  claim @next_tick == old @next_tick
  claim after Clock.monotonic returned _ { Clock.now called }
  claim Clock.monotonic.calls.size <= 1

  // The other five follow from those above. Each says for itself that some harm can't happen, in
  // case `has_fed` has a rule wrong. First, no sensor is left fresh on an old sample.
  claim if succeeds { trusts_no_old_sample(@tracker) }

  // A first sample is kept, and so is one with a later stamp.
  claim if succeeds {
    @tracker.catalog.find(name) is some(id)
      and (is_as_new((old @tracker).latest(id), sample) or @tracker.latest(id)?.sample == sample)
  }

  // No stamp that's further ahead than the allowance can shut out a younger sample.
  claim if succeeds {
    @tracker.catalog.find(name) is some(id)
      and @tracker.latest(id) is some(latest)
      and last Clock.now returned arrival
      and if latest.sample.measured_at - arrival > @allowance {
        latest.age <= on_arrival(sample, arrival).age
      }
  }

  // It touches no other raw parameter, but to age its sample.
  claim fails
    or any Clock.now returned date {
      every id in @tracker.catalog.order {
        if @tracker.catalog.is_raw(id) and @tracker.catalog.find(name) != id {
          has_aged_one_exactly(old self, self, id, date)
        }
      }
    }

  // A sample that isn't newer doesn't renew its own parameter either.
  claim if @tracker.catalog.find(name) is some(id)
      and (old @tracker).latest(id) is some(held)
      and not arrived_newer(sample, held, @aged_at - old @aged_at, @allowance) {
    is_no_better(@tracker.status(id), (old @tracker).status(id))
      and @tracker.latest(id) is some(latest)
      and latest.sample.measured_at == held.sample.measured_at
      and latest.age >= held.age + (@aged_at - old @aged_at)
      and latest.age >= held.age
  }

  id = @find_raw(name)
  now = read_clocks()

  // This reads the wall clock again, so that a stall before the monotonic clock was read is counted
  // in the new sample's age.
  arrived_at = Clock.now()
  if sample.measured_at - arrived_at > @allowance { fail :from_the_future(name) }
  arrived = Latest { sample, arrived_at, age: max(arrived_at - sample.measured_at, 0s) }
  expired = @catch_up(now)
  joined(expired, @tracker.record(id, arrived, @allowance))
}

// Whether a caller that's behind can leave `sample` out, and feed in just `next`, which is the same
// sensor's next one. Both have to be valid, `next` has to be newer, and `feed` would refuse
// neither. It's false while the sensor's latest stamp is more than the allowance ahead of the wall
// clock.
export fn Monitor.can_pass_over(self, name: Str, sample: Sample, next: Sample) -> Bool {
  claim match @tracker.catalog.find(name) {
    none => not result
    some(id) => last Clock.now returned date
      and result == @tracker.can_pass_over(id, sample, next, date, @allowance)
  }

  // No fault is left out, and nor is a sample that would be refused.
  claim if result {
    sample.is_valid
      and @tracker.catalog.find(name) is some(id)
      and @tracker.catalog.is_raw(id)
      and last Clock.now returned date
      and sample.measured_at - date <= @allowance
      and next.measured_at - date <= @allowance
  }

  id = @tracker.catalog.find(name) else return false
  @tracker.can_pass_over(id, sample, next, Clock.now(), @allowance)
}

// Replaces both lists, which are checked as `load` checks them. If they're rejected, nothing
// changes. A sensor that's a sensor in both keeps its sample, under its new maximum age, and any
// name that's in both keeps its mark.
//
// It returns the names that it added and removed, and the changes in three parts: those from aging
// the samples under the old lists, the removed parameters going invalid, and then those of the
// parameters in the new lists. An added parameter counts as having been invalid.
export fn Monitor.reload(edit self, raw_parameters: [RawParameter], formulas: [Formula]) -> Reload
    fails LoadError {
  // The lists really have the fault that they're rejected for, and then nothing changes.
  claim if fails error { is_fault_of(error, raw_parameters, formulas) }
  claim if fails { identical(self, old self) }

  // Otherwise they're in force, and this says exactly what becomes of the samples, and what changes
  // are returned.
  claim if succeeds { @tracker.catalog.matches(raw_parameters, formulas) }
  claim if succeeds { has_reloaded(old self, self, result.removed, result.changes) }

  // That leaves out the timer, the marks and the names. No name that it keeps loses its mark, and
  // no other has one.
  claim @next_tick == old @next_tick
  claim if succeeds { @tracker.has_kept_marks(old @tracker) }
  claim if succeeds {
    @tracker.catalog.has_only_here(result.added, old @tracker.catalog)
      and (old @tracker.catalog).has_only_here(result.removed, @tracker.catalog)
  }

  // These follow from those above, and are about the harm. No sensor is left fresh on an old
  // sample, and none that it keeps loses its sample or any of its age.
  claim if succeeds { trusts_no_old_sample(@tracker) }
  claim fails or any Clock.now returned date { has_aged_by_name_exactly(old self, self, date) }

  // Long lists take a while to check, so the clocks are read afterward.
  catalog = Catalog.load(raw_parameters, formulas)
  expired = @catch_up(read_clocks())
  Reload { added, removed, changes } = @tracker.reload(catalog)
  Reload { added, removed, changes: joined(expired, changes) }
}

// Marks a sensor or a formula, in place of any mark that it has. Until that's lifted, it looks no
// better than the mark, and nor does anything that's computed from it.
//
// It first ages all the samples. It returns the changes that this makes, and then the mark's.
export fn Monitor.mark(edit self, name: Str, mark: Mark) -> List<Change> fails Refusal {
  claim if @tracker.catalog.find(name) is none { fails :unknown(name) } else { succeeds }
  claim if fails { identical(self, old self) }
  claim if succeeds { has_set_mark(old self, self, name, mark, result) }
  claim @next_tick == old @next_tick
  claim if succeeds { trusts_no_old_sample(@tracker) }
  claim has_aged_all_at_least(old self, self)

  @set_mark(name, mark)
}

// Lifts a parameter's mark, if it has one.
//
// It first ages all the samples, so that nothing can turn fresh on a sample that has expired
// unnoticed. It returns the changes that this makes, and then those of lifting the mark.
export fn Monitor.lift(edit self, name: Str) -> List<Change> fails Refusal {
  claim if @tracker.catalog.find(name) is none { fails :unknown(name) } else { succeeds }
  claim if fails { identical(self, old self) }
  claim if succeeds { has_set_mark(old self, self, name, none, result) }
  claim @next_tick == old @next_tick
  claim if succeeds { trusts_no_old_sample(@tracker) }
  claim has_aged_all_at_least(old self, self)

  @set_mark(name, none)
}

// Returns a parameter's own mark, or none if it has none, even if it's downstream of one.
export fn Monitor.mark_of(self, name: Str) -> Mark? fails Refusal {
  claim if @tracker.catalog.find(name) is some(id) {
    succeeds and result == @tracker.mark(id)
  } else {
    fails :unknown(name)
  }

  @tracker.mark(@find(name))
}

// Returns a parameter's status, as it was last reported.
export fn Monitor.status(self, name: Str) -> Status fails Refusal {
  claim if @tracker.catalog.find(name) is some(id) {
    succeeds and result == @tracker.status(id)
  } else {
    fails :unknown(name)
  }

  // The claims about new lists go by `status_of`, so this holds it to what a caller sees.
  claim @tracker.status_of(name) == if succeeds { result } else { :invalid }

  @tracker.status(@find(name))
}

// Returns how old a raw parameter's latest sample was when the samples were last aged, or none if
// it has had none.
export fn Monitor.age(self, name: Str) -> Age? fails Refusal {
  claim match @tracker.catalog.find(name) {
    none => fails :unknown(name)
    some(id) if not @tracker.catalog.is_raw(id) => fails :not_raw(name)
    some(id) => succeeds and result == @tracker.latest(id)?.age
  }

  @tracker.latest(@find_raw(name))?.age
}

// Returns every parameter's name and status, with each formula after its inputs.
export fn Monitor.statuses(self) -> List<(Text, Status)> {
  claim result.size == @tracker.catalog.order.size
  claim every at, id in @tracker.catalog.order {
    @tracker.catalog.find(result[at].0) == id and result[at].1 == @tracker.status(id)
  }

  @tracker.catalog.order.map(id => (@tracker.catalog.parameter(id).name, @tracker.status(id)))
}

fn Monitor.find(self, name: Str) -> ParameterId fails Refusal {
  @tracker.catalog.find(name) else fail :unknown(name)
}

fn Monitor.find_raw(self, name: Str) -> ParameterId fails Refusal {
  id = @find(name)
  if not @tracker.catalog.is_raw(id) { fail :not_raw(name) }
  id
}

fn Monitor.set_mark(edit self, name: Str, mark: Mark?) -> List<Change> fails Refusal {
  claim if @tracker.catalog.find(name) is none { fails :unknown(name) } else { succeeds }
  claim if succeeds { has_set_mark(old self, self, name, mark, result) }
  claim if succeeds { trusts_no_old_sample(@tracker) }
  claim has_aged_all_at_least(old self, self)

  id = @find(name)
  expired = @catch_up(read_clocks())
  joined(expired, @tracker.set_mark(id, mark))
}

// Ages the samples by the time that has passed since they were last aged.
fn Monitor.catch_up(edit self, now: Readings) -> List<Change> {
  elapsed = Age.of(now.monotonic - @aged_at) else panic("the monotonic clock never goes back")
  @aged_at = now.monotonic
  @tracker.advance(elapsed, now.date)
}

data Readings { date: Moment, monotonic: MonotonicTime }

// The wall clock is read first. In the other order, a stall between the two readings would be
// counted twice in every sample's age: now by the wall clock, and next time by the monotonic one.
fn read_clocks() -> Readings {
  date = Clock.now()
  Readings { date, monotonic: Clock.monotonic() }
}

// Returns false if the sleep was cut short. Claims can ask about this, but not about `tasks.sleep`.
fn sleep_through(time: Duration) -> Bool { tasks.sleep(time) is :woke }
