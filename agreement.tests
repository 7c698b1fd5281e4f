// Takes generated steps in a monitor and in the plain model (model.tests), and compares the two.

import tasks
import ./catalog { LoadError }
import ./helpers { PreciseClock, formula, measured }
import ./model { Model, Pick, Wiring }
import ./staleness { Monitor, Period }
import ./tracker { Change, Mark, Status }

// There are few lengths of time, so that ages often land on a maximum, or a microsecond from it.
table Span  | time: Duration {
  zero      | 0s
  micro     | 1us
  nearly    | 999us
  milli     | 1ms
  just_over | 1001us
  second    | 1s
  year      | 8760h
}

type Step =
  | wait(Span)
  // Setting it forward is also how a suspend looks.
  | set_clock(Span, is_back: Bool)
  | tick
  | canceled_tick
  | feed(sensor: Pick, ago: Span, is_valid: Bool)
  // The source's clock is ahead, by the allowance or by more or less.
  | feed_ahead(sensor: Pick, ahead: Span, is_valid: Bool)
  // The name may be a formula's or nobody's, and the stamp may be in the future.
  | feed_carelessly(name: Pick, ahead: Span)
  // Swapping two names can move a sensor, make it a formula, or remove it and add another.
  | reload(max_ages: [Span; 3], wiring: Wiring, swap: (Pick, Pick))
  // The lists get one more formula, and it has this fault.
  | reload_badly(Fault)
  // The name may be a sensor's, a formula's or nobody's.
  | mark(name: Pick, Mark)
  | lift(name: Pick)
  // A name that's picked blindly seldom has a mark to lift.
  | lift_all

type Fault = duplicate_name | no_inputs | unknown_input | cycle

test "the exported calls agree with the model, to the microsecond, on both clocks" (
  max_ages: [Span; 3],
  wiring: Wiring,
  period: Span,
  allowance: Span,
  is_warm: Bool,
  steps: List<Step>,
) with Clock = PreciseClock {} {
  model = Model(max_ages.map(span => span.time), wiring, allowance.time)
  var pair = Pair(model, max(period.time, 1ms))
  pair.expect_to_agree()

  // From a cold start, a short run seldom has a formula that's fresh.
  if is_warm {
    for name in ["p0", "p1", "p2"] { pair.feed(name, 0s, true) }
  }

  for step in steps {
    match step {
      :wait(span) => Clock.skip(span.time)
      :set_clock(span, is_back) => Clock.set_by(if is_back { -span.time } else { span.time })
      :tick => {
        // A test can only sleep for 126 years in all, so most of a very long wait is skipped.
        Clock.skip(max(pair.due - Clock.monotonic() - 1h, 0s))
        pair.tick(is_canceled: false)
      }
      :canceled_tick => pair.tick(is_canceled: true)
      :feed(sensor, ago, is_valid) => pair.feed(pair.sensor(sensor), ago.time, is_valid)
      :feed_ahead(sensor, ahead, is_valid) => pair.feed(pair.sensor(sensor), -ahead.time, is_valid)
      :feed_carelessly(name, ahead) => pair.feed("p{name}", -ahead.time, true)
      :reload(new_ages, new_wiring, (a, b)) => {
        var lists = Model(new_ages.map(span => span.time), new_wiring, allowance.time)
        lists.swap_names("p{a}", "p{b}")
        pair.reload(lists)
      }
      :reload_badly(fault) => pair.reload_badly(fault)
      :mark(name, mark) => pair.set_mark("p{name}", mark)
      :lift(name) => pair.set_mark("p{name}", none)
      :lift_all => for name in pair.model.marks.keys() { pair.set_mark(name, none) }
    }

    pair.expect_to_agree()
  }
}

// A monitor and its model, which take each step together.
type Pair {
  monitor: Monitor,
  model: Model,
  period: Period,
  // The time that the model has aged to, and when the next tick should come.
  aged_at: MonotonicTime,
  due: MonotonicTime,
  // What someone has who follows only the reported changes. Any other name is invalid.
  display: Map<Text, Status> = Map(),
}

fn Pair.new(take model: Model, period: Period) -> Pair {
  monitor = Monitor.load(model.raw_parameters, model.formulas, period, model.allowance)
  Pair { monitor, model, period, aged_at: Clock.monotonic(), due: Clock.monotonic() + period }
}

// Ages the model up to now, and returns the changes.
fn Pair.age_model(edit self) -> List<Change> {
  before = @model.statuses()
  @model.wait(Clock.monotonic() - @aged_at, Clock.now())
  @aged_at = Clock.monotonic()
  @model.changes_since(before)
}

fn Pair.show(edit self, changes: [Change]) {
  for change in changes {
    expect change.previous == (@display.get(change.parameter) else :invalid)
    @display[change.parameter] = change.current
  }
}

// Ages the model and then acts on it. A call's changes have to be those of the one, and then those
// of the other.
fn Pair.expect_aging_and_then(edit self, changes: [Change], act: fn(edit Model)) {
  by_aging = @age_model()
  aged = @model.statuses()
  act(edit @model)
  expect changes.size >= by_aging.size
  @model.expect_changes(changes[..by_aging.size], by_aging)
  @model.expect_changes(changes[by_aging.size..], @model.changes_since(aged))
  @show(changes)
}

fn Pair.sensor(self, pick: Pick) -> Text { @model.raw_parameters[pick % 3].name }

fn Pair.tick(edit self, is_canceled: Bool) {
  start = Clock.monotonic()
  changes = if is_canceled { tasks.limit_waits(0s, () => @monitor.tick()) } else { @monitor.tick() }
  if is_canceled and start < @due {
    expect changes.is_empty() and Clock.monotonic() == start
    return
  }

  sleep = 1ms * max(@due - start, 0s).micros().ceil_div(1000)
  expect Clock.monotonic() == start + sleep
  expected = @age_model()
  @model.expect_changes(changes, expected)
  @show(changes)
  @due = Clock.monotonic() + @period
}

fn Pair.feed(edit self, name: Str, ago: Duration, is_valid: Bool) {
  sample = measured(ago, is_valid)
  if @model.formulas.any(formula => formula.name == name) {
    expect @monitor.feed(name, sample) fails :not_raw(name)
  } else if not @model.raw_parameters.any(raw => raw.name == name) {
    expect @monitor.feed(name, sample) fails :unknown(name)
  } else if ago < -@model.allowance {
    expect @monitor.feed(name, sample) fails :from_the_future(name)
  } else {
    changes = @monitor.feed(name, sample)
    @expect_aging_and_then(changes, (edit model) => model.record(name, sample, Clock.now()))
  }
}

fn Pair.set_mark(edit self, name: Str, mark: Mark?) {
  if not @model.statuses().has(name) {
    expect @monitor.mark_or_lift(name, mark) fails :unknown(name)
    expect @monitor.mark_of(name) fails :unknown(name)
    return
  }

  changes = @monitor.mark_or_lift(name, mark)
  @expect_aging_and_then(changes, (edit model) => {
    if mark is some(it) { model.marks[name] = it } else { _ = model.marks.swap_remove(name) }
  })
}

fn Monitor.mark_or_lift(edit self, name: Str, mark: Mark?) -> List<Change> {
  if mark is some(it) { @mark(name, it) } else { @lift(name) }
}

fn Pair.reload(edit self, lists: Model) {
  reload = @monitor.reload(lists.raw_parameters, lists.formulas)
  by_aging = @age_model()
  aged = @model.statuses()
  old_names = Set.of(aged.keys())
  new_names = Set.of(lists.statuses().keys())
  expect reload.added.sorted() == new_names.difference(old_names).keys().sorted()
  expect reload.removed.sorted() == old_names.difference(new_names).keys().sorted()

  by_removal = reload.removed.sorted()
    .filter(name => aged[name] != :invalid)
    .map(parameter => Change { parameter, previous: aged[parameter], current: :invalid })
  split = by_aging.size + by_removal.size
  expect reload.changes.size >= split
  @model.expect_changes(reload.changes[..by_aging.size], by_aging)
  @model.expect_changes(reload.changes[by_aging.size..split], by_removal)
  @model.reload(lists)
  @model.expect_changes(reload.changes[split..], @model.changes_since(aged))
  @show(reload.changes)
}

fn Pair.reload_badly(edit self, fault: Fault) {
  sensor = @sensor(0)
  (extra, error) = match fault {
    :duplicate_name => (formula(sensor, [sensor]), LoadError.duplicate_name(sensor))
    :no_inputs => (formula("bad", []), LoadError.no_inputs("bad"))
    :unknown_input => (formula("bad", ["x"]), LoadError.unknown_input("bad", "x"))
    :cycle => (formula("bad", [sensor, "bad"]), LoadError.cycle(["bad"]))
  }

  expect @monitor.reload(@model.raw_parameters, @model.formulas + [extra]) fails error
}

fn Pair.expect_to_agree(self) {
  statuses = @model.statuses()
  listed = @monitor.statuses()
  expect listed.size == statuses.size and Map.of_pairs(listed) == statuses
  expect @model.is_in_order(listed.map(((name, _)) => name))
  for name, status in statuses { expect @monitor.status(name) == status }
  for name, _ in statuses { expect @monitor.mark_of(name) == @model.marks.get(name) }
  for raw in @model.raw_parameters { expect @monitor.age(raw.name) == @model.age(raw.name) }
  for name, status in statuses { expect (@display.get(name) else :invalid) == status }
  for name, status in @display { expect statuses.has(name) or status == :invalid }
}
