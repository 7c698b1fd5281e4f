// Examples of each exported call. agreement.tests compares those calls with a model.

import clock { FakeClock }
import sim
import tasks
import time as dates
import ./helpers { PreciseClock, describe, formula, live, measured, raw }

// ## The monitors that the tests start with
// Each formula is listed after its inputs.
data Lists { sensors: List<RawParameter>, formulas: List<Formula> }

const two_sensors = Lists {
  sensors: [raw("volts", 2s), raw("amps", 5s)],
  formulas: [formula("power", ["volts", "amps"]), formula("margin", ["power"])],
}

// This suits the tests of stamps, where a second sensor would only expire along the way.
const one_sensor = Lists { sensors: [raw("volts", 2s)], formulas: [formula("margin", ["volts"])] }

// No sensor has a sample yet. The timer's period is 1 s.
fn cold_monitor(lists: Lists = two_sensors, allowance: Allowance = 50ms) -> Monitor {
  Monitor.load(lists.sensors, lists.formulas, 1s, allowance)
}

// Each sensor has a valid sample that's stamped with the wall clock's time, so everything is fresh.
fn warm_monitor(lists: Lists = two_sensors, allowance: Allowance = 50ms) -> Monitor {
  var monitor = cold_monitor(lists, allowance)
  changes = lists.sensors.flat_map(sensor => monitor.feed(sensor.name, live()))
  expect changes.map(change => (change.parameter, change.current)) == monitor.statuses()
  expect monitor.is_all(:fresh, lists)
  monitor
}

// Whether it has just the parameters of these lists, all with this status.
fn Monitor.is_all(self, status: Status, lists: Lists = two_sensors) -> Bool {
  names = lists.sensors.map(sensor => sensor.name) + lists.formulas.map(formula => formula.name)
  @statuses() == names.map(name => (name, status))
}

// Describes the changes of these parameters, in this order, which all take the same step.
fn all_go(names: [Text], step: Str) -> List<Text> { names.map(name => "{name} {step}") }

// In `two_sensors`, a parameter and what's downstream of it.
const from_volts: List<Text> = ["volts", "power", "margin"]
const from_power: List<Text> = ["power", "margin"]

// All of `one_sensor`.
const both: List<Text> = ["volts", "margin"]

fn pass(time: Duration) { expect tasks.sleep(time) is :woke }

// ## Samples
test "statuses and ages are read by name" {
  var monitor = cold_monitor()
  expect describe(monitor.feed("volts", measured(1s))) == ["volts invalid>fresh"]
  expect monitor.status("volts") == :fresh and monitor.status("power") == :invalid
  expect monitor.age("volts") == 1s and monitor.age("amps") is none
  expect monitor.statuses()
    == [("volts", :fresh), ("amps", :invalid), ("power", :invalid), ("margin", :invalid)]
}

test "a formula doesn't turn fresh on an input that expired unnoticed" {
  var monitor = cold_monitor()
  _ = monitor.feed("volts", live())
  pass(3s)
  expect describe(monitor.feed("amps", live()))
    == ["volts fresh>stale", "amps invalid>fresh"] + all_go(from_power, "invalid>stale")
}

test "a gap is reported even if the sample that ends it is the first to notice" {
  var monitor = warm_monitor()
  pass(3s)
  expect describe(monitor.feed("volts", live()))
    == all_go(from_volts, "fresh>stale") + all_go(from_volts, "stale>fresh")
}

test "a delayed sample counts only if it was measured after the latest" {
  var monitor = warm_monitor()
  pass(4s)
  _ = monitor.feed("amps", measured(5s, is_valid: false))
  expect monitor.status("amps") == :fresh
  _ = monitor.feed("amps", measured(3s, is_valid: false))
  expect monitor.status("amps") == :invalid and monitor.age("amps") == 3s
}

test "a bad name or time is refused, and no change is lost with it" {
  var monitor = warm_monitor(allowance: 0s)
  pass(3s)
  expect monitor.feed("watts", live()) fails :unknown("watts")
  expect monitor.feed("power", live()) fails :not_raw("power")
  expect monitor.feed("volts", measured(each(-1us, -24h * 365))) fails :from_the_future("volts")
  expect monitor.status("watts") fails :unknown("watts")
  expect monitor.age("power") fails :not_raw("power")
  expect describe(monitor.feed("amps", live())) == all_go(from_volts, "fresh>stale")
}

test "each error names the parameter" {
  expect "{Refusal.unknown("watts")}" == "no parameter is named watts"
  expect "{Refusal.not_raw("power")}" == "power is a formula, so it has no samples"
  expect "{Refusal.from_the_future("x")}" == "a sample of x is stamped with a time in the future"
}

test "setting the wall clock back doesn't affect an age" with Clock = FakeClock.new() {
  var monitor = warm_monitor(allowance: 0s)
  Clock.jump_after(1s, -1h)
  pass(3s)
  expect describe(monitor.feed("amps", live())) == all_go(from_volts, "fresh>stale")
}

test "setting the wall clock forward ages every sample, until a new one replaces it"
    with Clock = FakeClock.new() {
  var monitor = warm_monitor(allowance: 0s)
  Clock.jump_after(1s, 1h)
  pass(3s)
  expect describe(monitor.feed("amps", live()))
    == all_go(["volts", "amps", "power", "margin"], "fresh>stale") + ["amps stale>fresh"]
  expect describe(monitor.feed("volts", live())) == all_go(from_volts, "stale>fresh")
}

test "after the wall clock is set back, a live sample counts at once" with Clock = FakeClock.new() {
  var monitor = warm_monitor(allowance: 0s)
  Clock.jump_after(1s, -1h)
  pass(3s)
  expect monitor.feed("volts", measured(-1h)) fails :from_the_future("volts")
  expect describe(monitor.feed("volts", live()))
    == all_go(from_volts, "fresh>stale") + all_go(from_volts, "stale>fresh")
  pass(1h)
  _ = monitor.feed("volts", live())
  expect monitor.status("volts") == :fresh
}

test "a sample that expired while the machine was suspended is stale" with Clock = FakeClock.new() {
  var monitor = warm_monitor()

  // Only the wall clock counts the time that a machine spends suspended.
  Clock.jump_after(500ms, 8h)
  expect describe(monitor.tick()) == all_go(["volts", "amps", "power", "margin"], "fresh>stale")
  expect monitor.age("volts") == 8h + 1s
}

test "a sensor that repeats one sample goes stale" {
  var monitor = warm_monitor()
  stuck = live()
  pass(2s)
  expect monitor.feed("volts", stuck).is_empty()
  pass(1s)
  expect describe(monitor.feed("volts", stuck)) == all_go(from_volts, "fresh>stale")
}

// ## The timer
test "the timer notices a silent sensor, at the first tick past its maximum age" {
  var monitor = warm_monitor()
  start = Clock.monotonic()
  reports = List.filled_by(6, _ => describe(monitor.tick()))
  expect reports == [[], [], all_go(from_volts, "fresh>stale"), [], [], ["amps fresh>stale"]]
  expect Clock.monotonic() - start == 6s and monitor.age("volts") == 6s
}

test "a tick that's overdue doesn't sleep, and the ticks that were missed aren't made up" {
  var monitor = warm_monitor()
  pass(1m)
  start = Clock.monotonic()
  expect describe(monitor.tick()) == all_go(["volts", "amps", "power", "margin"], "fresh>stale")
  expect Clock.monotonic() == start
  expect monitor.tick().is_empty() and Clock.monotonic() == start + 1s
}

test "a tick that's cut short changes nothing, and isn't put off" {
  var monitor = warm_monitor()
  _ = [monitor.tick(), monitor.tick()]
  start = Clock.monotonic()
  for _ in 0..3 {
    expect tasks.limit_waits(300ms, () => monitor.tick()).is_empty()
  }

  expect monitor.status("volts") == :fresh
  expect describe(monitor.tick()) == all_go(from_volts, "fresh>stale")
  expect Clock.monotonic() == start + 1s
}

test "however late the timer wakes or is cut short, each change is reported once" {
  var monitor = warm_monitor()
  var changes = List<Change>()
  simulate(() => {
    for _ in 0..4 {
      changes += tasks.limit_waits(500ms * Sim.below(4), () => monitor.tick())
    }
  })

  pass(6s)
  changes += monitor.tick()
  expect changes.map(change => change.parameter).sorted() == ["amps", "margin", "power", "volts"]
  expect changes.all(change => change.previous == :fresh and change.current == :stale)
}

// ## Times that are finer than a millisecond, and stalls between readings of the clocks
test "a silent sensor goes stale on time, however busy the downlink" with Clock = PreciseClock {} {
  gap = each(1us, 7us, 999us, 1001us)
  raw_parameters = [raw("silent", 3ms), raw("busy", 3ms)]
  var monitor = Monitor.load(raw_parameters, [formula("figure", ["silent"])], 1s, 0s)
  for name in ["silent", "busy"] { _ = monitor.feed(name, live()) }
  for count in 1..=3ms / gap {
    Clock.skip(gap)
    expect monitor.feed("busy", live()).is_empty() and monitor.age("silent") == gap * count
  }

  Clock.skip(gap)
  expect describe(monitor.feed("busy", live())) == ["silent fresh>stale", "figure fresh>stale"]
}

test "names differ by their case, and a maximum age of 0 lasts less than a microsecond"
    with Clock = PreciseClock {} {
  var monitor = Monitor.load([raw("volts", 0s), raw("Volts", 2s)], [], 100ms, 50ms)
  expect describe(monitor.feed("volts", live())) == ["volts invalid>fresh"]
  expect monitor.status("Volts") == :invalid
  Clock.skip(1us)
  expect describe(monitor.feed("Volts", live())) == ["volts fresh>stale", "Volts invalid>fresh"]
  expect monitor.feed("VOLTS", live()) fails :unknown("VOLTS")
}

test "a sample isn't younger for a stall between clock readings" with Clock = PreciseClock {} {
  var monitor = cold_monitor()
  sample = live()
  Clock.stall_after(each(1..=3), 3s)
  _ = monitor.feed("volts", sample)

  // The wall clock mustn't be what makes up for the stall.
  Clock.set_by(-1h)
  _ = monitor.tick()
  expect monitor.status("volts") == :stale
  expect monitor.age("volts") is some(age) and age >= 3s
}

type AgingCall = tick | feed | reload | mark | lift

test "a stall in any call isn't lost or counted twice in the samples that are already held"
    with Clock = PreciseClock {} {
  var monitor = warm_monitor()
  start = Clock.monotonic()
  sample = live()
  Clock.stall_after(each(1..=4), 3s)
  _ = match each(AgingCall.all) {
    :tick => monitor.tick()
    :feed => monitor.feed("volts", sample)
    :reload => monitor.reload(two_sensors.sensors, two_sensors.formulas).changes
    :mark => monitor.mark("amps", :stale)
    :lift => monitor.lift("amps")
  }

  // Once the wall clock is set back, it can't be what makes up for the stall.
  Clock.set_by(each(0s, -1h))
  _ = monitor.tick()
  expect monitor.age("amps") == Clock.monotonic() - start
}

// ## Clocks that disagree
fn today_at(time: Str) -> Moment { dates.parse("2027-03-01T{time}Z") else panic("not a time") }

fn stamped(time: Str, is_valid: Bool = true) -> Sample {
  Sample { measured_at: today_at(time), is_valid }
}

// Returns how far the wall clock has to be set to show this time.
fn until(time: Str) -> Duration { today_at(time) - Clock.now() }

test "a sample may be ahead by the allowance, and no more" with Clock = PreciseClock {} {
  Clock.set_by(until("12:00:00"))
  var monitor = cold_monitor(one_sensor)
  expect monitor.feed(
    "volts",
    stamped("12:00:00.050001", each(true, false)),
  ) fails :from_the_future("volts")
  expect monitor.is_all(:invalid, one_sensor) and monitor.age("volts") is none
  expect describe(monitor.feed("volts", stamped("12:00:00.050"))) == all_go(both, "invalid>fresh")
  expect monitor.age("volts") == 0s
}

test "a sample that's ahead ages from its arrival, through a suspend too"
    with Clock = PreciseClock {} {
  (silence, report) = each((2s, List<Text>()), (2s + 1us, all_go(both, "fresh>stale")))
  suspended = each(0s, 1s)
  Clock.set_by(until("12:00:00"))
  var monitor = cold_monitor(one_sensor)
  _ = monitor.feed("volts", stamped("12:00:00.050"))
  Clock.skip(silence - suspended)
  Clock.set_by(suspended)
  expect describe(monitor.tick()) == report
  expect monitor.age("volts") == silence
}

test "a fault report that's 1 ms ahead is heard, unless the allowance is 0"
    with Clock = PreciseClock {} {
  allowance = each(50ms, 0s)
  Clock.set_by(until("12:00:00"))
  var monitor = cold_monitor(one_sensor, allowance)
  _ = monitor.feed("volts", stamped("12:00:00"))
  Clock.skip(100ms)
  fault = stamped("12:00:00.101", is_valid: false)
  if allowance == 0s {
    expect monitor.feed("volts", fault) fails :from_the_future("volts")
    expect monitor.is_all(:fresh, one_sensor)
  } else {
    expect describe(monitor.feed("volts", fault)) == all_go(both, "fresh>invalid")
  }
}

test "a sample that's ahead keeps its own stamp" with Clock = PreciseClock {} {
  Clock.set_by(until("12:00:00"))
  var monitor = cold_monitor(one_sensor)
  _ = monitor.feed("volts", stamped("12:00:00.040"))
  Clock.skip(10ms)
  expect monitor.feed("volts", stamped("12:00:00.010", is_valid: false)).is_empty()
  Clock.skip(10ms)
  expect monitor.feed("volts", stamped("12:00:00.040")).is_empty()
  expect monitor.is_all(:fresh, one_sensor) and monitor.age("volts") == 20ms
}

test "a source whose clock is 2 ms ahead is heard for a whole pass" with Clock = PreciseClock {} {
  var monitor = cold_monitor(one_sensor)
  expect describe(monitor.feed("volts", measured(-2ms))) == all_go(both, "invalid>fresh")
  for _ in 1..24_000 {
    Clock.skip(2500us)
    expect monitor.feed("volts", measured(-2ms)).is_empty() and monitor.age("volts") == 0s
  }
}

test "a sensor is heard again once the wall clock is put right" with Clock = PreciseClock {} {
  Clock.set_by(until("13:00:00"))
  var monitor = warm_monitor(one_sensor)
  Clock.skip(3s)
  Clock.set_by(until("12:00:03"))
  expect describe(monitor.feed("volts", stamped("12:00:03")))
    == all_go(both, "fresh>stale") + all_go(both, "stale>fresh")
  expect monitor.age("volts") == 0s
  expect monitor.feed("volts", stamped("12:00:02", is_valid: false)).is_empty()
  expect monitor.is_all(:fresh, one_sensor) and monitor.age("volts") == 0s
}

test "a fault is heard just after the wall clock is set back" with Clock = PreciseClock {} {
  Clock.set_by(until("13:00:00"))
  var monitor = warm_monitor(one_sensor)
  Clock.skip(1s)
  Clock.set_by(until("12:00:01"))
  changes = monitor.feed("volts", stamped("12:00:01", is_valid: false))
  expect describe(changes) == all_go(both, "fresh>invalid")
}

test "after the wall clock is set back, only a younger sample replaces the latest"
    with Clock = PreciseClock {} {
  Clock.set_by(until("13:00:00"))
  var monitor = warm_monitor(one_sensor)
  Clock.skip(3s)
  Clock.set_by(until("12:00:03"))
  expect describe(monitor.tick()) == all_go(both, "fresh>stale")
  expect monitor.feed("volts", stamped("12:00:00", is_valid: false)).is_empty()
  expect monitor.age("volts") == 3s
  expect monitor.feed("volts", stamped("12:00:00.000001")).is_empty()
  expect monitor.is_all(:stale, one_sensor) and monitor.age("volts") == 3s - 1us
}

test "the latest stamp is believed while it's ahead by no more than the allowance"
    with Clock = PreciseClock {} {
  (time, report) =
    each(("11:59:59.950", List<Text>()), ("11:59:59.949999", all_go(both, "fresh>invalid")))
  Clock.set_by(until("12:00:00"))
  var monitor = warm_monitor(one_sensor)
  Clock.skip(1s)
  Clock.set_by(until(time))
  expect describe(monitor.feed("volts", stamped(time, is_valid: false))) == report
}

test "after the wall clock is set back, a stall doesn't let an older sample in"
    with Clock = PreciseClock {} {
  var monitor = warm_monitor(one_sensor)
  Clock.skip(1s)
  Clock.set_by(-1h)
  played_back = measured(1s + each(0s, 1us), is_valid: false)
  Clock.stall_after(each(1..=3), 3s)
  _ = monitor.feed("volts", played_back)
  _ = monitor.tick()
  expect monitor.is_all(:stale, one_sensor)
  expect describe(monitor.feed("volts", live())) == all_go(both, "stale>fresh")
}

// ## Passing over a sample
test "only a valid sample can be passed over, for a valid one that's newer and isn't refused"
    with Clock = PreciseClock {} {
  Clock.set_by(until("12:00:00"))
  monitor = cold_monitor(one_sensor)
  first = stamped("11:59:59")
  expect monitor.can_pass_over("volts", first, stamped(each("11:59:59.000001", "12:00:00.050")))
  for time in ["11:59:58", "11:59:59", "12:00:00.050001"] {
    expect not monitor.can_pass_over("volts", first, stamped(time))
  }

  expect not monitor.can_pass_over("volts", stamped("11:59:59", is_valid: false), live())
  expect not monitor.can_pass_over("volts", first, measured(0s, is_valid: false))
  expect not monitor.can_pass_over("margin", first, live())
  expect not monitor.can_pass_over("watts", first, live())
}

test "after the wall clock is set back, nothing is passed over until the latest is replaced"
    with Clock = PreciseClock {} {
  var monitor = warm_monitor(one_sensor)
  Clock.skip(1s)
  Clock.set_by(-1s - 50ms)
  expect monitor.can_pass_over("volts", measured(20ms), measured(10ms))
  Clock.set_by(-1us)
  expect not monitor.can_pass_over("volts", measured(20ms), measured(10ms))
  _ = monitor.feed("volts", measured(20ms))
  expect monitor.can_pass_over("volts", measured(10ms), live())
}

// ## Changing the lists
fn Reload.has_same_names(self) -> Bool { @added.is_empty() and @removed.is_empty() }

test "the same lists in another order keep the samples, their stamps and the timer" {
  start = Clock.monotonic()
  var monitor = warm_monitor()
  pass(500ms)
  reload = monitor.reload(two_sensors.sensors.reversed(), two_sensors.formulas.reversed())
  expect reload.has_same_names() and reload.changes.is_empty()
  expect monitor.age("volts") == 500ms and monitor.age("amps") == 500ms
  expect monitor.feed("volts", measured(1500ms, is_valid: false)).is_empty()
  expect monitor.tick().is_empty() and Clock.monotonic() == start + 1s
}

test "a longer maximum age makes a sample fresh again, once it has aged under the old one"
    with Clock = PreciseClock {} {
  var monitor = warm_monitor()
  Clock.skip(3s)
  reload = monitor.reload([raw("volts", 3s), raw("amps", 5s)], two_sensors.formulas)
  expect reload.has_same_names()
  expect describe(reload.changes)
    == all_go(from_volts, "fresh>stale") + all_go(from_volts, "stale>fresh")
  expect monitor.age("volts") == 3s
  Clock.skip(1us)
  expect describe(monitor.tick()) == all_go(from_volts, "fresh>stale")
}

test "a longer maximum age that's a microsecond too short leaves a sample stale" {
  var monitor = warm_monitor()
  pass(3s)
  reload = monitor.reload([raw("volts", 3s - 1us), raw("amps", 5s)], two_sensors.formulas)
  expect reload.has_same_names()
  expect describe(reload.changes) == all_go(from_volts, "fresh>stale")
}

test "a shorter maximum age applies at once, even if the wall clock was set back"
    with Clock = PreciseClock {} {
  var monitor = warm_monitor()
  Clock.skip(1s)
  Clock.set_by(-1h)
  reload = monitor.reload([raw("volts", 2s), raw("amps", 500ms)], two_sensors.formulas)
  expect reload.has_same_names()
  expect describe(reload.changes) == ["amps fresh>stale", "power fresh>stale", "margin fresh>stale"]
  expect monitor.age("amps") == 1s
}

test "an added sensor is invalid until it reports, and an added formula follows its inputs" {
  var monitor = warm_monitor()
  pass(1s)
  formulas = [
    formula("power", ["volts", "amps"]),
    formula("margin", ["power", "temp"]),
    formula("draw", ["amps"]),
  ]
  reload = monitor.reload(two_sensors.sensors + [raw("temp", 2s)], formulas)
  expect reload.added.sorted() == ["draw", "temp"] and reload.removed.is_empty()
  expect describe(reload.changes).sorted() == ["draw invalid>fresh", "margin fresh>invalid"]
  expect describe(monitor.feed("temp", live())) == ["temp invalid>fresh", "margin invalid>fresh"]
}

test "a name that's left out goes invalid, and is forgotten" {
  var monitor = warm_monitor()
  pass(1s)
  fewer = monitor.reload([raw("amps", 5s)], [formula("margin", ["amps"])])
  expect fewer.added.is_empty() and fewer.removed.sorted() == ["power", "volts"]
  expect describe(fewer.changes) == ["volts fresh>invalid", "power fresh>invalid"]
  expect monitor.feed("volts", live()) fails :unknown("volts")

  again = monitor.reload(two_sensors.sensors, two_sensors.formulas)
  expect again.added.sorted() == ["power", "volts"] and again.removed.is_empty()
  expect describe(again.changes) == ["margin fresh>invalid"]
  expect monitor.age("volts") is none and monitor.age("amps") == 1s
}

// A negative maximum age can only be given from Rust, so hosts/rust tests that.
test "lists that are rejected change nothing, not even an age" {
  var monitor = warm_monitor()
  pass(3s)
  if each(true, false) {
    expect monitor.reload([raw("amps", 5s)], two_sensors.formulas) fails :unknown_input(
      "power",
      "volts",
    )
  } else {
    formulas = [formula("power", ["volts", "amps", "margin"]), formula("margin", ["power"])]
    expect monitor.reload(two_sensors.sensors, formulas) fails :cycle(["power", "margin"])
  }

  expect monitor.is_all(:fresh) and monitor.age("volts") == 0s and monitor.age("amps") == 0s
  expect describe(monitor.tick()) == all_go(from_volts, "fresh>stale")
}

test "a name that goes from sensor to formula and back stays, but loses its sample" {
  var monitor = warm_monitor()
  pass(1s)
  formulas = [formula("volts", ["amps"]), formula("margin", ["power"])]
  swapped = monitor.reload([raw("power", 2s), raw("amps", 5s)], formulas)
  expect swapped.has_same_names()
  expect describe(swapped.changes) == ["power fresh>invalid", "margin fresh>invalid"]
  expect monitor.feed("volts", live()) fails :not_raw("volts")

  again = monitor.reload(two_sensors.sensors, two_sensors.formulas)
  expect again.has_same_names() and describe(again.changes) == ["volts fresh>invalid"]
  expect monitor.age("volts") is none
}

test "empty lists remove everything, after what has expired is reported" {
  var monitor = warm_monitor()
  pass(3s)
  reload = monitor.reload([], [])
  expect reload.removed.sorted() == ["amps", "margin", "power", "volts"]
  expect describe(reload.changes[..3]) == all_go(from_volts, "fresh>stale")
  expect describe(reload.changes[3..])
    == ["volts stale>invalid", "amps fresh>invalid", "power stale>invalid", "margin stale>invalid"]
  expect monitor.statuses().is_empty()
}

// ## Marks
test "a mark outlasts a new sample, which still counts, and doesn't put the timer off" {
  start = Clock.monotonic()
  var monitor = warm_monitor()
  pass(500ms)
  expect describe(monitor.mark("volts", :invalid)) == all_go(from_volts, "fresh>invalid")
  expect monitor.next_tick == start + 1s
  pass(500ms)
  expect monitor.feed("volts", live()).is_empty()
  pass(1s)
  expect describe(monitor.lift("volts")) == all_go(from_volts, "invalid>fresh")
  expect monitor.age("volts") == 1s
}

test "a formula has one mark at most, which its inputs and what's downstream don't get" {
  var monitor = warm_monitor()
  pass(1s)
  expect describe(monitor.mark("power", :stale)) == all_go(from_power, "fresh>stale")
  expect monitor.status("volts") == :fresh and monitor.status("amps") == :fresh
  expect monitor.mark_of("power") == :stale and monitor.mark_of("margin") is none
  expect monitor.mark("power", :stale).is_empty()
  expect describe(monitor.mark("power", :invalid)) == all_go(from_power, "stale>invalid")
  expect describe(monitor.lift("power")) == all_go(from_power, "invalid>fresh")
}

test "a sample that expired under a mark is stale once that's lifted" {
  var monitor = warm_monitor()
  pass(1s)
  _ = monitor.mark("volts", :invalid)
  pass(2s)
  if each(true, false) { expect monitor.tick().is_empty() }
  expect describe(monitor.lift("volts")) == all_go(from_volts, "invalid>stale")
  expect monitor.age("volts") == 3s
}

test "marking reports what has expired, and then its own changes" {
  var monitor = warm_monitor()
  pass(3s)
  expect describe(monitor.mark("margin", :invalid))
    == all_go(from_volts, "fresh>stale") + ["margin stale>invalid"]
}

test "an unknown name ages nothing, but lifting a mark that isn't there does" {
  var monitor = warm_monitor()
  pass(3s)
  expect monitor.mark("temp", each(Mark.all)) fails :unknown("temp")
  expect monitor.lift("temp") fails :unknown("temp")
  expect monitor.mark_of("temp") fails :unknown("temp")
  expect monitor.is_all(:fresh) and monitor.age("volts") == 0s and monitor.age("amps") == 0s
  expect describe(monitor.lift("amps")) == all_go(from_volts, "fresh>stale")
}

test "lifting one of two marks leaves a formula as bad as the other" {
  var monitor = warm_monitor()
  pass(1s)
  expect describe(monitor.mark("volts", :stale)) == all_go(from_volts, "fresh>stale")
  expect describe(monitor.mark("amps", :invalid))
    == ["amps fresh>invalid"] + all_go(from_power, "stale>invalid")
  expect describe(monitor.lift("amps"))
    == ["amps invalid>fresh"] + all_go(from_power, "invalid>stale")
}

test "new lists keep a mark wherever its name stands, and forget it with its name" {
  var monitor = warm_monitor()
  pass(1s)
  _ = monitor.mark("power", :invalid)
  same = monitor.reload(two_sensors.sensors.reversed(), two_sensors.formulas.reversed())
  expect same.has_same_names() and same.changes.is_empty()
  expect monitor.mark_of("power") == :invalid

  fewer = monitor.reload(two_sensors.sensors, [])
  expect fewer.removed.sorted() == ["margin", "power"] and fewer.changes.is_empty()

  again = monitor.reload(two_sensors.sensors, two_sensors.formulas)
  expect again.added.sorted() == ["margin", "power"]
  expect describe(again.changes) == all_go(from_power, "invalid>fresh")
  expect monitor.mark_of("power") is none and monitor.mark_of("margin") is none
}

test "a name that goes from sensor to formula and back keeps its mark" {
  var monitor = warm_monitor()
  _ = monitor.mark("volts", :stale)
  swapped = monitor.reload([raw("amps", 5s)], two_sensors.formulas + [formula("volts", ["amps"])])
  expect swapped.changes.is_empty() and monitor.mark_of("volts") == :stale

  again = monitor.reload(two_sensors.sensors, two_sensors.formulas)
  expect describe(again.changes) == all_go(from_volts, "stale>invalid")
  expect describe(monitor.feed("volts", live())) == all_go(from_volts, "invalid>stale")
}
