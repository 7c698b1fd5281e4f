import clock { FakeClock }
import sim
import tasks

fn measured(ago: Duration, is_valid: Bool = true) -> Sample {
  Sample { measured_at: Clock.now() - ago, is_valid }
}

fn live() -> Sample { measured(0s) }

fn power_monitor() -> Monitor {
  raw_parameters = [
    RawParameter { name: "volts", max_age: 2s },
    RawParameter { name: "amps", max_age: 5s },
  ]
  Monitor.load(raw_parameters, [Formula { name: "power", inputs: ["volts", "amps"] }], 1s)
}

fn fresh_power_monitor() -> Monitor {
  var monitor = power_monitor()
  for name in ["volts", "amps"] { _ = monitor.feed(name, live()) }
  monitor
}

fn describe(changes: [Change]) -> Text {
  changes.map(change => "{change.parameter} {change.current.name}").join(", ")
}

fn pass(time: Duration) { expect tasks.sleep(time) is :woke }

test "statuses and ages are read by name" {
  var monitor = power_monitor()
  expect describe(monitor.feed("volts", measured(1s))) == "volts fresh"
  expect monitor.status("volts") == :fresh and monitor.status("power") == :invalid
  expect monitor.age("volts") == 1s and monitor.age("amps") is none
  expect monitor.statuses() == [("volts", :fresh), ("amps", :invalid), ("power", :invalid)]
}

test "a formula doesn't turn fresh on an input that expired unnoticed" {
  var monitor = power_monitor()
  _ = monitor.feed("volts", live())
  pass(3s)
  expect describe(monitor.feed("amps", live())) == "volts stale, amps fresh, power stale"
}

test "a gap is reported even if the sample that ends it is the first to notice" {
  var monitor = fresh_power_monitor()
  pass(3s)
  expect describe(monitor.feed("volts", live()))
    == "volts stale, power stale, volts fresh, power fresh"
}

test "a delayed sample counts only if it was measured after the latest" {
  var monitor = fresh_power_monitor()
  pass(4s)
  _ = monitor.feed("amps", measured(5s, is_valid: false))
  expect monitor.status("amps") == :fresh
  _ = monitor.feed("amps", measured(3s, is_valid: false))
  expect monitor.status("amps") == :invalid and monitor.age("amps") == 3s
}

test "a bad name or time is refused, and no change is lost with it" {
  var monitor = fresh_power_monitor()
  pass(3s)
  expect monitor.feed("watts", live()) fails :unknown("watts")
  expect monitor.feed("power", live()) fails :not_raw("power")
  expect monitor.feed("volts", measured(each(-1us, -24h * 365))) fails :from_the_future("volts")
  expect monitor.status("watts") fails :unknown("watts")
  expect monitor.age("power") fails :not_raw("power")
  expect describe(monitor.feed("amps", live())) == "volts stale, power stale"
}

test "each error names the parameter" {
  expect "{Refusal.unknown("watts")}" == "no parameter is named watts"
  expect "{Refusal.not_raw("power")}" == "power is a formula, so it has no samples"
  expect "{Refusal.from_the_future("x")}" == "a sample of x is stamped with a time in the future"
}

test "setting the wall clock doesn't affect an age" with Clock = FakeClock.new() {
  var monitor = fresh_power_monitor()
  Clock.jump_after(1s, each(-1h, 1h))
  pass(3s)
  expect describe(monitor.feed("amps", live())) == "volts stale, power stale"
}

test "after the wall clock is set back, no sample counts until it has caught up"
    with Clock = FakeClock.new() {
  var monitor = fresh_power_monitor()
  Clock.jump_after(1s, -1h)
  pass(3s)
  expect monitor.feed("volts", measured(-1h)) fails :from_the_future("volts")
  expect describe(monitor.feed("volts", live())) == "volts stale, power stale"
  pass(1h)
  _ = monitor.feed("volts", live())
  expect monitor.status("volts") == :fresh
}

test "a sensor that repeats one sample goes stale" {
  var monitor = fresh_power_monitor()
  stuck = live()
  pass(2s)
  expect monitor.feed("volts", stuck).is_empty()
  pass(1s)
  expect describe(monitor.feed("volts", stuck)) == "volts stale, power stale"
}

test "the timer notices a silent sensor, at the first tick past its maximum age" {
  var monitor = fresh_power_monitor()
  start = Clock.monotonic()
  reports = List.filled_by(6, _ => describe(monitor.tick()))
  expect reports == ["", "", "volts stale, power stale", "", "", "amps stale"]
  expect Clock.monotonic() - start == 6s and monitor.age("volts") == 6s
}

test "a tick that's overdue doesn't sleep, and the ticks that were missed aren't made up" {
  var monitor = fresh_power_monitor()
  pass(1m)
  start = Clock.monotonic()
  expect describe(monitor.tick()) == "volts stale, amps stale, power stale"
  expect Clock.monotonic() == start
  expect monitor.tick().is_empty() and Clock.monotonic() == start + 1s
}

test "a tick that's cut short changes nothing, and isn't put off" {
  var monitor = fresh_power_monitor()
  _ = [monitor.tick(), monitor.tick()]
  start = Clock.monotonic()
  for _ in 0..3 {
    expect tasks.limit_waits(300ms, () => monitor.tick()).is_empty()
  }

  expect monitor.status("volts") == :fresh
  expect describe(monitor.tick()) == "volts stale, power stale"
  expect Clock.monotonic() == start + 1s
}

test "however late the timer wakes or is cut short, each change is reported once" {
  var monitor = fresh_power_monitor()
  var changes = List<Change>()
  simulate(() => {
    for _ in 0..4 {
      changes += tasks.limit_waits(500ms * Sim.below(4), () => monitor.tick())
    }
  })

  pass(6s)
  changes += monitor.tick()
  expect changes.map(change => change.parameter).sorted() == ["amps", "power", "volts"]
  expect changes.all(change => change.previous == :fresh and change.current == :stale)
}

// ## Times that are finer than a millisecond
// A test's sleeps are rounded up to whole milliseconds, so this adds to the simulated clocks.
shared type PreciseClock {
  // Time that has passed on both clocks, besides what was slept.
  skipped: Duration = 0s,
}

PreciseClock is Clock {
  fn now(edit self) -> Moment { Clock.now() + @skipped }
  fn monotonic(edit self) -> MonotonicTime { Clock.monotonic() + @skipped }
  fn monotonic_micros(edit self) -> Int { Clock.monotonic_micros() + @skipped.micros() }
}

fn PreciseClock.skip(edit self, time: Duration) { @skipped += time }

test "a silent sensor goes stale on time, however busy the downlink" with Clock = PreciseClock {} {
  gap = each(1us, 7us, 999us, 1001us)
  raw_parameters = [
    RawParameter { name: "silent", max_age: 3ms },
    RawParameter { name: "busy", max_age: 3ms },
  ]
  var monitor = Monitor.load(raw_parameters, [Formula { name: "figure", inputs: ["silent"] }], 1s)
  for name in ["silent", "busy"] { _ = monitor.feed(name, live()) }
  for count in 1..=3ms / gap {
    Clock.skip(gap)
    expect monitor.feed("busy", live()).is_empty() and monitor.age("silent") == gap * count
  }

  Clock.skip(gap)
  expect describe(monitor.feed("busy", live())) == "silent stale, figure stale"
}
