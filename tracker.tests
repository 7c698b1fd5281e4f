import ./helpers { describe, formula, raw }
import ./model { Model, Pick, Wiring }

// Power is computed from volts and amps, and margin from power and load.
fn power_system() -> Tracker {
  raw_parameters = [raw("volts", 2s), raw("amps", 5s), raw("load", 9s)]
  formulas = [formula("margin", ["power", "load"]), formula("power", ["volts", "amps"])]
  Tracker(Catalog.load(raw_parameters, formulas))
}

fn fresh_power_system() -> Tracker {
  var tracker = power_system()
  for name in ["volts", "amps", "load"] { _ = tracker.feed(name) }
  tracker
}

fn Tracker.id(self, name: Str) -> ParameterId { @catalog.find(name) else panic("no {name}") }

// Unless it's given a second, the sample is newer than the one before it.
fn Tracker.feed(
  edit self,
  name: Str,
  age: Age = 0s,
  is_valid: Bool = true,
  second: Int? = none,
) -> List<Text> {
  id = @id(name)
  next = (@latest(id)?.sample.measured_at else Moment.epoch()) + 1s
  measured_at = second.map(n => Moment.epoch() + n * 1s) else next
  sample = Sample { measured_at, is_valid }
  describe(@record(id, Latest { sample, arrived_at: Moment.epoch() + 1h, age }, allowance: 0s))
}

test "everything is invalid before the first sample" {
  tracker = power_system()
  expect tracker.catalog.order.all(id => tracker.status(id) == :invalid)
}

test "a formula is fresh only once all of its inputs are" {
  var tracker = power_system()
  expect tracker.feed("volts") == ["volts invalid>fresh"]
  expect tracker.feed("load") == ["load invalid>fresh"]
  expect tracker.feed("amps")
    == ["amps invalid>fresh", "power invalid>fresh", "margin invalid>fresh"]
  expect tracker.feed("amps").is_empty()
}

test "a sample that isn't valid taints what's downstream, and nothing else" {
  var tracker = fresh_power_system()
  expect tracker.feed("load", is_valid: false) == ["load fresh>invalid", "margin fresh>invalid"]
  expect tracker.feed("load") == ["load invalid>fresh", "margin invalid>fresh"]
}

test "a sample that arrives too late is stale at once, and invalid outranks stale" {
  var tracker = power_system()
  expect tracker.feed("volts", age: 3s) == ["volts invalid>stale"]
  expect tracker.feed("amps") == ["amps invalid>fresh", "power invalid>stale"]
}

test "a sample that's out of order is ignored, whatever age it comes with" {
  var tracker = power_system()
  _ = tracker.feed("volts", age: 3s, second: 7)
  expect tracker.feed("volts", age: each(0s, 4s), is_valid: each(true, false), second: 6).is_empty()
  expect tracker.latest(tracker.id("volts"))?.age == 3s
}

test "a second copy of a sample can make it invalid, but not valid or younger" {
  var tracker = power_system()
  _ = tracker.feed("volts", age: 3s, second: 7)
  expect tracker.feed("volts", second: 7).is_empty()
  expect tracker.feed("volts", is_valid: false, second: 7) == ["volts stale>invalid"]
  expect tracker.feed("volts", second: 7).is_empty()
  expect tracker.latest(tracker.id("volts"))?.age == 3s
}

// The date is no later than any sample's, so it adds nothing.
fn Tracker.wait(edit self, time: Age) -> List<Text> { describe(@advance(time, Moment.epoch())) }

test "a sample is fresh at its maximum age, and just after that all downstream is stale" {
  var tracker = fresh_power_system()
  expect tracker.wait(2s).is_empty()
  expect tracker.wait(1us) == ["volts fresh>stale", "power fresh>stale", "margin fresh>stale"]
  expect tracker.wait(3s) == ["amps fresh>stale"]
}

test "a formula stays stale until its last stale input has a new sample" {
  var tracker = fresh_power_system()
  _ = tracker.wait(10s)
  expect tracker.feed("volts") == ["volts stale>fresh"]
  expect tracker.feed("amps") == ["amps stale>fresh", "power stale>fresh"]
  expect tracker.feed("load") == ["load stale>fresh", "margin stale>fresh"]
}

test "the age that a sample arrived with counts toward its maximum" {
  var tracker = power_system()
  _ = tracker.feed("load", age: 8s)
  expect tracker.wait(2s) == ["load fresh>stale"]
}

test "an age doesn't wrap around, however long the silence" {
  longest = 1us * (1 << 60)
  var tracker = power_system()
  _ = tracker.feed("load", age: longest)
  expect tracker.wait(longest).is_empty()
  expect tracker.latest(tracker.id("load"))?.age == longest
}

fn Tracker.put(edit self, name: Str, mark: Mark?) -> List<Text> {
  describe(@set_mark(@id(name), mark))
}

test "a mark taints its parameter and what's downstream, and nothing else" {
  var tracker = fresh_power_system()
  expect tracker.put("load", :invalid) == ["load fresh>invalid", "margin fresh>invalid"]
  expect tracker.put("power", :stale) == ["power fresh>stale"]
  expect tracker.put("load", none) == ["load invalid>fresh", "margin invalid>stale"]
  expect tracker.put("power", none) == ["power stale>fresh", "margin stale>fresh"]
}

test "a stale mark doesn't hide that a sensor or a formula is invalid" {
  var tracker = power_system()
  expect tracker.put("volts", :stale).is_empty() and tracker.put("power", :stale).is_empty()
  expect tracker.feed("volts") == ["volts invalid>stale"]
  expect tracker.feed("amps") == ["amps invalid>fresh", "power invalid>stale"]
  expect tracker.feed("volts", is_valid: false) == ["volts stale>invalid", "power stale>invalid"]
}

test "a marked formula stays marked while its inputs expire and recover" {
  var tracker = fresh_power_system()
  _ = tracker.put("power", each(Mark.all))
  expect tracker.wait(3s) == ["volts fresh>stale"]
  expect tracker.feed("volts") == ["volts stale>fresh"]
}

type Seconds = Int where 0 <= it <= 3
type Step = wait(Seconds) | feed(sensor: Pick, age: Seconds, is_valid: Bool)

test "the statuses, the ages and the reported changes all agree with a model" (
  max_ages: [Seconds; 3],
  wiring: Wiring,
  steps: List<Step>,
) {
  var model = Model(max_ages.map(seconds => seconds * 1s), wiring, allowance: 0s)
  var tracker = Tracker(Catalog.load(model.raw_parameters, model.formulas))
  var now = Moment.epoch()
  for step in steps {
    before = model.statuses()
    changes = match step {
      :wait(seconds) => {
        now += seconds * 1s
        model.wait(seconds * 1s, now)
        tracker.advance(seconds * 1s, now)
      }
      :feed(sensor, age, is_valid) => {
        name = "p{sensor % 3}"
        sample = Sample { measured_at: now - age * 1s, is_valid }
        model.record(name, sample, now)
        arrived = Latest { sample, arrived_at: now, age: age * 1s }
        tracker.record(tracker.id(name), arrived, allowance: 0s)
      }
    }

    model.expect_changes(changes, model.changes_since(before))
    for name, status in model.statuses() {
      id = tracker.id(name)
      expect tracker.status(id) == status and tracker.latest(id)?.age == model.age(name)
    }
  }
}
