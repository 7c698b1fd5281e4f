import ./catalog { Formula, RawParameter }

// Power is computed from volts and amps, and margin from power and load.
fn power_system() -> Tracker {
  raw_parameters = [
    RawParameter { name: "volts", max_age: 2s },
    RawParameter { name: "amps", max_age: 5s },
    RawParameter { name: "load", max_age: 9s },
  ]
  formulas = [
    Formula { name: "margin", inputs: ["power", "load"] },
    Formula { name: "power", inputs: ["volts", "amps"] },
  ]
  Tracker(Catalog.load(raw_parameters, formulas))
}

fn fresh_power_system() -> Tracker {
  var tracker = power_system()
  for name in ["volts", "amps", "load"] { _ = tracker.feed(name) }
  tracker
}

fn Tracker.id(self, name: Str) -> ParameterId { @catalog.find(name) else panic("no {name}") }

fn describe(changes: [Change]) -> Text {
  changes
    .map(change => "{change.parameter} {change.previous.name}>{change.current.name}")
    .join(", ")
}

fn Tracker.feed(edit self, name: Str, age: Age = 0s, is_valid: Bool = true) -> Text {
  describe(@record(@id(name), Sample { age, is_valid }))
}

test "everything is invalid before the first sample" {
  tracker = power_system()
  expect tracker.catalog.order.all(id => tracker.status(id) == :invalid)
}

test "a formula is fresh only once all of its inputs are" {
  var tracker = power_system()
  expect tracker.feed("volts") == "volts invalid>fresh"
  expect tracker.feed("load") == "load invalid>fresh"
  expect tracker.feed("amps") == "amps invalid>fresh, power invalid>fresh, margin invalid>fresh"
  expect tracker.feed("amps") == ""
}

test "a sample that isn't valid taints what's downstream, and nothing else" {
  var tracker = fresh_power_system()
  expect tracker.feed("load", is_valid: false) == "load fresh>invalid, margin fresh>invalid"
  expect tracker.feed("load") == "load invalid>fresh, margin invalid>fresh"
}

test "a sample that arrives too late is stale at once, and invalid outranks stale" {
  var tracker = power_system()
  expect tracker.feed("volts", age: 3s) == "volts invalid>stale"
  expect tracker.feed("amps") == "amps invalid>fresh, power invalid>stale"
}

test "a sample that's out of order is ignored, and of two with the same age the later wins" {
  var tracker = power_system()
  _ = tracker.feed("volts", age: 1s, is_valid: false)
  expect tracker.feed("volts", age: 1s + 1us) == ""
  expect tracker.sample(tracker.id("volts")) == Sample { age: 1s, is_valid: false }
  expect tracker.feed("volts", age: 1s) == "volts invalid>fresh"
}
