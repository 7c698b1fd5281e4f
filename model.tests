// A slow, plain model of the library, written from the spec. It keeps every copy of a sensor's
// latest sample, works each status out from nothing, and calls none of the library's code.

import ./catalog { Formula, RawParameter }
import ./tracker { Change, Mark, Sample, Status }

pub type Pick = Int where 0 <= it <= 11

// Each formula's first input, and its others.
pub type Wiring = List<(Pick, List<Pick>)>

// It ages as if it had been stamped `dated`.
data Measurement { name: Text, sample: Sample, dated: Moment, age: Duration }

pub type Model {
  pub readonly raw_parameters: List<RawParameter>,
  pub readonly formulas: List<Formula>,
  pub readonly allowance: Duration,
  pub marks: Map<Text, Mark> = Map(),
  kept: List<Measurement> = [],
}

// The raw parameters are p0 to p2. Each formula picks its inputs from the parameters that were made
// before it, so there's no cycle. It's then listed ahead of them.
pub fn Model.new(max_ages: [Duration], wiring: Wiring, allowance: Duration) -> Model {
  raw_parameters = List.filled_by(3, i => RawParameter { name: "p{i}", max_age: max_ages[i] })
  var formulas = List<Formula>()
  for at, (first, others) in wiring {
    inputs = ([first] + others).map(pick => "p{pick % (3 + at)}")
    formulas.insert(0, Formula { name: "p{3 + at}", inputs })
  }

  Model { raw_parameters, formulas, allowance }
}

// Exchanges two names in lists that have no samples yet. Either name may be unused.
pub fn Model.swap_names(edit self, a: Str, b: Str) {
  for edit raw in @raw_parameters { raw.name = swapped(raw.name, a, b) }
  for edit formula in @formulas {
    formula.name = swapped(formula.name, a, b)
    formula.inputs = formula.inputs.map(input => swapped(input, a, b))
  }
}

fn swapped(name: Str, a: Str, b: Str) -> Text {
  if name == a { b } else if name == b { a } else { name }
}

// Takes the other model's lists, and keeps just the samples of the names that are sensors in them,
// and the marks of the names that are in them at all.
pub fn Model.reload(edit self, lists: Model) {
  @raw_parameters = lists.raw_parameters
  @formulas = lists.formulas
  @kept.retain(it => lists.raw_parameters.any(raw => raw.name == it.name))
  @marks.retain((name, _) => lists.statuses().has(name))
}

// `time` has passed, and the wall clock now says `date`. Whichever makes a sample older counts.
pub fn Model.wait(edit self, time: Duration, date: Moment) {
  for edit measurement in @kept {
    measurement.age += time
    if measurement.dated + measurement.age < date { measurement.age = date - measurement.dated }
  }
}

// The sample arrives when the wall clock says `date`.
pub fn Model.record(edit self, name: Str, sample: Sample, date: Moment) {
  dated = if sample.measured_at > date { date } else { sample.measured_at }
  age = date - dated
  if @newest(name).first() is some(latest) {
    stamp = latest.sample.measured_at
    is_believed = stamp <= date + @allowance
    is_newer = if is_believed { sample.measured_at > stamp } else { age < latest.age }
    if not is_newer and sample.measured_at != stamp { return }
    if is_newer { @kept.retain(it => it.name != name) }
  }

  @kept.push(Measurement { name, sample, dated, age })
}

// Returns every copy of the latest sample, in the order that they arrived.
fn Model.newest(self, name: Str) -> List<Measurement> { @kept.filter(it => it.name == name) }

pub fn Model.age(self, name: Str) -> Duration? { @newest(name).first()?.age }

pub fn Model.statuses(self) -> Map<Text, Status> {
  var statuses = Map<Text, Status>()
  for raw in @raw_parameters {
    is_valid = @newest(raw.name).all(it => it.sample.is_valid)
    by_sample: Status = match @age(raw.name) {
      some(age) if is_valid and age <= raw.max_age => :fresh
      some(_) if is_valid => :stale
      else => :invalid
    }

    statuses[raw.name] = @worst_with_mark(raw.name, [by_sample])
  }

  for formula in @formulas.reversed() {
    inputs = formula.inputs.map(input => statuses[input])
    statuses[formula.name] = @worst_with_mark(formula.name, inputs)
  }

  statuses
}

fn Model.worst_with_mark(self, name: Str, statuses: [Status]) -> Status {
  if statuses.has(:invalid) or @marks.get(name) is some(:invalid) {
    :invalid
  } else if statuses.has(:stale) or @marks.has(name) {
    :stale
  } else {
    :fresh
  }
}

// Returns the changes since the statuses were `before`, sorted by name. A name that's new
// counts as having been invalid.
pub fn Model.changes_since(self, before: Map<Text, Status>) -> List<Change> {
  @statuses()
    .map((parameter, current) => Change {
      parameter,
      previous: before.get(parameter) else :invalid,
      current,
    })
    .filter(change => change.previous != change.current)
    .sorted_by(change => change.parameter)
}

// Whether no formula is named ahead of one of its inputs.
pub fn Model.is_in_order(self, names: [Text]) -> Bool {
  @formulas.all(formula => {
    at = names.find(formula.name) else return true
    not formula.inputs.any(input => names[at..].has(input))
  })
}

// Expects just these changes, in any order that has each formula after its inputs.
pub fn Model.expect_changes(self, reported: [Change], expected: [Change]) {
  expect reported.sorted_by(change => change.parameter) == expected
  expect @is_in_order(reported.map(change => change.parameter))
}
