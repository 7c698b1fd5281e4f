// Works out each parameter's status from the latest samples. It never reads a clock, and is told
// how much time has passed.

import ./catalog { Age, Catalog, ParameterId }

// How far a parameter can be trusted, from best to worst.
pub type Status =
  // Its sample is within its maximum age, or all of its inputs are fresh.
  | fresh
  // Its sample is past its maximum age, or an input is stale and none is invalid.
  | stale
  // It has no sample yet, or its sample isn't valid, or an input is invalid.
  | invalid

// What matters about a measurement, apart from its value.
pub data Sample {
  // When it was measured, which may be well before it arrives.
  measured_at: Moment,
  // False if it can't be used, as when it failed a range or quality check.
  is_valid: Bool,
}

// A raw parameter's latest sample, and how old it is by now.
pub data Latest { sample: Sample, age: Age }

// A parameter's status went from `previous` to `current`.
pub data Change { parameter: Text, previous: Status, current: Status }

// Both lists are indexed by a parameter's position in the catalog.
pub type Tracker { pub readonly catalog: Catalog, samples: List<Latest?>, statuses: List<Status> }

// Every parameter starts out invalid, since no sensor has reported yet.
pub fn Tracker.new(take catalog: Catalog) -> Tracker {
  size = catalog.size()
  Tracker { catalog, samples: List.filled(size, none), statuses: List.filled(size, :invalid) }
}

pub fn Tracker.status(self, id: ParameterId) -> Status {
  require @catalog.has(id)

  @statuses[@catalog.position_of(id)]
}

pub fn Tracker.latest(self, id: ParameterId) -> Latest? {
  require @catalog.has(id)

  @samples[@catalog.position_of(id)]
}

// Makes this a raw parameter's latest sample, if it's newer than the one that it has. `age` is how
// old the sample is already.
pub fn Tracker.record(edit self, id: ParameterId, sample: Sample, age: Age) -> List<Change> {
  require @catalog.has(id) and @catalog.is_raw(id)

  @samples[@catalog.position_of(id)] = newer_of(@latest(id), Latest { sample, age })
  settle(@catalog, @samples, edit @statuses)
}

// Makes every sample older by `elapsed`.
pub fn Tracker.advance(edit self, elapsed: Age) -> List<Change> {
  for edit slot in @samples {
    if edit slot is some(latest) { latest.age += elapsed }
  }

  settle(@catalog, @samples, edit @statuses)
}

fn newer_of(current: Latest?, arrived: Latest) -> Latest {
  held = current else return arrived
  if arrived.sample.measured_at > held.sample.measured_at { return arrived }

  // A second copy of a sample doesn't renew it, but one that's marked as not valid is believed.
  if arrived.sample.measured_at == held.sample.measured_at and not arrived.sample.is_valid {
    return Latest { ..held, sample: arrived.sample }
  }

  held
}

// Brings the statuses into line with the samples, and returns what changed. A formula comes after
// its inputs, so one pass is enough, and no status passes through a wrong value on the way.
fn settle(catalog: Catalog, samples: [Latest?], edit statuses: [Status]) -> List<Change> {
  var changes = List<Change>()
  for id in catalog.order {
    position = catalog.position_of(id)
    parameter = catalog.parameter(id)
    previous = statuses[position]
    current = match parameter.source {
      :sensor(max_age) => status_of_sample(samples[position], max_age)
      // A formula can only change if something before it has, which most calls never see.
      :formula => if changes.is_empty() { previous } else { worst_input(catalog, statuses, id) }
    }

    if current != previous {
      statuses[position] = current
      changes.push(Change { parameter: parameter.name, previous, current })
    }
  }

  changes
}

fn status_of_sample(slot: Latest?, max_age: Age) -> Status {
  latest = slot else return :invalid
  if not latest.sample.is_valid { :invalid } else if latest.age > max_age { :stale } else { :fresh }
}

fn worst_input(catalog: Catalog, statuses: [Status], formula: ParameterId) -> Status {
  var worst = Status.fresh
  for input in catalog.links.rights_of(formula) {
    status = statuses[catalog.position_of(input)]
    if Int(status) > Int(worst) { worst = status }
  }

  worst
}
