// Works out each parameter's status from the latest samples and the operators' marks. It never
// reads a clock, and is told how much time has passed, and the date.

must only panic explicitly

import ./catalog { Age, Catalog, ParameterId }

// How far a parameter can be trusted, from best to worst.
pub type Status =
  // It has no mark, and its sample is within its maximum age, or all of its inputs are fresh.
  | fresh
  // Its sample is past its maximum age, or an input or its mark is stale, and nothing is worse.
  | stale
  // It has no sample yet, or its sample isn't valid, or an input or its mark is invalid.
  | invalid

// What an operator knows about a parameter. Its status is never better than its mark.
pub type Mark =
  // It's in doubt.
  | stale
  // It's known to be wrong.
  | invalid

// What matters about a measurement, apart from its value.
pub data Sample {
  // When it was measured, which may be well before it arrives.
  measured_at: Moment,
  // False if it can't be used, as when it failed a range or quality check.
  is_valid: Bool,
}

// How far ahead of the wall clock a sample's stamp may be, since no two machines' clocks agree.
pub type Allowance = Duration where it >= 0s, "the allowance can't be negative"

// A raw parameter's latest sample, the wall clock's time when it arrived, and how old it is by now.
pub data Latest { sample: Sample, arrived_at: Moment, age: Age }

// A parameter's status went from `previous` to `current`.
pub data Change { parameter: Text, previous: Status, current: Status }

// What new lists did. A name that went from sensor to formula, or back, wasn't added or removed.
pub data Reload { added: List<Text>, removed: List<Text>, changes: List<Change> }

// The lists are indexed by a parameter's position in the catalog.
pub type Tracker {
  pub readonly catalog: Catalog,
  samples: List<Latest?>,
  marks: List<Mark?>,
  statuses: List<Status>,
}
  claim @samples.size == @catalog.size() and @statuses.size == @catalog.size()
  claim @marks.size == @catalog.size()
  // Every status follows from the samples and the marks, by the rules below.
  claim every id in @catalog.order { is_settled(@catalog, @samples, @marks, @statuses, id) }

spec fn is_settled(
  catalog: Catalog,
  samples: [Latest?],
  marks: [Mark?],
  statuses: [Status],
  id: ParameterId,
) -> Bool {
  position = catalog.position_of(id)
  status = statuses[position]
  match marks[position] {
    none => follows_source(status, catalog, samples, statuses, id)
    some(:stale) => status
      == if follows_source(:invalid, catalog, samples, statuses, id) { :invalid } else { :stale }
    some(:invalid) => status is :invalid
  }
}

// This is the status that its sample or its inputs give it.
spec fn follows_source(
  status: Status,
  catalog: Catalog,
  samples: [Latest?],
  statuses: [Status],
  id: ParameterId,
) -> Bool {
  match catalog.parameter(id).source {
    :sensor(max_age) => follows_sample(status, samples[catalog.position_of(id)], max_age)
    :formula => follows_inputs(status, catalog, statuses, id)
  }
}

spec fn follows_sample(status: Status, slot: Latest?, max_age: Age) -> Bool {
  match status {
    :fresh => slot is some(latest) and latest.sample.is_valid and latest.age <= max_age
    :stale => slot is some(latest) and latest.sample.is_valid and latest.age > max_age
    :invalid => not (slot is some(latest) and latest.sample.is_valid)
  }
}

// The status is no better than any input's, and is only worse than fresh if an input is as bad.
spec fn follows_inputs(
  status: Status,
  catalog: Catalog,
  statuses: [Status],
  id: ParameterId,
) -> Bool {
  (every input: ParameterId {
    if catalog.links.has(id, input) { is_no_better(status, statuses[catalog.position_of(input)]) }
  })
    and (status is :fresh or any input: ParameterId {
      catalog.links.has(id, input) and statuses[catalog.position_of(input)] == status
    })
}

pub spec fn is_no_better(status: Status, other: Status) -> Bool {
  status == other or status is :invalid or other is :fresh
}

// The statuses at some moment, even partway through a call, when they needn't make a valid Tracker.
spec data Snapshot { catalog: Catalog, statuses: [Status] }

spec fn Tracker.snapshot(self) -> Snapshot { Snapshot { catalog: @catalog, statuses: @statuses } }

// A name that isn't in the catalog counts as invalid.
spec fn Snapshot.status_of(self, name: Str) -> Status {
  id = @catalog.find(name) else return :invalid
  @statuses[@catalog.position_of(id)]
}

// `changes` has each of `names` whose status differs, once, with both statuses, and nothing else.
spec fn are_the_changes(
  changes: [Change],
  names: [Text],
  before: Snapshot,
  after: Snapshot,
) -> Bool {
  (every change in changes {
    names.has(change.parameter)
      and change.previous == before.status_of(change.parameter)
      and change.current == after.status_of(change.parameter)
      and change.previous != change.current
  })
    and (every name in names {
      if before.status_of(name) != after.status_of(name) {
        any change in changes { change.parameter == name }
      }
    })
    and changes.all_distinct(change => change.parameter)
}

// No formula is listed ahead of one of its inputs.
spec fn lists_inputs_first(changes: [Change], catalog: Catalog) -> Bool {
  every j in 0..changes.size {
    every i in 0..j {
      not catalog.has_input(changes[i].parameter, changes[j].parameter)
    }
  }
}

// These are the changes of all the catalog's parameters, with each formula after its inputs.
spec fn is_report(changes: [Change], catalog: Catalog, before: [Status], after: [Status]) -> Bool {
  are_the_changes(
    changes,
    catalog.names(),
    Snapshot { catalog, statuses: before },
    Snapshot { catalog, statuses: after },
  ) and lists_inputs_first(changes, catalog)
}

pub spec fn Tracker.has_reported(self, changes: [Change], before: Tracker) -> Bool {
  identical(@catalog, before.catalog) and is_report(changes, @catalog, before.statuses, @statuses)
}

pub spec fn Tracker.has_same_marks(self, before: Tracker) -> Bool {
  identical(@catalog, before.catalog) and @marks == before.marks
}

// It has just the marks and samples that `before` had, and each sample is older by exactly
// `elapsed`, unless the wall clock's `date` makes it older still.
pub spec fn Tracker.has_aged(self, before: Tracker, elapsed: Duration, date: Moment) -> Bool {
  @has_same_marks(before)
    and elapsed >= 0s
    and every id in @catalog.order { is_aged(@latest(id), before.latest(id), elapsed, date) }
}

pub spec fn is_aged(slot: Latest?, before: Latest?, elapsed: Duration, date: Moment) -> Bool {
  match before {
    some(held) => slot is some(latest)
      and latest.sample == held.sample
      and latest.arrived_at == held.arrived_at
      and latest.age == age_after(held, elapsed, date)
      and latest.age >= held.age
    none => slot is none
  }
}

// By the wall clock, a sample's age is the time since it was stamped, or since it arrived if that's
// longer.
pub spec fn age_after(held: Latest, elapsed: Duration, date: Moment) -> Duration {
  max(held.age + elapsed, max(date - held.sample.measured_at, date - held.arrived_at))
}

// Stamps say which is newer, unless the held sample's is more than the allowance ahead of the wall
// clock as the other arrives. Then ages do.
pub spec fn is_newer(
  arrived: Latest,
  held_stamp: Moment,
  held_age: Duration,
  allowance: Allowance,
) -> Bool {
  if held_stamp - arrived.arrived_at > allowance {
    arrived.age < held_age
  } else {
    arrived.sample.measured_at > held_stamp
  }
}

// A first or a newer sample is kept, and no other changes the age or makes the sample valid. No
// other parameter's sample is affected, and nor is any mark.
pub spec fn Tracker.has_recorded(
  self,
  before: Tracker,
  id: ParameterId,
  arrived: Latest,
  allowance: Allowance,
) -> Bool {
  sample = arrived.sample
  @has_same_marks(before)
    and @catalog.has(id)
    and @latest(id) is some(latest)
    and (if before.latest(id) is some(held)
        and not is_newer(arrived, held.sample.measured_at, held.age, allowance) {
          latest.age == held.age
            and latest.arrived_at == held.arrived_at
            and latest.sample.measured_at == held.sample.measured_at
            and latest.sample.is_valid
              == (held.sample.is_valid
                and (sample.is_valid or sample.measured_at < held.sample.measured_at))
        } else {
          latest == arrived
        })
    and every other in @catalog.order { other == id or @latest(other) == before.latest(other) }
}

// A sensor that was a sensor in `before` has just the sample that it had, and nothing else has one.
pub spec fn Tracker.has_kept_samples(self, before: Tracker) -> Bool {
  every id in @catalog.order {
    if @catalog.is_raw(id)
        and before.catalog.find(@catalog.parameter(id).name) is some(old_id)
        and before.catalog.is_raw(old_id) {
      @latest(id) == before.latest(old_id)
    } else {
      @latest(id) is none
    }
  }
}

// The parameter has this mark, or none. No other parameter's mark is affected, and nor is any
// sample.
pub spec fn Tracker.has_marked(self, before: Tracker, id: ParameterId, mark: Mark?) -> Bool {
  identical(@catalog, before.catalog)
    and @catalog.has(id)
    and @mark(id) == mark
    and (every other in @catalog.order { other == id or @mark(other) == before.mark(other) })
    and @samples == before.samples
}

// Each name that was in `before` has just the mark that it had, and no other has one.
pub spec fn Tracker.has_kept_marks(self, before: Tracker) -> Bool {
  every id in @catalog.order {
    if before.catalog.find(@catalog.parameter(id).name) is some(old_id) {
      @mark(id) == before.mark(old_id)
    } else {
      @mark(id) is none
    }
  }
}

// The changes are in the order of the names.
spec fn keeps_order(changes: [Change], names: [Text]) -> Bool {
  every j in 0..changes.size {
    every i in 0..j {
      any at in 0..names.size {
        names[at] == changes[j].parameter and names[..at].has(changes[i].parameter)
      }
    }
  }
}

// The removed parameters go invalid, each after its old inputs. Then come the changes of those in
// the new catalog, each after its new inputs.
pub spec fn Tracker.has_reported_reload(
  self,
  changes: [Change],
  removed: [Text],
  before: Tracker,
) -> Bool {
  any split in 0..=changes.size {
    are_the_changes(changes[..split], removed, before.snapshot(), @snapshot())
      and lists_inputs_first(changes[..split], before.catalog)
      and are_the_changes(changes[split..], @catalog.names(), before.snapshot(), @snapshot())
      and lists_inputs_first(changes[split..], @catalog)
  }
}

// Every parameter starts out invalid, since no sensor has reported yet.
pub fn Tracker.new(take catalog: Catalog) -> Tracker {
  claim identical(result.catalog, catalog)
  claim every id in catalog.order { result.status(id) is :invalid and result.latest(id) is none }
  claim every id in catalog.order { result.mark(id) is none }

  size = catalog.size()
  Tracker {
    catalog,
    samples: List.filled(size, none),
    marks: List.filled(size, none),
    statuses: List.filled(size, :invalid),
  }
}

pub fn Tracker.status(self, id: ParameterId) -> Status {
  require @catalog.has(id)

  @statuses[@catalog.position_of(id)]
}

pub fn Tracker.latest(self, id: ParameterId) -> Latest? {
  require @catalog.has(id)

  @samples[@catalog.position_of(id)]
}

pub fn Tracker.mark(self, id: ParameterId) -> Mark? {
  require @catalog.has(id)

  @marks[@catalog.position_of(id)]
}

// A name that isn't in the catalog counts as invalid.
pub fn Tracker.status_of(self, name: Str) -> Status {
  id = @catalog.find(name) else return :invalid
  @status(id)
}

// Only a sensor has a sample.
pub fn Tracker.latest_of(self, name: Str) -> Latest? {
  id = try @catalog.find(name)
  if @catalog.is_raw(id) { @latest(id) } else { none }
}

// A name that isn't in the catalog has no mark.
pub fn Tracker.mark_of(self, name: Str) -> Mark? { @mark(try @catalog.find(name)) }

// Makes this a raw parameter's latest sample, if it's newer than the one that it has. That one has
// to have been aged up to this one's arrival.
pub fn Tracker.record(
  edit self,
  id: ParameterId,
  arrived: Latest,
  allowance: Allowance,
) -> List<Change> {
  require @catalog.has(id) and @catalog.is_raw(id)
  require arrived.sample.measured_at - arrived.arrived_at <= allowance
  claim @has_reported(result, old self)
  claim @has_recorded(old self, id, arrived, allowance)

  // No other raw parameter is affected.
  claim every other: ParameterId {
    if other != id and @catalog.has(other) and @catalog.is_raw(other) {
      @latest(other) == (old self).latest(other) and @status(other) == (old self).status(other)
    }
  }

  @samples[@catalog.position_of(id)] = newer_of(@latest(id), arrived, allowance)
  settle_after_samples(@catalog, @samples, @marks, edit @statuses)
}

// Whether a sample that arrives at `date` needn't be recorded, so long as `next` is.
pub fn Tracker.can_pass_over(
  self,
  id: ParameterId,
  sample: Sample,
  next: Sample,
  date: Moment,
  allowance: Allowance,
) -> Bool {
  require @catalog.has(id)

  // While the held stamp isn't believed, `sample` may replace it, and later `next` may fail to.
  if @latest(id) is some(held) and held.sample.measured_at - date > allowance { return false }

  @catalog.is_raw(id)
    and sample.is_valid
    and next.is_valid
    and next.measured_at > sample.measured_at
    and next.measured_at - date <= allowance
}

// Replaces a parameter's mark, or lifts it if `mark` is none.
pub fn Tracker.set_mark(edit self, id: ParameterId, mark: Mark?) -> List<Change> {
  require @catalog.has(id)
  claim @has_reported(result, old self)
  claim @has_marked(old self, id, mark)

  @marks[@catalog.position_of(id)] = mark
  settle(@catalog, @samples, @marks, edit @statuses, start: 0)
}

// Makes every sample older by `elapsed`, and at least as old as the wall clock's `date` says.
// `elapsed` misses any time that the machine spent suspended, and the date may have been set back,
// so neither is enough alone.
pub fn Tracker.advance(edit self, elapsed: Age, date: Moment) -> List<Change> {
  claim @has_reported(result, old self)
  claim @has_aged(old self, elapsed, date)

  // Waiting never makes anything look better.
  claim every id in @catalog.order { is_no_better(@status(id), (old self).status(id)) }

  for edit slot in @samples {
    if edit slot is some(latest) {
      // A sample that was stamped ahead ages as if it had been stamped on arrival.
      start = min(latest.sample.measured_at, latest.arrived_at)
      latest.age = max(latest.age + elapsed, date - start)
    }
  }

  changes = settle_after_samples(@catalog, @samples, @marks, edit @statuses)
  proof nothing_heals_alone(@catalog, @samples, @marks, @statuses, old self, @catalog.order.size)
  changes
}

// Moves to a new catalog. The changes are those of the parameters that it drops, which go invalid,
// and then those of its own.
pub fn Tracker.reload(edit self, take catalog: Catalog) -> Reload {
  claim identical(@catalog, catalog) and @has_kept_samples(old self)
  claim @has_kept_marks(old self)
  claim @catalog.has_only_here(result.added, old @catalog)
  claim (old @catalog).has_only_here(result.removed, @catalog)
  claim @has_reported_reload(result.changes, result.removed, old self)

  next = @carried_over(catalog)
  added = next.catalog.names_not_in(@catalog)
  removed = @catalog.names_not_in(next.catalog)
  dropped = changes_among(removed, self, next)
  moved = changes_among(next.catalog.names(), self, next)

  // Each part keeps the order of its names. Saying what follows from that saves a long search.
  prove lists_inputs_first(dropped, @catalog) and lists_inputs_first(moved, next.catalog)

  changes = joined(dropped, moved)
  self = next
  Reload { added, removed, changes }
}

// Returns a tracker for another catalog, whose parameters have the samples and marks that their
// names have here. An id means nothing outside its own catalog, so only names are compared.
fn Tracker.carried_over(self, take catalog: Catalog) -> Tracker {
  claim identical(result.catalog, catalog) and result.has_kept_samples(self)
  claim result.has_kept_marks(self)

  var samples: List<Latest?> = List.filled(catalog.size(), none)
  var marks: List<Mark?> = List.filled(catalog.size(), none)
  for at, id in catalog.order {
    invariant every i, other in catalog.order {
      samples[catalog.position_of(other)]
        == if i < at and catalog.is_raw(other) {
          @latest_of(catalog.parameter(other).name)
        } else {
          none
        }
    }

    invariant every other in catalog.order[..at] {
      marks[catalog.position_of(other)] == @mark_of(catalog.parameter(other).name)
    }

    marks[catalog.position_of(id)] = @mark_of(catalog.parameter(id).name)
    if catalog.is_raw(id) {
      samples[catalog.position_of(id)] = @latest_of(catalog.parameter(id).name)
    }
  }

  // Every status is worked out anew, so it doesn't matter what they start as.
  var statuses = List.filled(catalog.size(), Status.invalid)
  _ = settle(catalog, samples, marks, edit statuses, start: 0)
  Tracker { catalog, samples, marks, statuses }
}

// Returns one step's changes and then the next's. The claims about a call of two steps say that its
// changes split somewhere into those of each, and this shows the prover where.
pub fn joined(take first: List<Change>, take second: List<Change>) -> List<Change> {
  claim result.size == first.size + second.size
  claim result[..first.size] == first and result[first.size..] == second

  first + second
}

// Returns a change for each of these names whose status differs, in the order of the names.
fn changes_among(names: [Text], before: Tracker, after: Tracker) -> List<Change> {
  proved require names.all_distinct(name => name)
  claim are_the_changes(result, names, before.snapshot(), after.snapshot())
  claim keeps_order(result, names)

  var changes = List<Change>()
  for at, name in names {
    invariant are_the_changes(changes, names[..at], before.snapshot(), after.snapshot())

    previous = before.status_of(name)
    current = after.status_of(name)
    if current != previous { changes.push(Change { parameter: name, previous, current }) }
  }

  changes
}

fn newer_of(current: Latest?, arrived: Latest, allowance: Allowance) -> Latest {
  held = current else return arrived

  // A stamp can only be this far ahead if the wall clock has been set back, so it isn't believed.
  if held.sample.measured_at - arrived.arrived_at > allowance {
    return if arrived.age < held.age { arrived } else { held }
  }

  if arrived.sample.measured_at > held.sample.measured_at { return arrived }

  // A second copy of a sample doesn't renew it, but one that's marked as not valid is believed.
  if arrived.sample.measured_at == held.sample.measured_at and not arrived.sample.is_valid {
    return Latest { ..held, sample: arrived.sample }
  }

  held
}

// A shortcut for `settle`, which is safe if only samples have changed since the statuses were last
// settled, and no mark or formula has. A sample only reaches a formula through its sensor's status,
// so it skips all that's ahead of the first sensor to change. Most calls work out no formula.
fn settle_after_samples(
  catalog: Catalog,
  samples: [Latest?],
  marks: [Mark?],
  edit statuses: [Status],
) -> List<Change> {
  proved require samples.size == catalog.size() and statuses.size == catalog.size()
  proved require marks.size == catalog.size()
  proved require every id in catalog.order {
    catalog.is_raw(id) or is_settled(catalog, samples, marks, statuses, id)
  }

  claim every id in catalog.order { is_settled(catalog, samples, marks, statuses, id) }
  claim is_report(result, catalog, old statuses, statuses)

  for at, id in catalog.order {
    invariant every done in 0..at {
      is_settled(catalog, samples, marks, statuses, catalog.order[done])
    }

    position = catalog.position_of(id)
    if catalog.parameter(id).source is :sensor(max_age)
        and with_mark(status_of_sample(samples[position], max_age), marks[position])
          != statuses[position] {
      return settle(catalog, samples, marks, edit statuses, start: at)
    }
  }

  []
}

// Brings the statuses into line with the samples and marks, and returns what changed. It works out
// each one from `start` on in the catalog's order, and those ahead of that have to be right
// already. A formula comes after its inputs, so one pass is enough, and no status passes through a
// wrong value on the way.
fn settle(
  catalog: Catalog,
  samples: [Latest?],
  marks: [Mark?],
  edit statuses: [Status],
  start: Size,
) -> List<Change> {
  proved require samples.size == catalog.size() and statuses.size == catalog.size()
  proved require marks.size == catalog.size() and start <= catalog.order.size
  proved require every done in 0..start {
    is_settled(catalog, samples, marks, statuses, catalog.order[done])
  }

  claim every id in catalog.order { is_settled(catalog, samples, marks, statuses, id) }
  claim is_report(result, catalog, old statuses, statuses)

  var changes = List<Change>()
  for at in start..catalog.order.size {
    invariant every done in 0..at {
      is_settled(catalog, samples, marks, statuses, catalog.order[done])
    }

    invariant is_report(changes, catalog, old statuses, statuses)
    invariant every change in changes {
      any done in 0..at {
        change.parameter == catalog.parameter(catalog.order[done]).name
      }
    }

    id = catalog.order[at]
    position = catalog.position_of(id)
    parameter = catalog.parameter(id)
    previous = statuses[position]
    unmarked = match parameter.source {
      :sensor(max_age) => status_of_sample(samples[position], max_age)
      :formula => worst_input(catalog, statuses, id)
    }

    current = with_mark(unmarked, marks[position])
    if current != previous {
      prove every done in 0..at { not catalog.links.has(catalog.order[done], id) }
      prove every change in changes { not catalog.has_input(change.parameter, parameter.name) }
      statuses[position] = current
      changes.push(Change { parameter: parameter.name, previous, current })
    }
  }

  changes
}

// A mark can only make a status worse.
table with_mark(status: Status, mark: Mark?) -> Status {
  _      | some(:invalid) => :invalid
  :fresh | some(:stale)   => :stale
  _      | _              => status
}

fn status_of_sample(slot: Latest?, max_age: Age) -> Status {
  latest = slot else return :invalid
  if not latest.sample.is_valid { :invalid } else if latest.age > max_age { :stale } else { :fresh }
}

fn worst_input(catalog: Catalog, statuses: [Status], formula: ParameterId) -> Status {
  proved require statuses.size == catalog.size()
  claim follows_inputs(result, catalog, statuses, formula)

  var worst = Status.fresh
  inputs = catalog.links.rights_of(formula)
  for at, input in inputs {
    // The prover can find this itself, but only by a long search that sometimes fails.
    invariant every done in inputs[..at] {
      is_no_better(worst, statuses[catalog.position_of(done)])
    }

    // And the answer is only worse than fresh if an input is as bad.
    invariant worst is :fresh
      or any done in inputs[..at] { statuses[catalog.position_of(done)] == worst }

    status = statuses[catalog.position_of(input)]
    if Int(status) > Int(worst) { worst = status }
  }

  worst
}

// The other claims are in terms of `status`, `latest` and `mark`, so this holds those to the rules
// too. A parameter with no mark has no trace of any that it had.
pub proof fn getters_follow_the_rules(tracker: Tracker, id: ParameterId) {
  require tracker.catalog.has(id)
  claim tracker.mark(id) is not none or match tracker.catalog.parameter(id).source {
    :sensor(max_age) => follows_sample(tracker.status(id), tracker.latest(id), max_age)
    :formula => follows_inputs(tracker.status(id), tracker.catalog, tracker.statuses, id)
  }

  claim tracker.status(id) == tracker.statuses[tracker.catalog.position_of(id)]
  claim tracker.latest(id) == tracker.samples[tracker.catalog.position_of(id)]
  claim tracker.mark(id) == tracker.marks[tracker.catalog.position_of(id)]
}

// However long the chain of formulas, the first never looks better than the parameter at its end.
pub proof fn taint_reaches_all_downstream(tracker: Tracker, chain: [ParameterId]) {
  require chain.size > 0, every id in chain { tracker.catalog.has(id) }
  require every i in 1..chain.size { tracker.catalog.links.has(chain[i - 1], chain[i]) }
  claim is_no_better(tracker.status(chain[0]), tracker.status(chain[chain.size - 1]))

  // So if that one is marked, the first isn't fresh. They may be the same parameter.
  claim tracker.mark(chain[chain.size - 1]) is none or tracker.status(chain[0]) is not :fresh

  if chain.size > 1 {
    // Taking the first link by itself saves a long search.
    prove is_no_better(tracker.status(chain[0]), tracker.status(chain[1]))

    taint_reaches_all_downstream(tracker, chain[1..])
  }
}

// The samples and marks leave no choice of statuses. So once no mark is left, the samples alone do.
pub proof fn same_samples_and_marks_same_statuses(a: Tracker, b: Tracker) {
  require identical(a.catalog, b.catalog)
  require every id in a.catalog.order { a.mark(id) == b.mark(id) }
  require every id in a.catalog.order { a.latest(id) == b.latest(id) }
  claim every id in a.catalog.order { a.status(id) == b.status(id) }

  nothing_heals_alone(a.catalog, a.samples, a.marks, a.statuses, b, a.catalog.order.size)
  nothing_heals_alone(b.catalog, b.samples, b.marks, b.statuses, a, b.catalog.order.size)
}

// If the marks are the same and no raw parameter has got better, then none of the first `count`
// parameters has.
proof fn nothing_heals_alone(
  catalog: Catalog,
  samples: [Latest?],
  marks: [Mark?],
  statuses: [Status],
  before: Tracker,
  count: Size,
) {
  require identical(catalog, before.catalog), count <= catalog.order.size
  require samples.size == catalog.size(), statuses.size == catalog.size()
  require marks.size == catalog.size()
  require every id in catalog.order { marks[catalog.position_of(id)] == before.mark(id) }
  require every id in catalog.order { is_settled(catalog, samples, marks, statuses, id) }
  require every id in catalog.order {
    if catalog.is_raw(id) {
      is_no_better(statuses[catalog.position_of(id)], before.status(id))
    }
  }

  claim every at in 0..count {
    is_no_better(statuses[catalog.position_of(catalog.order[at])], before.status(catalog.order[at]))
  }

  if count > 0 {
    nothing_heals_alone(catalog, samples, marks, statuses, before, count - 1)
  }
}
