// Proves, over any run of the real calls, that the reported changes are enough to keep a display
// true.

part of staleness

// What a display that showed `start` for this name shows after the changes. It's none if one of
// them didn't start from the status that the display had.
pub spec fn followed(start: Status?, name: Str, changes: [Change]) -> Status? {
  last = changes.last() else return start
  shown = followed(start, name, changes[..changes.size - 1])
  if last.parameter != name { shown } else if shown == last.previous { last.current } else { none }
}

// Loads a monitor, makes the calls, and returns it with all the changes that they reported. The
// name may be any at all, such as one that's added or removed along the way. Only the prover uses
// this.
pub fn run_with_display(
  raw_parameters: [RawParameter],
  formulas: [Formula],
  period: Period,
  allowance: Allowance,
  calls: [Call],
  name: Str,
) -> (Monitor, List<Change>) fails LoadError {
  claim if succeeds {
    followed(:invalid, name, result.1) == result.0.tracker.status_of(name)
  }

  var monitor = Monitor.load(raw_parameters, formulas, period, allowance)
  var history = List<Change>()
  for call in calls {
    invariant followed(:invalid, name, history) == monitor.tracker.status_of(name)

    spec before = history
    changes = call_with_display(edit monitor, name, call)
    history += changes
    proof follows_in_turn(:invalid, name, history, before.size)
  }

  (monitor, history)
}

// A display that had the name's status in `before` is left with its status in `after`.
spec fn leads(changes: [Change], name: Str, before: Tracker, after: Tracker) -> Bool {
  followed(before.status_of(name), name, changes) == after.status_of(name)
}

fn call_with_display(edit monitor: Monitor, name: Str, call: Call) -> List<Change> {
  claim leads(result, name, (old monitor).tracker, monitor.tracker)

  spec before = monitor.tracker
  match call {
    :tick => monitor.tick()
    :feed(sensor, sample) => {
      changes = monitor.feed(sensor, sample) catch _ { return [] }
      proof two_reports_lead(changes, name, before, monitor.tracker)
      changes
    }
    :reload(raw_parameters, formulas) => {
      reload = monitor.reload(raw_parameters, formulas) catch _ { return [] }
      proof reload_leads(reload.changes, reload.removed, name, before, monitor.tracker)
      reload.changes
    }
    :mark(marked, mark) => {
      changes = monitor.mark(marked, mark) catch _ { return [] }

      // There's one report for the aging, and one for the mark.
      proof two_reports_lead(changes, name, before, monitor.tracker)
      changes
    }
    :lift(marked) => {
      changes = monitor.lift(marked) catch _ { return [] }

      // There's one report for the aging, and one for the lift.
      proof two_reports_lead(changes, name, before, monitor.tracker)
      changes
    }
  }
}

proof fn two_reports_lead(changes: [Change], name: Str, before: Tracker, after: Tracker) {
  require any split in 0..=changes.size {
    any aged: Tracker {
      aged.has_reported(changes[..split], before) and after.has_reported(changes[split..], aged)
    }
  }

  claim leads(changes, name, before, after)

  prove every split in 0..=changes.size {
    every aged: Tracker {
      if aged.has_reported(changes[..split], before)
          and after.has_reported(changes[split..], aged) {
        leads(changes, name, before, after)
      }
    }
  } by {
    report_leads(changes[..split], name, before, aged)
    report_leads(changes[split..], name, aged, after)
    follows_in_turn(before.status_of(name), name, changes, split)
  }
}

proof fn reload_leads(
  changes: [Change],
  removed: [Text],
  name: Str,
  before: Tracker,
  after: Tracker,
) {
  require before.catalog.has_only_here(removed, after.catalog)
  require any split in 0..=changes.size {
    any aged: Tracker {
      aged.has_reported(changes[..split], before)
        and after.has_reported_reload(changes[split..], removed, aged)
    }
  }

  claim leads(changes, name, before, after)

  prove every split in 0..=changes.size {
    every aged: Tracker {
      if aged.has_reported(changes[..split], before)
          and after.has_reported_reload(changes[split..], removed, aged) {
        leads(changes, name, before, after)
      }
    }
  } by {
    report_leads(changes[..split], name, before, aged)
    new_lists_lead(changes[split..], removed, name, aged, after)
    follows_in_turn(before.status_of(name), name, changes, split)
  }
}

proof fn report_leads(changes: [Change], name: Str, before: Tracker, after: Tracker) {
  require after.has_reported(changes, before)
  claim leads(changes, name, before, after)

  follows_one_change(before.status_of(name), after.status_of(name), name, changes)
}

// No name is both removed and in the new lists, so none is in both parts.
proof fn new_lists_lead(
  changes: [Change],
  removed: [Text],
  name: Str,
  before: Tracker,
  after: Tracker,
) {
  require before.catalog.has_only_here(removed, after.catalog)
  require after.has_reported_reload(changes, removed, before)
  claim leads(changes, name, before, after)

  follows_one_change(before.status_of(name), after.status_of(name), name, changes)
}

proof fn follows_one_change(start: Status, end: Status, name: Str, changes: [Change]) {
  require changes.all_distinct(change => change.parameter)
  require every change in changes {
    if change.parameter == name { change.previous == start and change.current == end }
  }

  claim followed(start, name, changes)
    == if (any change in changes { change.parameter == name }) { end } else { start }

  if changes.size > 0 {
    follows_one_change(start, end, name, changes[..changes.size - 1])
  }
}

proof fn follows_in_turn(start: Status?, name: Str, changes: [Change], split: Int) {
  require 0 <= split <= changes.size
  claim followed(start, name, changes)
    == followed(followed(start, name, changes[..split]), name, changes[split..])

  if split < changes.size {
    follows_in_turn(start, name, changes[..changes.size - 1], split)
  }
}
