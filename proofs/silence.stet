// Proves, over any run of the real calls, that a sensor that stops reporting stops looking fresh.

part of staleness

pub type Call =
  | tick
  | feed(name: Text, sample: Sample)
  | reload(raw_parameters: List<RawParameter>, formulas: List<Formula>)
  | mark(name: Text, Mark)
  | lift(name: Text)

// Makes the calls, apart from any that would feed the silent sensor. Only the prover uses this.
pub fn run_in_silence(edit monitor: Monitor, silent: Str, calls: [Call]) {
  // However closely the calls follow each other, and however often the lists change, no time is
  // lost between them. The maximum age is the one that's in force at the end.
  claim if monitor.tracker.catalog.find(silent) is some(id)
      and monitor.tracker.catalog.parameter(id).source is :sensor(max_age)
      and monitor.aged_at - (old monitor).aged_at > max_age {
    monitor.tracker.status(id) is not :fresh
  }

  for call in calls {
    invariant if monitor.tracker.latest_of(silent) is some(latest) {
      latest.age >= monitor.aged_at - (old monitor).aged_at
    }

    call_in_silence(edit monitor, silent, call)
  }
}

// If it has a sample, it had one before, and none of the time in between has been lost.
spec fn has_lost_no_time(before: Monitor, after: Monitor, silent: Str) -> Bool {
  if after.tracker.latest_of(silent) is some(latest) {
    before.tracker.latest_of(silent) is some(held)
      and latest.age >= held.age + (after.aged_at - before.aged_at)
  }
}

fn call_in_silence(edit monitor: Monitor, silent: Str, call: Call) {
  claim monitor.aged_at >= (old monitor).aged_at
  claim has_lost_no_time(old monitor, monitor, silent)

  match call {
    :tick => {
      _ = monitor.tick()

      // Proving it for each kind of call saves a long search.
      proof aging_loses_no_time(old monitor, monitor, silent)
    }
    :feed(name, sample) => if name != silent {
      _ = monitor.feed(name, sample) catch _ { return }

      // The sample was for another parameter.
      prove if monitor.tracker.catalog.find(silent) is some(id) {
        monitor.tracker.catalog.order.has(id) and monitor.tracker.catalog.find(name) != id
      }

      // So this one has only aged.
      prove has_lost_no_time(old monitor, monitor, silent)
    }
    :reload(raw_parameters, formulas) => {
      _ = monitor.reload(raw_parameters, formulas) catch _ { return }
      prove if monitor.tracker.catalog.find(silent) is some(id) {
        monitor.tracker.catalog.order.has(id)
          and monitor.tracker.catalog.parameter(id).name == silent
      }

      // Any sample that it has was carried over by its name.
      prove has_lost_no_time(old monitor, monitor, silent)
    }
    :mark(name, mark) => {
      _ = monitor.mark(name, mark) catch _ { return }
    }
    :lift(name) => {
      _ = monitor.lift(name) catch _ { return }
    }
  }
}

proof fn aging_loses_no_time(before: Monitor, after: Monitor, silent: Str) {
  require has_aged_all_at_least(before, after)
  claim has_lost_no_time(before, after, silent)
}
