// Proves, over any run of the real calls, that a sensor that stops reporting stops looking fresh.

part of staleness

pub type Call = tick | feed(name: Text, sample: Sample)

// Makes the calls, apart from any that would feed the silent sensor. Only the prover uses this.
pub fn run_in_silence(edit monitor: Monitor, silent: ParameterId, calls: [Call]) {
  require monitor.tracker.catalog.has(silent)

  // However closely the calls follow each other, no time is lost between them.
  claim if (old monitor).tracker.catalog.parameter(silent).source is :sensor(max_age)
      and monitor.aged_at - (old monitor).aged_at > max_age {
    monitor.tracker.status(silent) is not :fresh
  }

  for call in calls {
    invariant if monitor.tracker.catalog.is_raw(silent)
        and monitor.tracker.latest(silent) is some(latest) {
      latest.age >= monitor.aged_at - (old monitor).aged_at
    }

    call_in_silence(edit monitor, silent, call)
  }
}

fn call_in_silence(edit monitor: Monitor, silent: ParameterId, call: Call) {
  require monitor.tracker.catalog.has(silent)
  claim identical(monitor.tracker.catalog, (old monitor).tracker.catalog)
  claim monitor.aged_at >= (old monitor).aged_at
  claim if monitor.tracker.catalog.is_raw(silent)
      and monitor.tracker.latest(silent) is some(latest) {
    (old monitor).tracker.latest(silent) is some(held)
      and latest.age >= held.age + (monitor.aged_at - (old monitor).aged_at)
  }

  match call {
    :tick => _ = monitor.tick()
    :feed(name, sample) => if monitor.tracker.catalog.find(name) != silent {
      _ = monitor.feed(name, sample) catch _ { return }
    }
  }
}
