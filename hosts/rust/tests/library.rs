//! Calls the built library, on the real clock. No test needs the machine to be quick.
mod common;

use common::{faulty, formula, live, measured_ms_ago, raw, HOUR};
use std::future::{poll_fn, Future};
use std::{
    pin::pin,
    sync::Mutex,
    task::Poll,
    thread,
    time::{Duration, Instant, SystemTime},
};
use stet_staleness::stet::{block_on, Error, ErrorKind, Micros};
use stet_staleness::Status::{Fresh, Invalid, Stale};
use stet_staleness::{
    Change, Formula, LoadError, Mark, Monitor, RawParameter, Refusal, Sample, Status,
};

const SHORT_PERIOD: Micros = Micros::from_millis(20);

fn change(parameter: &str, previous: Status, current: Status) -> Change {
    Change { parameter: parameter.into(), previous, current }
}

fn load(raw_parameters: &[RawParameter], formulas: &[Formula]) -> Monitor {
    Monitor::load(raw_parameters, formulas, SHORT_PERIOD, Micros(0)).unwrap()
}

#[test]
fn samples_and_changes_cross_over() {
    let raw_parameters = [raw("volts", HOUR), raw("amps", HOUR)];
    let mut monitor = load(&raw_parameters, &[formula("power", &["volts", "amps"])]);
    assert_eq!(monitor.feed("volts", &live()).unwrap(), [change("volts", Invalid, Fresh)]);

    let played_back = measured_ms_ago(7_200_000);
    assert_eq!(
        monitor.feed("amps", &played_back).unwrap(),
        [change("amps", Invalid, Stale), change("power", Invalid, Stale)]
    );
    assert_eq!(monitor.age("amps").unwrap().map(|age| age.0 / HOUR.0), Some(2));
    assert_eq!(monitor.status("power").unwrap(), Stale);
}

#[test]
fn a_cycle_is_rejected_with_its_names() {
    let formulas = [formula("a", &["b"]), formula("b", &["a"])];
    let error = Monitor::load(&[], &formulas, SHORT_PERIOD, Micros(0)).unwrap_err();
    assert!(matches!(&error, Error::Failed(LoadError::Cycle(names)) if names == &["a", "b"]));
    assert_eq!(error.to_string(), "these formulas form a cycle: a -> b -> a");
}

#[test]
fn a_bad_argument_is_refused_and_the_monitor_carries_on() {
    let negative_age = [raw("volts", Micros(-1))];
    assert!(matches!(
        Monitor::load(&negative_age, &[], SHORT_PERIOD, Micros(0)),
        Err(Error::Call(_))
    ));
    assert!(matches!(Monitor::load(&[], &[], Micros(999), Micros(0)), Err(Error::Call(_))));

    let mut monitor = load(&[raw("volts", HOUR)], &[]);
    let early = Sample { measured_at: SystemTime::now() + Duration::from_secs(3600), ..live() };
    assert!(matches!(monitor.feed("volts", &early), Err(Error::Failed(Refusal::FromTheFuture(_)))));
    assert!(matches!(monitor.feed("watts", &live()), Err(Error::Failed(Refusal::Unknown(_)))));
    assert_eq!(monitor.feed("volts", &live()).unwrap(), [change("volts", Invalid, Fresh)]);
}

#[test]
fn a_negative_allowance_is_rejected_as_a_negative_maximum_age_is() {
    for (max_age, allowance) in [(Micros(-1), HOUR), (HOUR, Micros(-1))] {
        let result = Monitor::load(&[raw("volts", max_age)], &[], SHORT_PERIOD, allowance);
        assert!(matches!(result, Err(Error::Call(e)) if e.kind == ErrorKind::InvalidArgument));
    }
}

#[test]
fn new_lists_with_a_negative_maximum_age_change_nothing() {
    let formulas = [formula("power", &["volts", "amps"]), formula("margin", &["power"])];
    let max_age = Micros::from_millis(1);
    let mut monitor = load(&[raw("volts", max_age), raw("amps", HOUR)], &formulas);
    monitor.feed("amps", &live()).unwrap();
    monitor.feed("volts", &live()).unwrap();
    let state = |it: &Monitor| (it.statuses().unwrap(), ["volts", "amps"].map(|n| it.age(n).ok()));
    let before = state(&monitor);
    thread::sleep(Duration::from_millis(2));

    let result = monitor.reload(&[raw("volts", max_age), raw("amps", Micros(-1))], &formulas);
    assert!(matches!(result, Err(Error::Call(e)) if e.kind == ErrorKind::InvalidArgument));
    assert_eq!(state(&monitor), before);
    block_on(monitor.tick()).unwrap();
    assert_eq!(monitor.status("margin").unwrap(), Stale);
}

#[test]
fn a_stamp_may_be_ahead_by_the_allowance() {
    let mut monitor = Monitor::load(&[raw("volts", HOUR)], &[], SHORT_PERIOD, HOUR).unwrap();
    let ahead = |s| Sample { measured_at: SystemTime::now() + Duration::from_secs(s), ..live() };
    let refused = monitor.feed("volts", &ahead(7200));
    assert!(matches!(refused, Err(Error::Failed(Refusal::FromTheFuture(_)))));
    assert_eq!(monitor.feed("volts", &ahead(3600)).unwrap(), [change("volts", Invalid, Fresh)]);
    assert_eq!(monitor.age("volts").unwrap(), Some(Micros(0)));
}

#[test]
fn an_age_keeps_growing_when_the_monitor_moves_between_threads() {
    let mut monitor = load(&[raw("volts", HOUR), raw("amps", HOUR)], &[]);
    monitor.feed("volts", &live()).unwrap();
    thread::sleep(Duration::from_millis(50));
    let age = thread::spawn(move || {
        monitor.feed("amps", &live()).unwrap();
        monitor.age("volts").unwrap().unwrap()
    });
    assert!(age.join().unwrap() >= Micros::from_millis(50));
}

#[test]
fn a_silent_sensor_ages_by_the_clock_on_a_busy_downlink() {
    let max_age = Micros::from_millis(20);
    let mut monitor = load(&[raw("silent", max_age), raw("busy", HOUR)], &[]);
    monitor.feed("silent", &live()).unwrap();

    // The feeds are microseconds apart, and the timer never runs.
    let start = Instant::now();
    while start.elapsed() < Duration::from_millis(21) {
        monitor.feed("busy", &live()).unwrap();
    }
    monitor.feed("busy", &live()).unwrap();
    assert!(monitor.age("silent").unwrap().unwrap() > max_age);
    assert_eq!(monitor.status("silent").unwrap(), Stale);
}

#[test]
fn threads_that_feed_at_once_are_told_one_unbroken_history() {
    let names = ["a", "b", "c", "d"];
    let monitor = load(&names.map(|name| raw(name, HOUR)), &[formula("sum", &names)]);
    let start = SystemTime::now() - Duration::from_secs(1);
    let shared = Mutex::new((monitor, Vec::new()));
    thread::scope(|scope| {
        for name in names {
            let shared = &shared;
            scope.spawn(move || {
                for round in 0..1000 {
                    let (monitor, history) = &mut *shared.lock().unwrap();
                    let measured_at = start + Duration::from_micros(round);
                    let sample = Sample { measured_at, is_valid: round % 2 == 1 };
                    history.extend(monitor.feed(name, &sample).unwrap());
                }
            });
        }
    });

    let (_, history) = shared.into_inner().unwrap();
    for name in ["a", "b", "c", "d", "sum"] {
        let mut shown = Invalid;
        for change in history.iter().filter(|change| change.parameter == name) {
            assert_eq!(change.previous, shown);
            shown = change.current;
        }
        assert_eq!(shown, Fresh);
    }
}

/// Returns the formulas `p1` to `p100000`, each of the one before, with `p1` of this sensor. Each is
/// listed ahead of its input.
fn chain_from(sensor: &str) -> Vec<Formula> {
    let link = |n: usize| formula(&format!("p{n}"), &[&format!("p{}", n - 1)]);
    (2..=100_000).rev().map(link).chain([formula("p1", &[sensor])]).collect()
}

/// Returns the changes of a whole chain whose formulas all take the same step.
fn whole_chain_goes(previous: Status, current: Status) -> impl Iterator<Item = Change> {
    (1..=100_000).map(move |n| change(&format!("p{n}"), previous, current))
}

#[test]
fn one_sensor_taints_a_chain_of_100_000_formulas() {
    let mut monitor = load(&[raw("p0", HOUR)], &chain_from("p0"));
    assert_eq!(monitor.feed("p0", &live()).unwrap().len(), 100_001);
    assert_eq!(
        monitor.feed("p0", &faulty()).unwrap().last(),
        Some(&change("p100000", Fresh, Invalid))
    );
}

#[test]
fn one_mark_taints_a_chain_of_100_000_formulas() {
    let mut monitor = load(&[raw("p0", HOUR)], &chain_from("p0"));
    monitor.feed("p0", &live()).unwrap();

    assert!(monitor
        .mark("p1", Mark::Stale)
        .unwrap()
        .into_iter()
        .eq(whole_chain_goes(Fresh, Stale)));
    assert!(monitor.lift("p1").unwrap().into_iter().eq(whole_chain_goes(Stale, Fresh)));
}

#[test]
fn a_chain_of_100_000_formulas_moves_to_a_spare_sensor() {
    let mut monitor = load(&[raw("gyro", HOUR), raw("spare", HOUR)], &chain_from("gyro"));
    monitor.feed("spare", &live()).unwrap();

    let reload = monitor.reload(&[raw("spare", HOUR)], &chain_from("spare")).unwrap();
    assert_eq!((reload.added, reload.removed), (vec![], vec!["gyro".into()]));
    assert!(reload.changes.into_iter().eq(whole_chain_goes(Invalid, Fresh)));
}

#[test]
fn the_timer_sleeps_and_then_reports_a_silent_sensor() {
    let start = Instant::now();
    let mut monitor =
        load(&[raw("volts", Micros::from_millis(1))], &[formula("power", &["volts"])]);
    monitor.feed("volts", &live()).unwrap();
    thread::sleep(Duration::from_millis(2));
    assert_eq!(
        block_on(monitor.tick()).unwrap(),
        [change("volts", Fresh, Stale), change("power", Fresh, Stale)]
    );
    assert_eq!(block_on(monitor.tick()).unwrap(), []);
    assert!(start.elapsed() >= Duration::from_millis(40));
}

#[test]
fn a_tick_that_is_dropped_loses_no_change() {
    // It's dropped while it's still asleep, and then just after its sleep has ended.
    for pause in [2, 40] {
        let mut monitor = load(&[raw("volts", Micros::from_millis(1))], &[]);
        monitor.feed("volts", &live()).unwrap();
        thread::sleep(Duration::from_millis(2));
        let mut changes = Vec::new();
        block_on(async {
            let mut tick = pin!(monitor.tick());
            // On a slow machine, the tick may be due already.
            if let Poll::Ready(result) = poll_fn(|cx| Poll::Ready(tick.as_mut().poll(cx))).await {
                changes = result.unwrap();
            }
            thread::sleep(Duration::from_millis(pause));
        });
        changes.extend(block_on(monitor.tick()).unwrap());
        assert_eq!(changes, [change("volts", Fresh, Stale)], "after {pause} ms");
    }
}

#[test]
fn a_sample_stamped_by_this_machine_is_never_from_the_future() {
    let mut monitor = load(&[raw("volts", HOUR)], &[]);
    for _ in 0..100_000 {
        monitor.feed("volts", &live()).unwrap();
    }
}
