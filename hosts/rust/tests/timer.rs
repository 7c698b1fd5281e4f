//! Checks that the loop's timer and its messages can't shut each other out, and how a pass ends.
mod common;

use common::{describe, formula, live, monitor_of, raw, take_turn, HOUR};
use ground_station::{downlink, watch, Event};
use std::collections::BTreeMap;
use std::time::{Duration, SystemTime};
use std::{pin::pin, sync::mpsc, thread};
use stet_staleness::stet::{block_on, CallError, Micros};
use stet_staleness::Status::{Fresh, Invalid, Stale};
use stet_staleness::{Change, Monitor, Sample};

/// Runs the loop for a pass in which the lists don't change, and no sample is refused.
async fn watch_changes(
    monitor: &mut Monitor,
    downlink: &mut downlink::Receiver,
    mut report: impl FnMut(Change),
) -> Result<(), CallError> {
    watch(monitor, downlink, |event| match event {
        Event::Changed(change) => report(change),
        other => panic!("only good samples were sent, but the loop said {other:?}"),
    })
    .await
}

#[test]
fn samples_that_are_refused_cannot_hold_the_timer_off() {
    let mut monitor = monitor_of(&["volts"], Micros::from_millis(20));
    monitor.feed("volts", &live()).unwrap();
    thread::sleep(Duration::from_millis(21));

    // The downlink is always ready, and a sample that's refused ages nothing.
    let (sender, mut receiver) = downlink::channel();
    (0..3).for_each(|_| sender.send("watts", live()).unwrap());

    // This one is refused too, as from the future, unless the timer's report comes ahead of it.
    let delay = Duration::from_millis(100);
    sender
        .send("volts", Sample { measured_at: SystemTime::now() + delay, is_valid: false })
        .unwrap();
    drop(sender);
    let mut totals = Vec::new();
    block_on(watch(&mut monitor, &mut receiver, |event| match event {
        Event::Changed(change) if change.parameter == "total" => {
            totals.push(change.current);
            thread::sleep(delay);
        }
        Event::Changed(_) => {}
        other => assert_eq!(describe(&[other]), ["sample of watts: no parameter is named watts"]),
    }))
    .unwrap();
    assert_eq!(totals, [Stale, Invalid]);
}

#[test]
fn samples_get_in_even_if_a_tick_takes_longer_than_the_period() {
    let names: Vec<_> = (0..1_000_000).map(|n| format!("p{n}")).collect();
    let sensors: Vec<_> = names.iter().map(String::as_str).collect();
    let mut monitor = monitor_of(&sensors, HOUR);
    let (sender, mut receiver) = downlink::channel();
    let (report, reports) = mpsc::channel();
    sender.send("p7", live()).unwrap();
    drop(sender);
    thread::spawn(move || {
        thread::sleep(Duration::from_millis(2));
        block_on(watch_changes(&mut monitor, &mut receiver, |change| report.send(change).unwrap()))
            .unwrap()
    });
    assert_eq!(reports.recv_timeout(Duration::from_secs(30)).unwrap().parameter, "p7");
}

#[test]
fn samples_get_in_even_if_other_tasks_take_longer_than_the_period() {
    let mut monitor = monitor_of(&["volts"], HOUR);
    let (sender, mut receiver) = downlink::channel();
    sender.send("volts", live()).unwrap();
    {
        let mut station = pin!(watch(&mut monitor, &mut receiver, |_| {}));
        for _ in 0..5 {
            thread::sleep(Duration::from_millis(2));
            take_turn(station.as_mut());
        }
    }
    assert_eq!(monitor.status("total").unwrap(), Fresh);
}

#[test]
fn figures_go_stale_after_the_downlink_closes() {
    let mut monitor = monitor_of(&["volts"], Micros::from_millis(200));
    let (sender, mut receiver) = downlink::channel();
    sender.send("volts", live()).unwrap();
    drop(sender);
    block_on(watch_changes(&mut monitor, &mut receiver, |_| {})).unwrap();
    assert_eq!(monitor.status("total").unwrap(), Stale);
}

#[test]
fn however_a_pass_ends_nothing_is_left_looking_fresh() {
    // No formula has "lone" as an input, and it's the last to expire.
    let sensors = [("quick", 5), ("slow", 20), ("lone", 40)]
        .map(|(name, ms)| raw(name, Micros::from_millis(ms)));
    let formulas = [formula("total", &["quick", "slow"])];

    // Each digit of `ending`, in base 3, makes a sensor's last sample missing, valid or not valid.
    for ending in 0..27 {
        let mut monitor =
            Monitor::load(&sensors, &formulas, Micros::from_millis(1), Micros(0)).unwrap();
        let mut display = BTreeMap::from_iter(monitor.statuses().unwrap());
        let (sender, mut receiver) = downlink::channel();
        for (sensor, digit) in sensors.iter().zip([ending % 3, ending / 3 % 3, ending / 9]) {
            if digit > 0 {
                sender.send(&sensor.name, Sample { is_valid: digit == 1, ..live() }).unwrap();
            }
        }
        drop(sender);
        block_on(watch_changes(&mut monitor, &mut receiver, |change| {
            display.insert(change.parameter, change.current);
        }))
        .unwrap();
        assert!(display.values().all(|status| *status != Fresh), "ending {ending}: {display:?}");
    }
}
