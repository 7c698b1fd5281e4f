//! Runs the ground station's loop, with samples arriving from other threads.
use ground_station::{downlink, watch};
use std::collections::BTreeMap;
use std::time::{Duration, SystemTime, UNIX_EPOCH};
use std::{sync::mpsc, thread};
use stet_staleness::stet::{block_on, Micros};
use stet_staleness::Status::{Fresh, Invalid, Stale};
use stet_staleness::{Formula, Monitor, RawParameter, Sample};

/// Returns a monitor with one formula, `total`, of all the sensors.
fn monitor_of(sensors: &[&str], max_age: Micros) -> Monitor {
    let inputs: Vec<String> = sensors.iter().map(|&name| name.into()).collect();
    let raw: Vec<_> =
        inputs.iter().map(|name| RawParameter { name: name.into(), max_age }).collect();
    let total = Formula { name: "total".into(), inputs };
    Monitor::load(&raw, &[total], Micros::from_millis(1), Micros(0)).unwrap()
}

fn live() -> Sample {
    Sample { measured_at: SystemTime::now(), is_valid: true }
}

#[test]
fn the_loop_survives_a_refused_sample_and_notices_a_silent_link() {
    let mut monitor = monitor_of(&["volts"], Micros::from_millis(50));
    let (sender, receiver) = downlink::channel();
    let (report, reports) = mpsc::channel();
    thread::spawn(move || {
        block_on(watch(&mut monitor, receiver, |change| report.send(change).unwrap())).unwrap()
    });
    sender.send("watts", live());
    sender.send("volts", live());
    loop {
        let change = reports.recv_timeout(Duration::from_secs(30)).unwrap();
        if change.parameter == "total" && change.current == Stale {
            break;
        }
    }
}

#[test]
fn the_loop_survives_a_stamp_whose_milliseconds_were_taken_for_seconds() {
    let mut monitor = monitor_of(&["volts"], Micros::from_millis(20));
    let (sender, receiver) = downlink::channel();
    let measured_at = UNIX_EPOCH + Duration::from_secs(1_800_000_000_000);
    sender.send("volts", Sample { measured_at, is_valid: true });
    sender.send("volts", live());
    drop(sender);
    block_on(watch(&mut monitor, receiver, |_| {})).unwrap();
    assert_eq!(monitor.status("total").unwrap(), Stale);
}

#[test]
fn no_sample_can_stop_the_loop_or_shut_out_the_next() {
    // The stamps are of every size that a SystemTime can hold, on both sides of 1970.
    let spans = (0..63).map(|bit| Duration::from_secs(1 << bit));
    let stamps = spans.flat_map(|span| [UNIX_EPOCH + span, UNIX_EPOCH - span]);
    for measured_at in stamps {
        let mut monitor = monitor_of(&["volts"], Micros::from_millis(1));
        let (sender, receiver) = downlink::channel();
        for name in ["volts", "total", "watts", "", "\0"] {
            sender.send(name, Sample { measured_at, is_valid: false });
        }
        sender.send("volts", live());
        drop(sender);
        let end = block_on(watch(&mut monitor, receiver, |_| {}));
        assert!(end.is_ok(), "{measured_at:?} ended the loop: {end:?}");
        assert_eq!(monitor.status("total").unwrap(), Stale, "after {measured_at:?}");
    }
}

#[test]
fn samples_that_are_refused_cannot_hold_the_timer_off() {
    let mut monitor = monitor_of(&["volts"], Micros::from_millis(20));
    monitor.feed("volts", &live()).unwrap();
    thread::sleep(Duration::from_millis(21));

    // The downlink is always ready, and a sample that's refused ages nothing.
    let (sender, receiver) = downlink::channel();
    (0..3).for_each(|_| sender.send("watts", live()));

    // This one is refused too, as from the future, unless the timer's report comes ahead of it.
    let delay = Duration::from_millis(100);
    sender.send("volts", Sample { measured_at: SystemTime::now() + delay, is_valid: false });
    drop(sender);
    let mut totals = Vec::new();
    block_on(watch(&mut monitor, receiver, |change| {
        if change.parameter == "total" {
            totals.push(change.current);
            thread::sleep(delay);
        }
    }))
    .unwrap();
    assert_eq!(totals, [Stale, Invalid]);
}

#[test]
fn figures_go_stale_after_the_downlink_closes() {
    let mut monitor = monitor_of(&["volts"], Micros::from_millis(200));
    let (sender, receiver) = downlink::channel();
    sender.send("volts", live());
    drop(sender);
    block_on(watch(&mut monitor, receiver, |_| {})).unwrap();
    assert_eq!(monitor.status("total").unwrap(), Stale);
}

#[test]
fn however_a_pass_ends_nothing_is_left_looking_fresh() {
    // No formula has "lone" as an input, and it's the last to expire.
    let sensors = [("quick", 5), ("slow", 20), ("lone", 40)]
        .map(|(name, ms)| RawParameter { name: name.into(), max_age: Micros::from_millis(ms) });
    let formulas = [Formula { name: "total".into(), inputs: vec!["quick".into(), "slow".into()] }];

    // Each digit of `ending`, in base 3, makes a sensor's last sample missing, valid or not valid.
    for ending in 0..27 {
        let mut monitor =
            Monitor::load(&sensors, &formulas, Micros::from_millis(1), Micros(0)).unwrap();
        let mut display = BTreeMap::from_iter(monitor.statuses().unwrap());
        let (sender, receiver) = downlink::channel();
        for (sensor, digit) in sensors.iter().zip([ending % 3, ending / 3 % 3, ending / 9]) {
            if digit > 0 {
                sender.send(&sensor.name, Sample { is_valid: digit == 1, ..live() });
            }
        }
        drop(sender);
        block_on(watch(&mut monitor, receiver, |change| {
            display.insert(change.parameter, change.current);
        }))
        .unwrap();
        assert!(display.values().all(|status| *status != Fresh), "ending {ending}: {display:?}");
    }
}

#[test]
fn no_change_is_lost_while_samples_race_the_timer() {
    let sensors = ["a", "b", "c"];
    let mut monitor = monitor_of(&sensors, Micros(700));
    let (sender, receiver) = downlink::channel();
    let mut display = BTreeMap::from_iter(monitor.statuses().unwrap());
    thread::spawn(move || {
        thread::scope(|scope| {
            for name in sensors {
                let sender = &sender;
                scope.spawn(move || {
                    for round in 0..1000 {
                        sender.send(name, live());
                        thread::sleep(Duration::from_micros(round * 37 % 2000));
                    }
                });
            }
        })
    });
    block_on(watch(&mut monitor, receiver, |change| {
        assert_eq!(display.insert(change.parameter, change.current), Some(change.previous));
    }))
    .unwrap();
    assert_eq!(display, BTreeMap::from_iter(monitor.statuses().unwrap()));
    assert_eq!(display["total"], Stale);
}

#[test]
fn samples_get_in_even_if_a_tick_takes_longer_than_the_period() {
    let names: Vec<_> = (0..1_000_000).map(|n| format!("p{n}")).collect();
    let sensors: Vec<_> = names.iter().map(String::as_str).collect();
    let mut monitor = monitor_of(&sensors, Micros::from_secs(3600));
    let (sender, receiver) = downlink::channel();
    let (report, reports) = mpsc::channel();
    sender.send("p7", live());
    drop(sender);
    thread::spawn(move || {
        thread::sleep(Duration::from_millis(2));
        block_on(watch(&mut monitor, receiver, |change| report.send(change).unwrap())).unwrap()
    });
    assert_eq!(reports.recv_timeout(Duration::from_secs(30)).unwrap().parameter, "p7");
}
