//! Runs the ground station's loop, with samples arriving from other threads.
mod common;

use common::{
    cold_monitor, describe, events_until_end, events_until_idle, faulty, formula, live,
    measured_ms_ago, monitor_of, raw, take_turn, warm_monitor, HOUR, PERIOD,
};
use ground_station::{downlink, watch, Event};
use std::collections::BTreeMap;
use std::time::{Duration, SystemTime, UNIX_EPOCH};
use std::{pin::pin, sync::mpsc, thread};
use stet_staleness::stet::{block_on, CallError, Error, ErrorKind, Limits, Micros};
use stet_staleness::Status::{Fresh, Invalid, Stale};
use stet_staleness::{Change, Formula, LoadError, Mark, Monitor, RawParameter, Refusal, Sample};

/// Runs the loop for a pass in which the lists don't change, and no sample is refused.
async fn watch_changes(
    monitor: &mut Monitor,
    downlink: &mut downlink::Receiver,
    mut report: impl FnMut(Change),
) -> Result<(), CallError> {
    watch(monitor, downlink, |event| match event {
        Event::Changed(change) => report(change),
        other => panic!("only good samples were sent, but the loop said {other:?}"),
    })
    .await
}

#[test]
fn the_loop_survives_a_refused_sample_and_notices_a_silent_link() {
    let mut monitor = monitor_of(&["volts"], Micros::from_millis(50));
    let (sender, mut receiver) = downlink::channel();
    let (report, reports) = mpsc::channel();
    thread::spawn(move || {
        block_on(watch(&mut monitor, &mut receiver, |event| report.send(event).unwrap())).unwrap()
    });
    sender.send("watts", live()).unwrap();
    sender.send("volts", live()).unwrap();
    let next = || reports.recv_timeout(Duration::from_secs(30)).unwrap();
    assert_eq!(describe(&[next()]), ["sample of watts: no parameter is named watts"]);
    loop {
        let Event::Changed(change) = next() else { panic!("only one sample was bad") };
        if change.parameter == "total" && change.current == Stale {
            break;
        }
    }
}

#[test]
fn the_loop_survives_a_stamp_whose_milliseconds_were_taken_for_seconds() {
    let mut monitor = monitor_of(&["volts"], Micros::from_millis(20));
    let (sender, mut receiver) = downlink::channel();
    let measured_at = UNIX_EPOCH + Duration::from_secs(1_800_000_000_000);
    sender.send("volts", Sample { measured_at, is_valid: true }).unwrap();
    sender.send("volts", live()).unwrap();
    drop(sender);
    let events = events_until_end(&mut monitor, &mut receiver);
    assert!(
        matches!(&events[0], Event::SampleRefused(name, Error::Call(e)) if name == "volts" && e.kind == ErrorKind::InvalidArgument)
    );
    assert!(events[1..].iter().all(|event| matches!(event, Event::Changed(_))));
    assert_eq!(monitor.status("total").unwrap(), Stale);
}

#[test]
fn the_loop_says_which_samples_it_refused_and_why() {
    let mut monitor = warm_monitor();
    let (sender, mut receiver) = downlink::channel();
    let measured_at = SystemTime::now() + Duration::from_secs(60);
    sender.send("volts", Sample { measured_at, is_valid: false }).unwrap();
    sender.send("power", live()).unwrap();
    sender.send_mark("temp", Mark::Stale).unwrap();
    assert_eq!(
        describe(&events_until_idle(&mut monitor, &mut receiver)),
        [
            "sample of volts: a sample of volts is stamped with a time in the future",
            "sample of power: power is a formula, so it has no samples",
            "no parameter is named temp"
        ]
    );
}

#[test]
fn no_sample_can_stop_the_loop_or_shut_out_the_next() {
    // The stamps are of every size that a SystemTime can hold, on both sides of 1970.
    let spans = (0..63).map(|bit| Duration::from_secs(1 << bit));
    let stamps = spans.flat_map(|span| [UNIX_EPOCH + span, UNIX_EPOCH - span]);
    for measured_at in stamps {
        let mut monitor = monitor_of(&["volts"], Micros::from_millis(1));
        let (sender, mut receiver) = downlink::channel();
        for name in ["volts", "total", "watts", "", "\0"] {
            sender.send(name, Sample { measured_at, is_valid: false }).unwrap();
        }
        sender.send("volts", live()).unwrap();
        drop(sender);
        let end = block_on(watch(&mut monitor, &mut receiver, |event| {
            assert!(matches!(event, Event::Changed(_) | Event::SampleRefused(..)), "{event:?}")
        }));
        assert!(end.is_ok(), "{measured_at:?} ended the loop: {end:?}");
        assert_eq!(monitor.status("total").unwrap(), Stale, "after {measured_at:?}");
    }
}

#[test]
fn samples_that_are_refused_cannot_hold_the_timer_off() {
    let mut monitor = monitor_of(&["volts"], Micros::from_millis(20));
    monitor.feed("volts", &live()).unwrap();
    thread::sleep(Duration::from_millis(21));

    // The downlink is always ready, and a sample that's refused ages nothing.
    let (sender, mut receiver) = downlink::channel();
    (0..3).for_each(|_| sender.send("watts", live()).unwrap());

    // This one is refused too, as from the future, unless the timer's report comes ahead of it.
    let delay = Duration::from_millis(100);
    sender
        .send("volts", Sample { measured_at: SystemTime::now() + delay, is_valid: false })
        .unwrap();
    drop(sender);
    let mut totals = Vec::new();
    block_on(watch(&mut monitor, &mut receiver, |event| match event {
        Event::Changed(change) if change.parameter == "total" => {
            totals.push(change.current);
            thread::sleep(delay);
        }
        Event::Changed(_) => {}
        other => assert_eq!(describe(&[other]), ["sample of watts: no parameter is named watts"]),
    }))
    .unwrap();
    assert_eq!(totals, [Stale, Invalid]);
}

#[test]
fn figures_go_stale_after_the_downlink_closes() {
    let mut monitor = monitor_of(&["volts"], Micros::from_millis(200));
    let (sender, mut receiver) = downlink::channel();
    sender.send("volts", live()).unwrap();
    drop(sender);
    block_on(watch_changes(&mut monitor, &mut receiver, |_| {})).unwrap();
    assert_eq!(monitor.status("total").unwrap(), Stale);
}

#[test]
fn however_a_pass_ends_nothing_is_left_looking_fresh() {
    // No formula has "lone" as an input, and it's the last to expire.
    let sensors = [("quick", 5), ("slow", 20), ("lone", 40)]
        .map(|(name, ms)| RawParameter { name: name.into(), max_age: Micros::from_millis(ms) });
    let formulas = [Formula { name: "total".into(), inputs: vec!["quick".into(), "slow".into()] }];

    // Each digit of `ending`, in base 3, makes a sensor's last sample missing, valid or not valid.
    for ending in 0..27 {
        let mut monitor =
            Monitor::load(&sensors, &formulas, Micros::from_millis(1), Micros(0)).unwrap();
        let mut display = BTreeMap::from_iter(monitor.statuses().unwrap());
        let (sender, mut receiver) = downlink::channel();
        for (sensor, digit) in sensors.iter().zip([ending % 3, ending / 3 % 3, ending / 9]) {
            if digit > 0 {
                sender.send(&sensor.name, Sample { is_valid: digit == 1, ..live() }).unwrap();
            }
        }
        drop(sender);
        block_on(watch_changes(&mut monitor, &mut receiver, |change| {
            display.insert(change.parameter, change.current);
        }))
        .unwrap();
        assert!(display.values().all(|status| *status != Fresh), "ending {ending}: {display:?}");
    }
}

#[test]
fn samples_get_in_even_if_a_tick_takes_longer_than_the_period() {
    let names: Vec<_> = (0..1_000_000).map(|n| format!("p{n}")).collect();
    let sensors: Vec<_> = names.iter().map(String::as_str).collect();
    let mut monitor = monitor_of(&sensors, HOUR);
    let (sender, mut receiver) = downlink::channel();
    let (report, reports) = mpsc::channel();
    sender.send("p7", live()).unwrap();
    drop(sender);
    thread::spawn(move || {
        thread::sleep(Duration::from_millis(2));
        block_on(watch_changes(&mut monitor, &mut receiver, |change| report.send(change).unwrap()))
            .unwrap()
    });
    assert_eq!(reports.recv_timeout(Duration::from_secs(30)).unwrap().parameter, "p7");
}

fn sorted(mut lines: Vec<String>) -> Vec<String> {
    lines.sort();
    lines
}

#[test]
fn samples_get_in_even_if_other_tasks_take_longer_than_the_period() {
    let mut monitor = monitor_of(&["volts"], HOUR);
    let (sender, mut receiver) = downlink::channel();
    sender.send("volts", live()).unwrap();
    {
        let mut station = pin!(watch(&mut monitor, &mut receiver, |_| {}));
        for _ in 0..5 {
            thread::sleep(Duration::from_millis(2));
            take_turn(station.as_mut());
        }
    }
    assert_eq!(monitor.status("total").unwrap(), Fresh);
}

#[test]
fn the_loop_takes_lists_in_order_with_the_samples_and_survives_bad_ones() {
    let seconds = Micros::from_secs;
    let sensors = vec![raw("volts", seconds(2)), raw("amps", seconds(5))];
    let formulas = vec![formula("power", &["volts", "amps"]), formula("margin", &["power"])];
    let mut monitor =
        Monitor::load(&sensors, &formulas, seconds(1), Micros::from_millis(50)).unwrap();
    monitor.feed("volts", &live()).unwrap();
    monitor.feed("amps", &live()).unwrap();

    let (sender, mut receiver) = downlink::channel();
    let cycle = vec![formula("power", &["volts", "amps", "margin"]), formula("margin", &["power"])];
    sender.send_lists(sensors.clone(), cycle).unwrap();
    sender.send_lists(vec![raw("volts", seconds(2)), raw("amps", Micros(-1))], formulas).unwrap();
    sender.send("temp", live()).unwrap();
    sender
        .send_lists(
            [sensors, vec![raw("temp", seconds(2))]].concat(),
            vec![
                formula("power", &["volts", "amps"]),
                formula("margin", &["power", "temp"]),
                formula("draw", &["amps"]),
            ],
        )
        .unwrap();
    sender.send("temp", live()).unwrap();
    drop(sender);

    let events = events_until_end(&mut monitor, &mut receiver);
    assert!(matches!(&events[0], Event::Rejected(Error::Failed(LoadError::Cycle(_)))));
    assert!(describe(&events)[1].contains("an age can't be negative"), "{:?}", events[1]);
    assert_eq!(describe(&events)[2], "sample of temp: no parameter is named temp");

    // Had the first sample of temp been kept, margin would have stayed fresh.
    assert_eq!(sorted(describe(&events[3..5])), ["draw added", "temp added"]);
    assert_eq!(sorted(describe(&events[5..7])), ["draw Invalid>Fresh", "margin Fresh>Invalid"]);
    assert_eq!(describe(&events[7..9]), ["temp Invalid>Fresh", "margin Invalid>Fresh"]);
    assert_eq!(
        sorted(describe(&events[9..])),
        ["amps", "draw", "margin", "power", "temp", "volts"].map(|it| format!("{it} Fresh>Stale"))
    );
}

#[test]
fn the_loop_survives_lists_that_are_too_big_for_its_memory_limit() {
    let mut monitor = monitor_of(&["volts"], Micros::from_millis(1));
    let (sender, mut receiver) = downlink::channel();

    // The limit has room to copy these in, as the early fault shows, but not to check them all.
    let sensors: Vec<_> = (0..20_000).map(|n| raw(&format!("p{n}"), Micros(0))).collect();
    sender.send_lists([&sensors[..1], &sensors].concat(), vec![]).unwrap();
    sender.send_lists(sensors, vec![]).unwrap();
    sender.send("volts", live()).unwrap();
    drop(sender);
    let events =
        Limits::new().memory(3 << 20).run(|| events_until_end(&mut monitor, &mut receiver));
    assert_eq!(describe(&events)[0], "two parameters are named p0");
    assert!(matches!(&events[1], Event::Rejected(Error::Call(e)) if e.kind == ErrorKind::TooLarge));
    assert_eq!(monitor.status("total").unwrap(), Stale);
}

#[test]
fn the_loop_takes_marks_in_order_with_the_samples_and_survives_an_unknown_name() {
    let seconds = Micros::from_secs;
    let sensors = [raw("volts", seconds(2)), raw("amps", seconds(5))];
    let formulas = [formula("power", &["volts", "amps"]), formula("margin", &["power"])];
    let mut monitor =
        Monitor::load(&sensors, &formulas, seconds(1), Micros::from_millis(50)).unwrap();
    let first = live();
    monitor.feed("volts", &first).unwrap();
    monitor.feed("amps", &first).unwrap();

    let (sender, mut receiver) = downlink::channel();
    sender.send_mark("temp", Mark::Invalid).unwrap();
    sender.send_mark("volts", Mark::Invalid).unwrap();
    let measured_at = first.measured_at + Duration::from_millis(1);
    sender.send("volts", Sample { measured_at, is_valid: true }).unwrap();
    sender.send_lift("volts").unwrap();
    drop(sender);

    let events = events_until_end(&mut monitor, &mut receiver);
    let all_go = |step| ["volts", "power", "margin"].map(|name| format!("{name} {step}"));
    assert!(
        matches!(&events[0], Event::Refused(Error::Failed(Refusal::Unknown(it))) if it == "temp")
    );
    assert_eq!(describe(&events[1..4]), all_go("Fresh>Invalid"));
    assert_eq!(describe(&events[4..7]), all_go("Invalid>Fresh"));
    assert_eq!(
        sorted(describe(&events[7..])),
        ["amps", "margin", "power", "volts"].map(|it| format!("{it} Fresh>Stale"))
    );
}

#[test]
fn no_mark_or_lift_overtakes_a_sample_or_new_lists() {
    let mut monitor = Monitor::load(&[], &[], Micros::from_millis(1), Micros(0)).unwrap();
    let (sender, mut receiver) = downlink::channel();
    sender.send_lift("volts").unwrap();
    sender.send_lists(vec![raw("volts", HOUR)], vec![]).unwrap();
    sender.send("volts", live()).unwrap();
    sender.send_mark("volts", Mark::Stale).unwrap();
    sender.send("volts", faulty()).unwrap();
    sender.send_lift("volts").unwrap();
    drop(sender);
    assert_eq!(
        describe(&events_until_end(&mut monitor, &mut receiver)),
        [
            "no parameter is named volts",
            "volts added",
            "volts Invalid>Fresh",
            "volts Fresh>Stale",
            "volts Stale>Invalid"
        ]
    );
    assert_eq!(monitor.mark_of("volts").unwrap(), None);
}

#[test]
fn the_loop_survives_a_name_that_is_too_big_for_its_memory_limit() {
    let mut monitor = monitor_of(&["volts"], Micros::from_millis(1));
    let (sender, mut receiver) = downlink::channel();
    sender.send_mark(&"x".repeat(4 << 20), Mark::Stale).unwrap();
    sender.send(&"x".repeat(4 << 20), live()).unwrap();
    sender.send_mark("volts", Mark::Stale).unwrap();
    drop(sender);
    let events =
        Limits::new().memory(3 << 20).run(|| events_until_end(&mut monitor, &mut receiver));
    assert!(matches!(&events[0], Event::Refused(Error::Call(e)) if e.kind == ErrorKind::TooLarge));
    assert!(
        matches!(&events[1], Event::SampleRefused(_, Error::Call(e)) if e.kind == ErrorKind::TooLarge)
    );
    assert_eq!(monitor.mark_of("volts").unwrap(), Some(Mark::Stale));
}

/// Describes what the loop makes of samples of `volts` that are all waiting when it starts. Each is
/// stamped so many milliseconds from now, and is valid or not.
fn take_waiting(monitor: &mut Monitor, samples: &[(i64, bool)]) -> Vec<String> {
    let (sender, mut receiver) = downlink::channel();
    let now = SystemTime::now();
    for &(ms, is_valid) in samples {
        let span = Duration::from_millis(ms.unsigned_abs());
        let measured_at = if ms < 0 { now - span } else { now + span };
        sender.send("volts", Sample { measured_at, is_valid }).unwrap();
    }
    describe(&events_until_idle(monitor, &mut receiver))
}

const GLITCH: [&str; 4] =
    ["volts Fresh>Invalid", "power Fresh>Invalid", "volts Invalid>Fresh", "power Invalid>Fresh"];

#[test]
fn a_fault_among_waiting_samples_is_not_passed_over() {
    let samples = [(-40, true), (-30, true), (-20, false), (-10, true)];
    assert_eq!(take_waiting(&mut warm_monitor(), &samples), GLITCH);
}

#[test]
fn a_sample_is_not_passed_over_for_one_that_is_refused_or_older() {
    let samples = [(-30, false), (-20, true), (60_000, true), (-10_000, true)];
    let lines = take_waiting(&mut warm_monitor(), &samples);
    assert_eq!(lines[..4], GLITCH);
    assert_eq!(
        lines[4..],
        ["sample of volts: a sample of volts is stamped with a time in the future"]
    );
}

#[test]
fn a_sample_is_passed_over_even_for_one_that_is_ahead_within_the_allowance() {
    let mut monitor =
        Monitor::load(&[raw("volts", Micros::from_secs(60))], &[], PERIOD, Micros::from_secs(60))
            .unwrap();

    // The first would have made it stale.
    let samples = [(-120_000, true), (30_000, true)];
    assert_eq!(take_waiting(&mut monitor, &samples), ["volts Invalid>Fresh"]);
}

#[test]
fn a_sensor_is_heard_even_if_its_next_sample_is_always_waiting() {
    let mut monitor = monitor_of(&["volts"], HOUR);
    let (sender, mut receiver) = downlink::channel();
    let start = SystemTime::now() - Duration::from_secs(1);
    let send_frame = |frame| {
        let sample = Sample { measured_at: start + Duration::from_millis(frame), is_valid: true };
        for name in ["temp", "volts"] {
            sender.send(name, sample.clone()).unwrap();
        }
    };

    // Each frame's refused sample sends the next frame, ahead of this one's turn for `volts`.
    let (mut frames, mut heard_in) = (0, None);
    send_frame(0);
    {
        let mut station = pin!(watch(&mut monitor, &mut receiver, |event| match event {
            Event::Changed(_) => heard_in = Some(frames),
            _ if frames < 100 => {
                frames += 1;
                send_frame(frames);
            }
            _ => {}
        }));
        while take_turn(station.as_mut()) {}
    }
    assert_eq!(heard_in, Some(1));
}

#[test]
fn a_sample_is_not_passed_over_for_a_second_copy() {
    let samples = [(-30, true), (-20, true), (-20, false), (-20, true)];
    assert_eq!(take_waiting(&mut warm_monitor(), &samples), GLITCH[..2]);
}

#[test]
fn a_sample_is_not_passed_over_across_a_lift_or_lists_even_if_they_are_refused() {
    type Send = fn(&downlink::Sender) -> Result<(), downlink::Closed>;
    let kinds: [(Send, &str); 2] = [
        (|sender| sender.send_lift("temp"), "no parameter is named temp"),
        (
            |sender| sender.send_lists(vec![], vec![formula("a", &["a"])]),
            "these formulas form a cycle: a -> a",
        ),
    ];
    for (send, refusal) in kinds {
        let (sender, mut receiver) = downlink::channel();
        sender.send("volts", measured_ms_ago(3000)).unwrap();
        send(&sender).unwrap();
        sender.send("volts", measured_ms_ago(10)).unwrap();
        assert_eq!(
            describe(&events_until_idle(&mut cold_monitor(), &mut receiver)),
            ["volts Invalid>Stale", refusal, "volts Stale>Fresh"]
        );
    }
}

#[test]
fn a_spare_is_added_before_the_changes_and_the_old_sensor_is_removed_after_them() {
    let mut monitor = warm_monitor();
    let (sender, mut receiver) = downlink::channel();
    let sensors = ["volts", "spare"].map(|name| raw(name, Micros::from_secs(2)));
    sender.send_lists(sensors.into(), vec![formula("power", &["volts", "spare"])]).unwrap();
    sender.send("amps", live()).unwrap();
    sender.send("spare", live()).unwrap();
    assert_eq!(
        describe(&events_until_idle(&mut monitor, &mut receiver)),
        [
            "spare added",
            "amps Fresh>Invalid",
            "power Fresh>Invalid",
            "amps removed",
            "sample of amps: no parameter is named amps",
            "spare Invalid>Fresh",
            "power Invalid>Fresh"
        ]
    );
}
