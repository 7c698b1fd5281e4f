//! Checks which waiting samples the loop passes over, and that none is lost by it.
mod common;

use common::{
    cold_monitor, describe, events_until_idle, formula, measured_ms_ago, monitor_of, raw,
    take_turn, warm_monitor, HOUR, PERIOD,
};
use ground_station::{downlink, watch, Event};
use std::time::{Duration, SystemTime};
use std::{cell::Cell, pin::pin, thread};
use stet_staleness::stet::Micros;
use stet_staleness::{Monitor, Sample};

/// Describes what the loop makes of samples of `volts` that are all waiting when it starts. Each is
/// stamped so many milliseconds from now, and is valid or not.
fn take_waiting(monitor: &mut Monitor, samples: &[(i64, bool)]) -> Vec<String> {
    let (sender, mut receiver) = downlink::channel();
    let now = SystemTime::now();
    for &(ms, is_valid) in samples {
        let span = Duration::from_millis(ms.unsigned_abs());
        let measured_at = if ms < 0 { now - span } else { now + span };
        sender.send("volts", Sample { measured_at, is_valid }).unwrap();
    }
    describe(&events_until_idle(monitor, &mut receiver))
}

const GLITCH: [&str; 4] =
    ["volts Fresh>Invalid", "power Fresh>Invalid", "volts Invalid>Fresh", "power Invalid>Fresh"];

#[test]
fn a_fault_among_waiting_samples_is_not_passed_over() {
    let samples = [(-40, true), (-30, true), (-20, false), (-10, true)];
    assert_eq!(take_waiting(&mut warm_monitor(), &samples), GLITCH);
}

#[test]
fn a_sample_is_not_passed_over_for_one_that_is_refused_or_older() {
    let samples = [(-30, false), (-20, true), (60_000, true), (-10_000, true)];
    let lines = take_waiting(&mut warm_monitor(), &samples);
    assert_eq!(lines[..4], GLITCH);
    assert_eq!(
        lines[4..],
        ["sample of volts: a sample of volts is stamped with a time in the future"]
    );
}

#[test]
fn a_sample_is_passed_over_even_for_one_that_is_ahead_within_the_allowance() {
    let mut monitor =
        Monitor::load(&[raw("volts", Micros::from_secs(60))], &[], PERIOD, Micros::from_secs(60))
            .unwrap();

    // The first would have made it stale.
    let samples = [(-120_000, true), (30_000, true)];
    assert_eq!(take_waiting(&mut monitor, &samples), ["volts Invalid>Fresh"]);
}

#[test]
fn a_sample_is_not_passed_over_for_a_second_copy() {
    let samples = [(-30, true), (-20, true), (-20, false), (-20, true)];
    assert_eq!(take_waiting(&mut warm_monitor(), &samples), GLITCH[..2]);
}

#[test]
fn a_sample_is_not_passed_over_across_a_lift_or_lists_even_if_they_are_refused() {
    type Send = fn(&downlink::Sender) -> Result<(), downlink::Closed>;
    let kinds: [(Send, &str); 2] = [
        (|sender| sender.send_lift("temp"), "no parameter is named temp"),
        (
            |sender| sender.send_lists(vec![], vec![formula("a", &["a"])]),
            "these formulas form a cycle: a -> a",
        ),
    ];
    for (send, refusal) in kinds {
        let (sender, mut receiver) = downlink::channel();
        sender.send("volts", measured_ms_ago(3000)).unwrap();
        send(&sender).unwrap();
        sender.send("volts", measured_ms_ago(10)).unwrap();
        assert_eq!(
            describe(&events_until_idle(&mut cold_monitor(), &mut receiver)),
            ["volts Invalid>Stale", refusal, "volts Stale>Fresh"]
        );
    }
}

#[test]
fn a_sensor_is_heard_even_if_its_next_sample_is_always_waiting() {
    let mut monitor = monitor_of(&["volts"], HOUR);
    let (sender, mut receiver) = downlink::channel();
    let start = SystemTime::now() - Duration::from_secs(1);
    let send_frame = |frame| {
        let sample = Sample { measured_at: start + Duration::from_millis(frame), is_valid: true };
        for name in ["temp", "volts"] {
            sender.send(name, sample.clone()).unwrap();
        }
    };

    // Each frame's refused sample sends the next frame, ahead of this one's turn for `volts`.
    let (mut frames, mut heard_in) = (0, None);
    send_frame(0);
    {
        let mut station = pin!(watch(&mut monitor, &mut receiver, |event| match event {
            Event::Changed(_) => heard_in = Some(frames),
            _ if frames < 100 => {
                frames += 1;
                send_frame(frames);
            }
            _ => {}
        }));
        while take_turn(station.as_mut()) {}
    }
    assert_eq!(heard_in, Some(1));
}

#[test]
fn samples_that_were_passed_over_are_taken_after_all_if_their_next_is_refused() {
    let mut monitor = warm_monitor();
    let (sender, mut receiver) = downlink::channel();
    let now = SystemTime::now();
    for (name, ms) in [("volts", 30), ("volts", 20), ("temp", 0), ("volts", 10), ("power", 0)] {
        let measured_at = now - Duration::from_millis(ms);
        sender.send(name, Sample { measured_at, is_valid: true }).unwrap();
    }

    // The display is slow enough that the loop gives way after `temp`, and it's stopped there.
    let has_reported = Cell::new(false);
    {
        let mut station = pin!(watch(&mut monitor, &mut receiver, |_| {
            has_reported.set(true);
            thread::sleep(Duration::from_millis(50));
        }));
        while !has_reported.get() {
            take_turn(station.as_mut());
        }
    }

    // This gets the last sample of `volts` refused, as setting the wall clock back would.
    monitor.reload(&[], &[]).unwrap();
    assert_eq!(
        describe(&events_until_idle(&mut monitor, &mut receiver)),
        ["volts", "volts", "volts", "power"]
            .map(|it| format!("sample of {it}: no parameter is named {it}"))
    );
}
