//! Sends the loop samples that the monitor refuses. It has to say so, and carry on.
mod common;

use common::{describe, events_until_end, events_until_idle, live, monitor_of, warm_monitor};
use ground_station::{downlink, watch, Event};
use std::time::{Duration, SystemTime, UNIX_EPOCH};
use std::{sync::mpsc, thread};
use stet_staleness::stet::{block_on, Error, ErrorKind, Limits, Micros};
use stet_staleness::Status::Stale;
use stet_staleness::{Mark, Sample};

#[test]
fn the_loop_survives_a_refused_sample_and_notices_a_silent_link() {
    let mut monitor = monitor_of(&["volts"], Micros::from_millis(50));
    let (sender, mut receiver) = downlink::channel();
    let (report, reports) = mpsc::channel();
    thread::spawn(move || {
        block_on(watch(&mut monitor, &mut receiver, |event| report.send(event).unwrap())).unwrap()
    });
    sender.send("watts", live()).unwrap();
    sender.send("volts", live()).unwrap();
    let next = || reports.recv_timeout(Duration::from_secs(30)).unwrap();
    assert_eq!(describe(&[next()]), ["sample of watts: no parameter is named watts"]);
    loop {
        let Event::Changed(change) = next() else { panic!("only one sample was bad") };
        if change.parameter == "total" && change.current == Stale {
            break;
        }
    }
}

#[test]
fn the_loop_survives_a_stamp_whose_milliseconds_were_taken_for_seconds() {
    let mut monitor = monitor_of(&["volts"], Micros::from_millis(20));
    let (sender, mut receiver) = downlink::channel();
    let measured_at = UNIX_EPOCH + Duration::from_secs(1_800_000_000_000);
    sender.send("volts", Sample { measured_at, is_valid: true }).unwrap();
    sender.send("volts", live()).unwrap();
    drop(sender);
    let events = events_until_end(&mut monitor, &mut receiver);
    assert!(
        matches!(&events[0], Event::SampleRefused(name, Error::Call(e)) if name == "volts" && e.kind == ErrorKind::InvalidArgument)
    );
    assert!(events[1..].iter().all(|event| matches!(event, Event::Changed(_))));
    assert_eq!(monitor.status("total").unwrap(), Stale);
}

#[test]
fn the_loop_says_which_samples_it_refused_and_why() {
    let mut monitor = warm_monitor();
    let (sender, mut receiver) = downlink::channel();
    let measured_at = SystemTime::now() + Duration::from_secs(60);
    sender.send("volts", Sample { measured_at, is_valid: false }).unwrap();
    sender.send("power", live()).unwrap();
    sender.send_mark("temp", Mark::Stale).unwrap();
    assert_eq!(
        describe(&events_until_idle(&mut monitor, &mut receiver)),
        [
            "sample of volts: a sample of volts is stamped with a time in the future",
            "sample of power: power is a formula, so it has no samples",
            "no parameter is named temp"
        ]
    );
}

#[test]
fn no_sample_can_stop_the_loop_or_shut_out_the_next() {
    // The stamps are of every size that a SystemTime can hold, on both sides of 1970.
    let spans = (0..63).map(|bit| Duration::from_secs(1 << bit));
    let stamps = spans.flat_map(|span| [UNIX_EPOCH + span, UNIX_EPOCH - span]);
    for measured_at in stamps {
        let mut monitor = monitor_of(&["volts"], Micros::from_millis(1));
        let (sender, mut receiver) = downlink::channel();
        for name in ["volts", "total", "watts", "", "\0"] {
            sender.send(name, Sample { measured_at, is_valid: false }).unwrap();
        }
        sender.send("volts", live()).unwrap();
        drop(sender);
        let end = block_on(watch(&mut monitor, &mut receiver, |event| {
            assert!(matches!(event, Event::Changed(_) | Event::SampleRefused(..)), "{event:?}")
        }));
        assert!(end.is_ok(), "{measured_at:?} ended the loop: {end:?}");
        assert_eq!(monitor.status("total").unwrap(), Stale, "after {measured_at:?}");
    }
}

#[test]
fn the_loop_survives_a_name_that_is_too_big_for_its_memory_limit() {
    let mut monitor = monitor_of(&["volts"], Micros::from_millis(1));
    let (sender, mut receiver) = downlink::channel();
    sender.send_mark(&"x".repeat(4 << 20), Mark::Stale).unwrap();
    sender.send(&"x".repeat(4 << 20), live()).unwrap();
    sender.send_mark("volts", Mark::Stale).unwrap();
    drop(sender);
    let events =
        Limits::new().memory(3 << 20).run(|| events_until_end(&mut monitor, &mut receiver));
    assert!(matches!(&events[0], Event::Refused(Error::Call(e)) if e.kind == ErrorKind::TooLarge));
    assert!(
        matches!(&events[1], Event::SampleRefused(_, Error::Call(e)) if e.kind == ErrorKind::TooLarge)
    );
    assert_eq!(monitor.mark_of("volts").unwrap(), Some(Mark::Stale));
}
