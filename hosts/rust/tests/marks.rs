//! Sends the loop marks and lifts among its samples.
mod common;

use common::{describe, events_until_end, faulty, live, margin_monitor, raw, sorted, HOUR};
use ground_station::{downlink, Event};
use std::time::Duration;
use stet_staleness::stet::{Error, Micros};
use stet_staleness::{Mark, Monitor, Refusal, Sample};

#[test]
fn the_loop_takes_marks_in_order_with_the_samples_and_survives_an_unknown_name() {
    let first = live();
    let mut monitor = margin_monitor(&first);

    let (sender, mut receiver) = downlink::channel();
    sender.send_mark("temp", Mark::Invalid).unwrap();
    sender.send_mark("volts", Mark::Invalid).unwrap();
    let measured_at = first.measured_at + Duration::from_millis(1);
    sender.send("volts", Sample { measured_at, is_valid: true }).unwrap();
    sender.send_lift("volts").unwrap();
    drop(sender);

    let events = events_until_end(&mut monitor, &mut receiver);
    let all_go = |step| ["volts", "power", "margin"].map(|name| format!("{name} {step}"));
    assert!(
        matches!(&events[0], Event::Refused(Error::Failed(Refusal::Unknown(it))) if it == "temp")
    );
    assert_eq!(describe(&events[1..4]), all_go("Fresh>Invalid"));
    assert_eq!(describe(&events[4..7]), all_go("Invalid>Fresh"));
    assert_eq!(
        sorted(describe(&events[7..])),
        ["amps", "margin", "power", "volts"].map(|it| format!("{it} Fresh>Stale"))
    );
}

#[test]
fn no_mark_or_lift_overtakes_a_sample_or_new_lists() {
    let mut monitor = Monitor::load(&[], &[], Micros::from_millis(1), Micros(0)).unwrap();
    let (sender, mut receiver) = downlink::channel();
    sender.send_lift("volts").unwrap();
    sender.send_lists(vec![raw("volts", HOUR)], vec![]).unwrap();
    sender.send("volts", live()).unwrap();
    sender.send_mark("volts", Mark::Stale).unwrap();
    sender.send("volts", faulty()).unwrap();
    sender.send_lift("volts").unwrap();
    drop(sender);
    assert_eq!(
        describe(&events_until_end(&mut monitor, &mut receiver)),
        [
            "no parameter is named volts",
            "volts added",
            "volts Invalid>Fresh",
            "volts Fresh>Stale",
            "volts Stale>Invalid"
        ]
    );
    assert_eq!(monitor.mark_of("volts").unwrap(), None);
}
