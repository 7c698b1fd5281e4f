//! Sends the loop new lists among its samples.
mod common;

use common::{
    describe, events_until_end, events_until_idle, formula, live, margin_lists, margin_monitor,
    monitor_of, raw, sorted, warm_monitor,
};
use ground_station::{downlink, Event};
use stet_staleness::stet::{Error, ErrorKind, Limits, Micros};
use stet_staleness::LoadError;
use stet_staleness::Status::Stale;

#[test]
fn a_spare_is_added_before_the_changes_and_the_old_sensor_is_removed_after_them() {
    let mut monitor = warm_monitor();
    let (sender, mut receiver) = downlink::channel();
    let sensors = ["volts", "spare"].map(|name| raw(name, Micros::from_secs(2)));
    sender.send_lists(sensors.into(), vec![formula("power", &["volts", "spare"])]).unwrap();
    sender.send("amps", live()).unwrap();
    sender.send("spare", live()).unwrap();
    assert_eq!(
        describe(&events_until_idle(&mut monitor, &mut receiver)),
        [
            "spare added",
            "amps Fresh>Invalid",
            "power Fresh>Invalid",
            "amps removed",
            "sample of amps: no parameter is named amps",
            "spare Invalid>Fresh",
            "power Invalid>Fresh"
        ]
    );
}

#[test]
fn the_loop_takes_lists_in_order_with_the_samples_and_survives_bad_ones() {
    let seconds = Micros::from_secs;
    let (sensors, formulas) = margin_lists();
    let mut monitor = margin_monitor(&live());

    let (sender, mut receiver) = downlink::channel();
    let cycle = vec![formula("power", &["volts", "amps", "margin"]), formula("margin", &["power"])];
    sender.send_lists(sensors.clone(), cycle).unwrap();
    sender.send_lists(vec![raw("volts", seconds(2)), raw("amps", Micros(-1))], formulas).unwrap();
    sender.send("temp", live()).unwrap();
    sender
        .send_lists(
            [sensors, vec![raw("temp", seconds(2))]].concat(),
            vec![
                formula("power", &["volts", "amps"]),
                formula("margin", &["power", "temp"]),
                formula("draw", &["amps"]),
            ],
        )
        .unwrap();
    sender.send("temp", live()).unwrap();
    drop(sender);

    let events = events_until_end(&mut monitor, &mut receiver);
    assert!(matches!(&events[0], Event::Rejected(Error::Failed(LoadError::Cycle(_)))));
    assert!(describe(&events)[1].contains("an age can't be negative"), "{:?}", events[1]);
    assert_eq!(describe(&events)[2], "sample of temp: no parameter is named temp");

    // Had the first sample of temp been kept, margin would have stayed fresh.
    assert_eq!(sorted(describe(&events[3..5])), ["draw added", "temp added"]);
    assert_eq!(sorted(describe(&events[5..7])), ["draw Invalid>Fresh", "margin Fresh>Invalid"]);
    assert_eq!(describe(&events[7..9]), ["temp Invalid>Fresh", "margin Invalid>Fresh"]);
    assert_eq!(
        sorted(describe(&events[9..])),
        ["amps", "draw", "margin", "power", "temp", "volts"].map(|it| format!("{it} Fresh>Stale"))
    );
}

#[test]
fn the_loop_survives_lists_that_are_too_big_for_its_memory_limit() {
    let mut monitor = monitor_of(&["volts"], Micros::from_millis(1));
    let (sender, mut receiver) = downlink::channel();

    // The limit has room to copy these in, as the early fault shows, but not to check them all.
    let sensors: Vec<_> = (0..20_000).map(|n| raw(&format!("p{n}"), Micros(0))).collect();
    sender.send_lists([&sensors[..1], &sensors].concat(), vec![]).unwrap();
    sender.send_lists(sensors, vec![]).unwrap();
    sender.send("volts", live()).unwrap();
    drop(sender);
    let events =
        Limits::new().memory(3 << 20).run(|| events_until_end(&mut monitor, &mut receiver));
    assert_eq!(describe(&events)[0], "two parameters are named p0");
    assert!(matches!(&events[1], Event::Rejected(Error::Call(e)) if e.kind == ErrorKind::TooLarge));
    assert_eq!(monitor.status("total").unwrap(), Stale);
}
