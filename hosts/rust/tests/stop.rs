//! Stops the ground station's loop, for a while or for good.
mod common;

use common::{describe, events_until_idle, lend, live, power_monitor, take_turn};
use ground_station::downlink::{self, Closed};
use ground_station::watch;
use std::pin::pin;
use stet_staleness::Mark;

#[test]
fn sending_returns_an_error_once_the_receiver_is_gone() {
    let (sender, receiver) = downlink::channel();
    events_until_idle(&mut power_monitor(), receiver);
    let answers = [
        sender.send("volts", live()),
        sender.send_lists(vec![], vec![]),
        sender.send_mark("volts", Mark::Invalid),
        sender.send_lift("volts"),
    ];
    assert_eq!(answers, [const { Err(Closed) }; 4]);
}

#[test]
fn a_mark_that_a_stopped_loop_had_not_taken_waits_for_the_next() {
    let mut monitor = power_monitor();
    let (sender, mut receiver) = downlink::channel();
    {
        let mut station = pin!(watch(&mut monitor, lend(&mut receiver), |it| panic!("{it:?}")));
        while take_turn(station.as_mut()) {}
        sender.send_mark("volts", Mark::Invalid).unwrap();
    }
    let answers = [sender.send_lift("volts"), sender.send_mark("amps", Mark::Stale)];
    assert_eq!(
        describe(&events_until_idle(&mut monitor, lend(&mut receiver))),
        [
            "volts Fresh>Invalid",
            "power Fresh>Invalid",
            "volts Invalid>Fresh",
            "power Invalid>Fresh",
            "amps Fresh>Stale",
            "power Fresh>Stale"
        ]
    );
    assert_eq!(answers, [Ok(()), Ok(())]);
}
