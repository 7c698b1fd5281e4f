//! Stops the ground station's loop, for a while or for good.
mod common;

use common::{events_until_idle, live, power_monitor};
use ground_station::downlink::{self, Closed};
use stet_staleness::Mark;

#[test]
fn sending_returns_an_error_once_the_receiver_is_gone() {
    let (sender, receiver) = downlink::channel();
    events_until_idle(&mut power_monitor(), receiver);
    let answers = [
        sender.send("volts", live()),
        sender.send_lists(vec![], vec![]),
        sender.send_mark("volts", Mark::Invalid),
        sender.send_lift("volts"),
    ];
    assert_eq!(answers, [const { Err(Closed) }; 4]);
}
