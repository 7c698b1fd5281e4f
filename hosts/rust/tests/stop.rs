//! Stops the ground station's loop, for a while or for good.
mod common;

use common::drawn::{draw_message, send, Dice};
use common::{
    cold_monitor, describe, events_until_end, events_until_idle, live, take_turn, warm_monitor,
};
use ground_station::downlink::{self, Closed};
use ground_station::{watch, Event};
use std::time::{Duration, Instant, SystemTime};
use std::{pin::pin, sync::Mutex, thread};
use stet_staleness::Mark;

#[test]
fn a_mark_that_a_stopped_loop_had_not_taken_waits_for_the_next() {
    let mut monitor = warm_monitor();
    let (sender, mut receiver) = downlink::channel();
    {
        let mut station = pin!(watch(&mut monitor, &mut receiver, |it| panic!("{it:?}")));
        while take_turn(station.as_mut()) {}
        sender.send_mark("volts", Mark::Invalid).unwrap();
    }
    let answers = [sender.send_lift("volts"), sender.send_mark("amps", Mark::Stale)];
    assert_eq!(
        describe(&events_until_idle(&mut monitor, &mut receiver)),
        [
            "volts Fresh>Invalid",
            "power Fresh>Invalid",
            "volts Invalid>Fresh",
            "power Invalid>Fresh",
            "amps Fresh>Stale",
            "power Fresh>Stale"
        ]
    );
    assert_eq!(answers, [Ok(()), Ok(())]);
}

#[test]
fn a_loop_does_not_repeat_the_changes_of_a_call_that_was_made_while_it_was_stopped() {
    let mut monitor = cold_monitor();
    let (sender, mut receiver) = downlink::channel();
    sender.send_mark("volts", Mark::Invalid).unwrap();
    sender.send("volts", live()).unwrap();
    sender.send("amps", live()).unwrap();
    assert_eq!(describe(&events_until_idle(&mut monitor, &mut receiver)), ["amps Invalid>Fresh"]);

    assert_eq!(monitor.mark_of("volts").unwrap(), Some(Mark::Invalid));
    let lifted = Vec::from_iter(monitor.lift("volts").unwrap().into_iter().map(Event::Changed));
    assert_eq!(describe(&lifted), ["volts Invalid>Fresh", "power Invalid>Fresh"]);

    // The next loop has a tick to take, too.
    thread::sleep(Duration::from_millis(100));
    assert!(events_until_idle(&mut monitor, &mut receiver).is_empty());
}

#[test]
fn a_loop_takes_what_a_closed_downlink_left_and_the_next_has_nothing_to_do() {
    let start = Instant::now();
    let mut monitor = warm_monitor();
    let (sender, mut receiver) = downlink::channel();
    sender.send_mark("amps", Mark::Invalid).unwrap();
    drop(sender);
    assert_eq!(
        describe(&events_until_end(&mut monitor, &mut receiver)),
        ["amps Fresh>Invalid", "power Fresh>Invalid", "volts Fresh>Stale"]
    );
    assert!(start.elapsed() >= Duration::from_millis(1900));
    assert!(events_until_end(&mut monitor, &mut receiver).is_empty());
}

#[test]
fn sending_returns_an_error_once_the_receiver_is_gone() {
    let (sender, mut receiver) = downlink::channel();
    events_until_idle(&mut warm_monitor(), &mut receiver);
    drop(receiver);
    let answers = [
        sender.send("volts", live()),
        sender.send_lists(vec![], vec![]),
        sender.send_mark("volts", Mark::Invalid),
        sender.send_lift("volts"),
    ];
    assert_eq!(answers, [const { Err(Closed) }; 4]);
}

#[test]
fn a_send_succeeds_just_if_the_receiver_is_there_however_threads_race_its_end() {
    for seed in 0..200 {
        let (sender, receiver) = downlink::channel();
        let receiver = Mutex::new(Some(receiver));
        let is_there = || receiver.lock().unwrap().is_some();
        thread::scope(|scope| {
            for thread in 0..3 {
                let (sender, mut dice) = (&sender, Dice(seed * 3 + thread));
                scope.spawn(move || loop {
                    let message = draw_message(&mut dice, SystemTime::now());
                    let was_there = is_there();
                    let answer = send(sender, &message);
                    if !was_there {
                        break assert_eq!(answer, Err(Closed));
                    }
                    assert!(answer.is_ok() || !is_there());
                });
            }
            thread::sleep(Duration::from_micros(seed * 5));
            *receiver.lock().unwrap() = None;
        });
    }
}
