//! Compares the ground station's loop, on drawn messages, with a plain model that makes one call
//! for each. Stamps are whole hours apart, so it doesn't matter how long a test takes.
mod common;

use common::drawn::{draw_messages, lists, send, Dice, NAMES};
use common::{describe, events_until_idle, in_a_process, take_turn, ALLOWANCE, HOUR};
use ground_station::downlink::{self, Message};
use ground_station::{watch, Event};
use std::{collections::BTreeMap, pin::pin};
use std::{process::Stdio, thread, time::Duration};
use stet_staleness::stet::Micros;
use stet_staleness::{Change, Mark, Monitor, Status};

fn new_monitor() -> Monitor {
    let (sensors, formulas) = lists(["volts", "amps"], "power");
    Monitor::load(&sensors, &formulas, Micros::from_millis(1), ALLOWANCE).unwrap()
}

/// Makes the call that a message asks for, and describes what a display should hear.
fn call(monitor: &mut Monitor, message: &Message) -> Vec<String> {
    let lines =
        |changes: Vec<Change>| describe(&Vec::from_iter(changes.into_iter().map(Event::Changed)));
    let result = match message {
        Message::Sample(name, sample) => {
            monitor.feed(name, sample).map(lines).map_err(|why| format!("sample of {name}: {why}"))
        }
        Message::Lists(sensors, formulas) => match monitor.reload(sensors, formulas) {
            Ok(reload) => {
                let added = reload.added.iter().map(|name| format!("{name} added"));
                let removed = reload.removed.iter().map(|name| format!("{name} removed"));
                Ok(added.chain(lines(reload.changes)).chain(removed).collect())
            }
            Err(why) => Err(why.to_string()),
        },
        Message::Mark(name, mark) => {
            monitor.mark(name, *mark).map(lines).map_err(|why| why.to_string())
        }
        Message::Lift(name) => monitor.lift(name).map(lines).map_err(|why| why.to_string()),
    };
    result.unwrap_or_else(|why| vec![why])
}

/// Returns the positions of the samples that the loop may pass over.
fn passable(messages: &[Message]) -> Vec<usize> {
    let mut model = new_monitor();
    let mut last_good = BTreeMap::new();
    let mut positions = Vec::new();
    for (at, message) in messages.iter().enumerate() {
        let Message::Sample(name, sample) = message else {
            call(&mut model, message);
            last_good.clear();
            continue;
        };
        if model.feed(name, sample).is_err() || !sample.is_valid {
            last_good.remove(name);
        } else if let Some((before, stamp)) = last_good.insert(name, (at, sample.measured_at)) {
            positions.extend((sample.measured_at > stamp).then_some(before));
        }
    }
    positions
}

/// Returns each name's status and mark, and its sample's age in hours, which tells which it is.
fn state(monitor: &Monitor) -> [(Option<Status>, Option<Mark>, Option<i64>); 4] {
    NAMES.map(|name| {
        let hours = monitor.age(name).ok().flatten().map(|age| age.0 / HOUR.0);
        (monitor.status(name).ok(), monitor.mark_of(name).ok().flatten(), hours)
    })
}

/// Checks a monitor and what its loop passed on, once that has taken all of these messages.
fn check(messages: &[Message], monitor: &Monitor, events: &[Event]) {
    let run_without = |left_out: &[usize]| {
        let mut model = new_monitor();
        let taken = messages.iter().enumerate().filter(|(at, _)| !left_out.contains(at));
        let lines = Vec::from_iter(taken.flat_map(|(_, message)| call(&mut model, message)));
        (state(&model), lines)
    };
    assert_eq!(state(monitor), run_without(&[]).0, "{messages:?}");

    // The events have to be exactly those for some choice of samples to pass over.
    let mut choices = vec![vec![]];
    for at in passable(messages) {
        choices.extend(choices.clone().into_iter().map(|choice| [choice, vec![at]].concat()));
    }
    let lines = describe(events);
    assert!(choices.iter().any(|it| run_without(it).1 == lines), "{lines:?} from {messages:?}");
}

#[test]
fn the_loop_passes_on_every_answer_and_writes_no_log() {
    let log =
        in_a_process("the_loop_passes_on_every_answer_and_writes_no_log", Stdio::piped(), || {
            let mut dice = Dice(1);
            for _ in 0..2000 {
                let messages = draw_messages(&mut dice);
                let (sender, mut receiver) = downlink::channel();
                messages.iter().for_each(|message| send(&sender, message).unwrap());
                let mut monitor = new_monitor();
                let events = events_until_idle(&mut monitor, &mut receiver);
                check(&messages, &monitor, &events);
            }
        });
    assert_eq!(log, "");
}

#[test]
fn no_message_or_event_is_lost_or_repeated_wherever_the_loop_is_stopped() {
    let (mut dice, mut pauses) = (Dice(2), Dice(3));
    for _ in 0..500 {
        let messages = draw_messages(&mut dice);
        let (mut monitor, mut events) = (new_monitor(), Vec::new());
        let (sender, mut receiver) = downlink::channel();
        let mut unsent = messages.iter();
        while unsent.len() > 0 {
            // A display that's sometimes slow lets a tick fall due in the middle of the messages.
            let mut station = pin!(watch(&mut monitor, &mut receiver, |event| {
                events.push(event);
                if pauses.below(4) == 0 {
                    thread::sleep(Duration::from_millis(1));
                }
            }));
            for _ in 0..dice.below(4) {
                take_turn(station.as_mut());
                unsent.by_ref().take(dice.below(10)).for_each(|it| send(&sender, it).unwrap());
            }
        }
        events.extend(events_until_idle(&mut monitor, &mut receiver));
        check(&messages, &monitor, &events);
    }
}
