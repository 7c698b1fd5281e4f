//! Has other threads race the loop and its timer, and checks that a display stays true.
mod common;

use common::{events_until_end, formula, live, monitor_of, raw, take_turn};
use ground_station::downlink::{self, Sender};
use ground_station::{watch, Event};
use std::{collections::BTreeMap, pin::pin, sync::Arc, thread, time::Duration};
use stet_staleness::stet::Micros;
use stet_staleness::Status::{Invalid, Stale};
use stet_staleness::{Mark, Monitor, Status};

/// It's shorter than the timer's period, and than many of the pauses, so samples keep expiring.
const MAX_AGE: Micros = Micros(700);

/// Sleeps for up to 2 ms, and for a different time in each round.
fn pause(round: u64) {
    thread::sleep(Duration::from_micros(round * 37 % 2000));
}

/// Sends live samples of these sensors, which take turns, with a pause after each.
fn send_samples(sender: &Sender, sensors: &[&str], rounds: u64) {
    for (round, name) in (0..rounds).zip(sensors.iter().cycle()) {
        sender.send(name, live()).unwrap();
        pause(round);
    }
}

/// Runs each sender on a thread of its own, and the loop on this one until they've all finished and
/// nothing is fresh. Returns what the loop passed on.
fn race(monitor: &mut Monitor, senders: &[&(dyn Fn(&Sender) + Sync)]) -> Vec<Event> {
    let (sender, mut receiver) = downlink::channel();
    let sender = Arc::new(sender);
    thread::scope(|scope| {
        for send in senders {
            let sender = sender.clone();
            scope.spawn(move || send(&sender));
        }
        drop(sender);
        events_until_end(monitor, &mut receiver)
    })
}

/// What an operator sees, who follows only the loop's events.
#[derive(Debug, PartialEq)]
struct Display(BTreeMap<String, Status>);

impl Display {
    fn of(monitor: &Monitor) -> Display {
        Display(BTreeMap::from_iter(monitor.statuses().unwrap()))
    }

    /// The event has to be a change, from the status that the display has.
    fn follow(&mut self, event: Event) {
        let Event::Changed(change) = event else { panic!("the loop said {event:?}") };
        assert_eq!(self.0.insert(change.parameter, change.current), Some(change.previous));
    }

    fn is_all_stale(&self) -> bool {
        self.0.values().all(|status| *status == Stale)
    }
}

#[test]
fn no_change_is_lost_while_samples_race_the_timer() {
    let mut monitor = monitor_of(&["a", "b", "c"], MAX_AGE);
    let mut display = Display::of(&monitor);
    let sensor = |name| move |sender: &Sender| send_samples(sender, &[name], 1000);
    for event in race(&mut monitor, &[&sensor("a"), &sensor("b"), &sensor("c")]) {
        display.follow(event);
    }
    assert_eq!(display, Display::of(&monitor));
    assert!(display.is_all_stale(), "{display:?}");
}

#[test]
fn a_display_stays_true_while_new_lists_race_the_samples_and_the_timer() {
    let mut monitor = monitor_of(&["a", "b"], MAX_AGE);
    let mut display = Display::of(&monitor);
    let sensor = |name| move |sender: &Sender| send_samples(sender, &[name], 300);

    // The second sensor comes and goes, and every third set of lists is rejected.
    let lists = |sender: &Sender| {
        for round in 0..200 {
            let other = ["b", "c", "a"][round as usize % 3];
            let sensors = vec![raw(other, MAX_AGE), raw("a", Micros(round as i64 * 10))];
            sender.send_lists(sensors, vec![formula("total", &["a", other])]).unwrap();
            pause(round * 3);
        }
    };
    for event in race(&mut monitor, &[&sensor("a"), &sensor("b"), &sensor("c"), &lists]) {
        match event {
            Event::Added(name) => assert_eq!(display.0.insert(name, Invalid), None),
            Event::Removed(name) => assert_eq!(display.0.remove(&name), Some(Invalid)),
            Event::Rejected(error) => assert_eq!(error.to_string(), "two parameters are named a"),
            Event::SampleRefused(name, error) => {
                assert!(!display.0.contains_key(&name), "{name} was refused: {error}")
            }
            event => display.follow(event),
        }
    }
    assert_eq!(display, Display::of(&monitor));
    assert!(display.0.keys().eq(["a", "c", "total"]));
}

#[test]
fn a_display_stays_true_while_two_operators_race_the_samples_and_the_timer() {
    let mut monitor = monitor_of(&["a", "b"], MAX_AGE);
    let mut display = Display::of(&monitor);
    let sensor = |name| move |sender: &Sender| send_samples(sender, &[name], 300);
    let operator = |mark| {
        move |sender: &Sender| {
            for round in 0..100 {
                let name = ["a", "total"][round as usize % 2];
                sender.send_mark(name, mark).unwrap();
                pause(round * 3);
                sender.send_lift(name).unwrap();
                pause(round * 5);
            }
        }
    };
    let (first, second) = (operator(Mark::Stale), operator(Mark::Invalid));
    for event in race(&mut monitor, &[&sensor("a"), &sensor("b"), &first, &second]) {
        display.follow(event);
    }
    assert_eq!(display, Display::of(&monitor));

    // Each operator's last word was a lift.
    assert!(display.is_all_stale(), "{display:?}");
}

#[test]
fn a_display_stays_true_while_stops_race_the_samples_and_the_timer() {
    let mut monitor = monitor_of(&["a", "b"], MAX_AGE);
    let mut display = Display::of(&monitor);
    let (sender, mut receiver) = downlink::channel();
    let downlink = thread::spawn(move || send_samples(&sender, &["a", "b"], 500));

    // The stops go on after the downlink has closed, when only the timer is left.
    let (mut round, mut rounds_left) = (0, 200);
    while rounds_left > 0 {
        round += 1;
        rounds_left -= u32::from(downlink.is_finished());
        {
            let mut station = pin!(watch(&mut monitor, &mut receiver, |it| display.follow(it)));
            _ = (0..round % 4).all(|_| take_turn(station.as_mut()));
            pause(round * 3);
        }
        assert_eq!(display, Display::of(&monitor));
    }
    downlink.join().unwrap();
    assert!(display.is_all_stale(), "{display:?}");
}
