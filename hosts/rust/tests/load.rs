//! Runs the ground station's loop with 500 sensors, 500 formulas and a backlog.
mod common;

use common::{formula, raw, take_turn, ALLOWANCE, PERIOD};
use ground_station::{downlink, watch, Event};
use std::pin::pin;
use std::time::{Duration, SystemTime};
use stet_staleness::stet::Micros;
use stet_staleness::{Formula, Monitor, RawParameter, Sample};

const LONGEST_TURN: Duration = Duration::from_millis(50);

fn big_lists() -> (Vec<RawParameter>, Vec<Formula>) {
    let sensor = |n: usize| format!("s{}", n % 500);
    let sensors = (0..500).map(|n| raw(&sensor(n), Micros::from_millis(500)));
    let formulas = (0..500).map(|n| formula(&format!("f{n}"), &[&sensor(n), &sensor(n + 1)]));
    (sensors.collect(), formulas.collect())
}

fn big_monitor() -> Monitor {
    let (sensors, formulas) = big_lists();
    Monitor::load(&sensors, &formulas, PERIOD, ALLOWANCE).unwrap()
}

fn send_frame(sender: &downlink::Sender, sample: Sample) {
    (0..500).for_each(|n| sender.send(&format!("s{n}"), sample.clone()).unwrap());
}

/// Returns how long this thread has run. Unlike the time that has passed, that doesn't depend on
/// what else the machine is doing.
fn thread_time() -> Duration {
    extern "C" {
        fn clock_gettime(clock: i32, time: &mut [i64; 2]) -> i32;
    }
    const CLOCK_THREAD_CPUTIME_ID: i32 = 3;
    let mut time = [0; 2];
    // SAFETY: On 64-bit Linux, a timespec is two i64s.
    assert_eq!(unsafe { clock_gettime(CLOCK_THREAD_CPUTIME_ID, &mut time) }, 0);
    Duration::new(time[0] as u64, time[1] as u32)
}

/// Runs the loop for at most `turns` turns, or until it's idle, and checks that each is short.
fn take_short_turns(
    turns: usize,
    monitor: &mut Monitor,
    downlink: &mut downlink::Receiver,
    report: impl FnMut(Event),
) {
    let mut station = pin!(watch(monitor, downlink, report));
    for _ in 0..turns {
        let start = thread_time();
        let wants_more = take_turn(station.as_mut());
        let turn = thread_time() - start;
        assert!(turn <= LONGEST_TURN, "a turn took {turn:?}");
        if !wants_more {
            break;
        }
    }
}

#[test]
fn the_loop_gives_way_and_can_be_stopped_with_a_million_samples_waiting() {
    let mut monitor = big_monitor();
    let (sender, mut receiver) = downlink::channel();
    let now = SystemTime::now();
    for hours in (0..2000).rev() {
        let measured_at = now - Duration::from_secs(3600 * hours);
        send_frame(&sender, Sample { measured_at, is_valid: false });
    }
    let has_taken_all = |monitor: &Monitor| {
        monitor.age("s499").unwrap().is_some_and(|age| age < Micros::from_secs(3600))
    };

    take_short_turns(1, &mut monitor, &mut receiver, |event| panic!("{event:?}"));
    assert!(!has_taken_all(&monitor));
    take_short_turns(usize::MAX, &mut monitor, &mut receiver, |event| panic!("{event:?}"));
    assert!(has_taken_all(&monitor));
}
