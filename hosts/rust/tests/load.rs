//! Runs the ground station's loop with 500 sensors, 500 formulas and a backlog.
mod common;

use common::{formula, live, raw, take_turn, ALLOWANCE, PERIOD};
use ground_station::{downlink, watch, Event};
use std::future::{poll_fn, Future};
use std::time::{Duration, Instant, SystemTime};
use std::{pin::pin, thread};
use stet_staleness::stet::{block_on, Micros};
use stet_staleness::{Formula, Mark, Monitor, RawParameter, Sample, Status};

const LONGEST_TURN: Duration = Duration::from_millis(50);

fn big_lists() -> (Vec<RawParameter>, Vec<Formula>) {
    let sensor = |n: usize| format!("s{}", n % 500);
    let sensors = (0..500).map(|n| raw(&sensor(n), Micros::from_millis(500)));
    let formulas = (0..500).map(|n| formula(&format!("f{n}"), &[&sensor(n), &sensor(n + 1)]));
    (sensors.collect(), formulas.collect())
}

fn big_monitor() -> Monitor {
    let (sensors, formulas) = big_lists();
    Monitor::load(&sensors, &formulas, PERIOD, ALLOWANCE).unwrap()
}

fn send_frame(sender: &downlink::Sender, sample: Sample) {
    (0..500).for_each(|n| sender.send(&format!("s{n}"), sample.clone()).unwrap());
}

/// Returns how long this thread has run. Unlike the time that has passed, that doesn't depend on
/// what else the machine is doing.
fn thread_time() -> Duration {
    extern "C" {
        fn clock_gettime(clock: i32, time: &mut [i64; 2]) -> i32;
    }
    const CLOCK_THREAD_CPUTIME_ID: i32 = 3;
    let mut time = [0; 2];
    // SAFETY: On 64-bit Linux, a timespec is two i64s.
    assert_eq!(unsafe { clock_gettime(CLOCK_THREAD_CPUTIME_ID, &mut time) }, 0);
    Duration::new(time[0] as u64, time[1] as u32)
}

/// Runs the loop for at most `turns` turns, or until it's idle, and checks that each is short.
fn take_short_turns(
    turns: usize,
    monitor: &mut Monitor,
    downlink: &mut downlink::Receiver,
    report: impl FnMut(Event),
) {
    let mut station = pin!(watch(monitor, downlink, report));
    for _ in 0..turns {
        let start = thread_time();
        let wants_more = take_turn(station.as_mut());
        let turn = thread_time() - start;
        assert!(turn <= LONGEST_TURN, "a turn took {turn:?}");
        if !wants_more {
            break;
        }
    }
}

#[test]
fn the_loop_gives_way_and_can_be_stopped_with_a_million_samples_waiting() {
    let mut monitor = big_monitor();
    let (sender, mut receiver) = downlink::channel();
    let now = SystemTime::now();
    for hours in (0..2000).rev() {
        let measured_at = now - Duration::from_secs(3600 * hours);
        send_frame(&sender, Sample { measured_at, is_valid: false });
    }
    let has_taken_all = |monitor: &Monitor| {
        monitor.age("s499").unwrap().is_some_and(|age| age < Micros::from_secs(3600))
    };

    take_short_turns(1, &mut monitor, &mut receiver, |event| panic!("{event:?}"));
    assert!(!has_taken_all(&monitor));
    take_short_turns(usize::MAX, &mut monitor, &mut receiver, |event| panic!("{event:?}"));
    assert!(has_taken_all(&monitor));
}

#[test]
fn the_loop_gives_way_whatever_is_waiting() {
    type Send = fn(&downlink::Sender, u64) -> Result<(), downlink::Closed>;
    let kinds: [(u64, Send); 6] = [
        (500_000, |sender, n| {
            let measured_at = SystemTime::UNIX_EPOCH + Duration::from_secs(n);
            sender.send("s0", Sample { measured_at, is_valid: true })
        }),
        (500_000, |sender, n| sender.send(&format!("unknown{n}"), live())),
        (10_000, |sender, _| sender.send_mark("s0", Mark::Stale)),
        (10_000, |sender, _| sender.send_lift("s0")),
        (200, |sender, _| sender.send_lists(big_lists().0, big_lists().1)),
        (500, |sender, _| sender.send_lists(big_lists().0, vec![formula("f", &["f"])])),
    ];
    for (count, send) in kinds {
        let (sender, mut receiver) = downlink::channel();
        (0..count).for_each(|n| send(&sender, n).unwrap());
        take_short_turns(usize::MAX, &mut big_monitor(), &mut receiver, |_| {});
    }
}

#[test]
fn the_loop_gives_way_when_it_is_the_display_that_is_slow() {
    let (sender, mut receiver) = downlink::channel();
    (0..10).for_each(|_| sender.send("temp", live()).unwrap());
    let mut events = 0;
    take_short_turns(usize::MAX, &mut big_monitor(), &mut receiver, |_| {
        events += 1;
        let start = thread_time();
        while thread_time() - start < Duration::from_millis(30) {}
    });
    assert_eq!(events, 10);
}

#[test]
fn the_loop_gives_way_after_the_downlink_closes_even_if_a_tick_is_always_due() {
    // Looking through this many statuses takes longer than the period.
    let sensors = Vec::from_iter((0..50_000).map(|n| raw(&format!("s{n}"), Micros(300_000))));
    let mut monitor = Monitor::load(&sensors, &[], Micros::from_millis(1), ALLOWANCE).unwrap();
    monitor.feed("s0", &live()).unwrap();
    let (_, mut receiver) = downlink::channel();
    while monitor.status("s0").unwrap() == Status::Fresh {
        take_short_turns(usize::MAX, &mut monitor, &mut receiver, |_| {});
    }
}

/// A pass in which no sensor misses a frame. Its times are in milliseconds.
#[derive(Clone, Copy, Debug)]
struct Pass {
    frames_a_second: u32,
    /// How long the display takes over each event.
    display: Duration,
    /// When the loop's thread is held up, and for how long.
    hold_up: (u64, u64),
    /// Everything has to be fresh by this time, and stay so until the frames stop.
    settled_by: u64,
    length: u64,
}

fn expect_to_settle(pass: Pass) {
    let ms = Duration::from_millis;
    let mut monitor = big_monitor();
    let (sender, mut receiver) = downlink::channel();
    let start = Instant::now();
    thread::spawn(move || {
        let times = (0..).map(|frame| ms(1000) * frame / pass.frames_a_second);
        for time in times.take_while(|time| *time <= ms(pass.length)) {
            thread::sleep(time.saturating_sub(start.elapsed()));
            send_frame(&sender, live());
        }
    });

    let (mut fresh, mut late_changes) = (0, 0);
    {
        let mut station = pin!(watch(&mut monitor, &mut receiver, |event| {
            let Event::Changed(change) = event else { panic!("{event:?}") };
            if start.elapsed() <= ms(pass.settled_by) {
                fresh += i32::from(change.current == Status::Fresh);
                fresh -= i32::from(change.previous == Status::Fresh);
                thread::sleep(pass.display);
            } else if start.elapsed() <= ms(pass.length) {
                late_changes += 1;
            }
        }));
        let mut hold_up = Some(pass.hold_up);
        block_on(poll_fn(|context| {
            if let Some((_, time)) = hold_up.take_if(|(at, _)| start.elapsed() >= ms(*at)) {
                thread::sleep(ms(time));
            }
            station.as_mut().poll(context)
        }))
        .unwrap();
    }
    assert_eq!((fresh, late_changes), (1000, 0), "{pass:?}");
}

fn held_up_for(time: u64) -> Pass {
    Pass {
        frames_a_second: 100,
        display: Duration::ZERO,
        hold_up: (2000, time),
        settled_by: 2000 + time + 2000,
        length: 10_000,
    }
}

#[test]
fn the_statuses_settle_after_a_hold_up_of_2_s() {
    expect_to_settle(held_up_for(2000));
}

#[test]
fn the_statuses_settle_after_a_hold_up_of_600_ms() {
    expect_to_settle(held_up_for(600));
}

#[test]
fn the_statuses_settle_at_any_rate_and_with_a_slow_display() {
    // A millisecond for each event makes 1,000 changes take longer than the maximum age, and 300
    // frames a second are more than the loop could feed in one by one.
    let passes = [(10, 1000), (50, 1000), (100, 100), (300, 0)];
    thread::scope(|scope| {
        for (frames_a_second, micros) in passes {
            let display = Duration::from_micros(micros);
            let pass = Pass { frames_a_second, display, settled_by: 8000, ..held_up_for(700) };
            scope.spawn(move || expect_to_settle(pass));
        }
    });
}
