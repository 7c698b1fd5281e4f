//! What the tests share.
#![allow(dead_code)] // No file of tests uses all of it.

pub mod drawn;

use ground_station::{downlink, watch, Event};
use std::future::Future;
use std::pin::{pin, Pin};
use std::process::{Command, Stdio};
use std::sync::atomic::{AtomicBool, Ordering::SeqCst};
use std::sync::Arc;
use std::task::{Context, Wake, Waker};
use std::time::{Duration, Instant, SystemTime};
use std::{env, thread};
use stet_staleness::stet::{block_on, Micros};
use stet_staleness::{Formula, Monitor, RawParameter, Sample};

pub const HOUR: Micros = Micros::from_secs(3600);
pub const PERIOD: Micros = Micros::from_millis(100);
pub const ALLOWANCE: Micros = Micros::from_millis(50);

pub fn live() -> Sample {
    Sample { measured_at: SystemTime::now(), is_valid: true }
}

pub fn faulty() -> Sample {
    Sample { is_valid: false, ..live() }
}

pub fn measured_ms_ago(ms: u64) -> Sample {
    Sample { measured_at: SystemTime::now() - Duration::from_millis(ms), is_valid: true }
}

pub fn raw(name: &str, max_age: Micros) -> RawParameter {
    RawParameter { name: name.into(), max_age }
}

pub fn formula(name: &str, inputs: &[&str]) -> Formula {
    Formula { name: name.into(), inputs: inputs.iter().map(|&input| input.into()).collect() }
}

/// Runs the loop to its end, and returns all that it passed on.
pub fn events_until_end(monitor: &mut Monitor, downlink: &mut downlink::Receiver) -> Vec<Event> {
    let mut events = Vec::new();
    block_on(watch(monitor, downlink, |event| events.push(event))).unwrap();
    events
}

pub fn describe(events: &[Event]) -> Vec<String> {
    let describe_one = |event: &Event| match event {
        Event::Changed(it) => format!("{} {:?}>{:?}", it.parameter, it.previous, it.current),
        Event::Added(name) => format!("{name} added"),
        Event::Removed(name) => format!("{name} removed"),
        Event::Rejected(error) => error.to_string(),
        Event::Refused(error) => error.to_string(),
        Event::SampleRefused(name, error) => format!("sample of {name}: {error}"),
    };
    events.iter().map(describe_one).collect()
}

pub fn sorted(mut lines: Vec<String>) -> Vec<String> {
    lines.sort();
    lines
}

/// Returns a monitor of `volts`, `amps` and their formula `power`, with no samples yet.
pub fn cold_monitor() -> Monitor {
    let sensors = ["volts", "amps"].map(|name| raw(name, Micros::from_secs(2)));
    let formulas = [formula("power", &["volts", "amps"])];
    Monitor::load(&sensors, &formulas, PERIOD, ALLOWANCE).unwrap()
}

/// Returns a monitor in which `volts`, `amps` and `power` are fresh for another 1.9 s.
pub fn warm_monitor() -> Monitor {
    let mut monitor = cold_monitor();
    let sample = measured_ms_ago(100);
    for name in ["volts", "amps"] {
        monitor.feed(name, &sample).unwrap();
    }
    monitor
}

/// Returns lists in which `power` is of `volts` and `amps`, and `margin` is of `power`.
pub fn margin_lists() -> (Vec<RawParameter>, Vec<Formula>) {
    let sensors = vec![raw("volts", Micros::from_secs(2)), raw("amps", Micros::from_secs(5))];
    (sensors, vec![formula("power", &["volts", "amps"]), formula("margin", &["power"])])
}

/// Returns a monitor of those lists, in which both sensors have this sample.
pub fn margin_monitor(sample: &Sample) -> Monitor {
    let (sensors, formulas) = margin_lists();
    let mut monitor = Monitor::load(&sensors, &formulas, Micros::from_secs(1), ALLOWANCE).unwrap();
    for sensor in sensors {
        monitor.feed(&sensor.name, sample).unwrap();
    }
    monitor
}

/// Returns a monitor with one formula, `total`, of all the sensors. It ticks every millisecond.
pub fn monitor_of(sensors: &[&str], max_age: Micros) -> Monitor {
    let raw_parameters = Vec::from_iter(sensors.iter().map(|name| raw(name, max_age)));
    let formulas = [formula("total", sensors)];
    Monitor::load(&raw_parameters, &formulas, Micros::from_millis(1), Micros(0)).unwrap()
}

/// Runs `body` in a new process with this standard error, and returns whatever was left in its
/// pipe, which isn't read until the end. `test` is the name of the test that calls this.
pub fn in_a_process(test: &str, stderr: Stdio, body: impl FnOnce()) -> String {
    if env::var_os("IS_CHILD_OF_TEST").is_some() {
        body();
        return String::new();
    }

    let mut child = Command::new(env::current_exe().unwrap())
        .args(["--exact", test, "--nocapture"])
        .env("IS_CHILD_OF_TEST", "1")
        .stdout(Stdio::piped())
        .stderr(stderr)
        .spawn()
        .unwrap();
    let start = Instant::now();
    while child.try_wait().unwrap().is_none() {
        if start.elapsed() > Duration::from_secs(60) {
            child.kill().unwrap();
            panic!("the process hung");
        }
        thread::sleep(Duration::from_millis(10));
    }
    let output = child.wait_with_output().unwrap();
    let [stdout, stderr] = [output.stdout, output.stderr].map(|it| String::from_utf8(it).unwrap());
    assert!(stdout.contains("ok. 1 passed"), "the process failed: {stdout}{stderr}");
    stderr
}

/// Remembers that a future has asked to be polled again.
struct Alarm(AtomicBool);

impl Wake for Alarm {
    fn wake(self: Arc<Self>) {
        self.0.store(true, SeqCst);
    }
}

/// Polls the loop once, and returns whether it asked for another turn.
pub fn take_turn(station: Pin<&mut impl Future>) -> bool {
    let alarm = Arc::new(Alarm(AtomicBool::new(false)));
    let waker = Waker::from(alarm.clone());
    station.poll(&mut Context::from_waker(&waker)).is_pending() && alarm.0.load(SeqCst)
}

/// Runs the loop until it waits for a message or a tick, stops it, and returns what it passed on.
pub fn events_until_idle(monitor: &mut Monitor, downlink: &mut downlink::Receiver) -> Vec<Event> {
    let mut events = Vec::new();
    {
        let mut station = pin!(watch(monitor, downlink, |event| events.push(event)));
        while take_turn(station.as_mut()) {}
    }
    events
}
