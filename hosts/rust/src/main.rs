//! Watches a simulated pass, in which the star tracker drops out, the current sensor glitches and
//! the spacecraft finally sets below the horizon.
use ground_station::{downlink, watch, Event};
use std::time::{Duration, Instant, SystemTime};
use std::{error::Error, thread};
use stet_staleness::stet::{block_on, Micros};
use stet_staleness::{Change, Formula, Monitor, RawParameter, Sample};

/// Each sensor's name, and its maximum age in milliseconds.
const SENSORS: [(&str, i64); 4] =
    [("bus_volts", 300), ("bus_amps", 300), ("gyro", 300), ("star_tracker", 500)];

const FORMULAS: [(&str, &[&str]); 3] = [
    ("power_margin", &["bus_volts", "bus_amps"]),
    ("attitude_error", &["gyro", "star_tracker"]),
    ("ready_to_image", &["power_margin", "attitude_error"]),
];

fn fly_pass(downlink: downlink::Sender) {
    for frame in 0..25 {
        // The spacecraft's clock is a little ahead of this machine's.
        let measured_at = SystemTime::now() + Duration::from_millis(2);
        for (name, _) in SENSORS {
            let is_silent = name == "star_tracker" && (5..15).contains(&frame);
            let is_valid = !(name == "bus_amps" && frame == 20);
            if !is_silent {
                downlink.send(name, Sample { measured_at, is_valid });
            }
        }
        thread::sleep(Duration::from_millis(100));
    }
}

fn describe(event: Event) -> String {
    match event {
        Event::Changed(Change { parameter, previous, current }) => {
            format!("{parameter:<15} {previous:?} -> {current:?}")
        }
        Event::Added(name) => format!("{name:<15} added"),
        Event::Removed(name) => format!("{name:<15} removed"),
        Event::Rejected(error) => format!("rejected new lists: {error}"),
    }
}

fn main() -> Result<(), Box<dyn Error>> {
    let sensors = SENSORS
        .map(|(name, ms)| RawParameter { name: name.into(), max_age: Micros::from_millis(ms) });
    let formulas = FORMULAS.map(|(name, inputs)| Formula {
        name: name.into(),
        inputs: inputs.iter().map(|&input| input.into()).collect(),
    });
    let (period, allowance) = (Micros::from_millis(20), Micros::from_millis(50));
    let mut monitor = Monitor::load(&sensors, &formulas, period, allowance)?;

    let (sender, receiver) = downlink::channel();
    thread::spawn(|| fly_pass(sender));
    let start = Instant::now();
    block_on(watch(&mut monitor, receiver, |event| {
        let seconds = start.elapsed().as_secs_f64();
        println!("{seconds:.1}s  {}", describe(event));
    }))?;
    Ok(())
}
