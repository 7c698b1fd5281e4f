//! Watches a simulated pass, in which the star tracker drops out, the current sensor glitches, a
//! gyro fails and is replaced by its spare, and the spacecraft finally sets below the horizon.
use ground_station::{downlink, watch, Event};
use std::time::{Duration, Instant, SystemTime};
use std::{error::Error, thread};
use stet_staleness::stet::{block_on, Micros};
use stet_staleness::{Change, Formula, Monitor, RawParameter, Sample};

/// Returns the lists in which attitude error is computed from this gyro.
fn lists(gyro: &str) -> (Vec<RawParameter>, Vec<Formula>) {
    let sensors = [("bus_volts", 300), ("bus_amps", 300), (gyro, 300), ("star_tracker", 500)]
        .map(|(name, ms)| RawParameter { name: name.into(), max_age: Micros::from_millis(ms) });
    let formulas = [
        ("power_margin", ["bus_volts", "bus_amps"]),
        ("attitude_error", [gyro, "star_tracker"]),
        ("ready_to_image", ["power_margin", "attitude_error"]),
    ]
    .map(|(name, inputs)| Formula { name: name.into(), inputs: inputs.map(String::from).into() });
    (sensors.into(), formulas.into())
}

fn fly_pass(downlink: downlink::Sender) -> Result<(), downlink::Closed> {
    let mut gyro = "gyro";
    for frame in 0..30 {
        // The operators have seen the gyro fail, and move to the spare.
        if frame == 26 {
            gyro = "spare_gyro";
            let (sensors, formulas) = lists(gyro);
            downlink.send_lists(sensors, formulas)?;
        }

        // The spacecraft's clock is a little ahead of this machine's.
        let measured_at = SystemTime::now() + Duration::from_millis(2);
        for name in ["bus_volts", "bus_amps", gyro, "star_tracker"] {
            let is_silent = name == "star_tracker" && (5..15).contains(&frame);
            let is_faulty = (name == "bus_amps" && frame == 20) || (name == "gyro" && frame >= 23);
            if !is_silent {
                downlink.send(name, Sample { measured_at, is_valid: !is_faulty })?;
            }
        }
        thread::sleep(Duration::from_millis(100));
    }
    Ok(())
}

fn describe(event: Event) -> String {
    match event {
        Event::Changed(Change { parameter, previous, current }) => {
            format!("{parameter:<15} {previous:?} -> {current:?}")
        }
        Event::Added(name) => format!("{name:<15} added"),
        Event::Removed(name) => format!("{name:<15} removed"),
        Event::Rejected(error) => format!("rejected new lists: {error}"),
        Event::Refused(error) => format!("refused a mark or a lift: {error}"),
        Event::SampleRefused(name, error) => format!("refused a sample of {name}: {error}"),
    }
}

fn main() -> Result<(), Box<dyn Error>> {
    let (sensors, formulas) = lists("gyro");
    let (period, allowance) = (Micros::from_millis(20), Micros::from_millis(50));
    let mut monitor = Monitor::load(&sensors, &formulas, period, allowance)?;

    let (sender, mut receiver) = downlink::channel();
    thread::spawn(|| fly_pass(sender));
    let start = Instant::now();
    block_on(watch(&mut monitor, &mut receiver, |event| {
        let seconds = start.elapsed().as_secs_f64();
        println!("{seconds:.1}s  {}", describe(event));
    }))?;
    Ok(())
}
