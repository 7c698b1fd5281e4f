//! Draws messages of every kind, good and bad. A seed always gives the same ones.
use super::{formula, raw};
use ground_station::downlink::{self, Closed, Message};
use std::time::{Duration, SystemTime, UNIX_EPOCH};
use stet_staleness::stet::Micros;
use stet_staleness::{Formula, Mark, RawParameter, Sample};

const HOUR: Duration = Duration::from_secs(3600);

/// Every drawn message uses only these names.
pub const NAMES: [&str; 4] = ["volts", "amps", "power", "temp"];

pub struct Dice(pub u64);

impl Dice {
    pub fn below(&mut self, limit: usize) -> usize {
        self.0 = self.0.wrapping_mul(6364136223846793005).wrapping_add(1442695040888963407);
        (self.0 >> 33) as usize % limit
    }
}

/// Returns two sensors and a formula of both. The lists are bad if a name is used twice.
pub fn lists(sensors: [&str; 2], total: &str) -> (Vec<RawParameter>, Vec<Formula>) {
    let max_age = Micros::from(HOUR * 7 / 2);
    (sensors.map(|name| raw(name, max_age)).into(), vec![formula(total, &sensors)])
}

pub fn draw_message(dice: &mut Dice, now: SystemTime) -> Message {
    // Most of the names are `volts`, so that its samples often follow each other.
    let name = NAMES[dice.below(2) * dice.below(4)].to_string();
    match dice.below(20) {
        0 => Message::Mark(name, [Mark::Stale, Mark::Invalid][dice.below(2)]),
        1 => Message::Lift(name),
        2 => {
            let (sensors, formulas) = lists([&name, NAMES[dice.below(4)]], NAMES[dice.below(4)]);
            Message::Lists(sensors, formulas)
        }
        _ => {
            let out_of_range = Duration::from_secs(1 << 50);
            let measured_at = match dice.below(16) {
                0 => now + HOUR,
                1 => UNIX_EPOCH + out_of_range,
                2 => UNIX_EPOCH - out_of_range,
                _ => now - HOUR * dice.below(8) as u32,
            };
            Message::Sample(name, Sample { measured_at, is_valid: dice.below(4) > 0 })
        }
    }
}

pub fn draw_messages(dice: &mut Dice) -> Vec<Message> {
    let now = SystemTime::now();
    (0..dice.below(25)).map(|_| draw_message(dice, now)).collect()
}

pub fn send(sender: &downlink::Sender, message: &Message) -> Result<(), Closed> {
    match message.clone() {
        Message::Sample(name, sample) => sender.send(&name, sample),
        Message::Lists(sensors, formulas) => sender.send_lists(sensors, formulas),
        Message::Mark(name, mark) => sender.send_mark(&name, mark),
        Message::Lift(name) => sender.send_lift(&name),
    }
}
