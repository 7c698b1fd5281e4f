//! The messages that the loop hasn't taken yet, in the order they were sent.
//!
//! They're taken in rounds, each of the messages that were waiting when it began. The loop only
//! passes over a sample for one in the same round. Otherwise a sensor would never be heard for as
//! long as the loop stayed a frame behind.
use crate::downlink::Message;
use std::{collections::BTreeMap, time::Duration};
use stet_staleness::Sample;

/// How long a round may spend on changes from samples that it could have passed over. With no limit,
/// a slow display could make each round outlast the samples of the one before, and never settle.
const LONGEST_DELAY: Duration = Duration::from_millis(10);

// These are B-trees, which never hold the loop up by moving or freeing all of their entries at once.
#[derive(Default)]
pub struct Backlog {
    /// Each message by its number, with the number of the same sensor's next sample.
    messages: BTreeMap<u64, (Message, Option<u64>)>,
    /// The number of the last sample that's waiting for each name.
    last_samples: BTreeMap<String, u64>,
    /// The number of the last mark, lift or lists.
    last_barrier: u64,
    last_sent: u64,
    last_in_round: u64,
    delay: Duration,
}

/// A sensor's next sample, which is waiting with no mark, lift or lists ahead of it.
pub struct Next {
    pub sample: Sample,
    pub is_in_round: bool,
}

impl Backlog {
    pub fn is_empty(&self) -> bool {
        self.messages.is_empty()
    }

    pub fn push(&mut self, message: Message) {
        self.last_sent += 1;
        let number = self.last_sent;
        match &message {
            Message::Sample(name, _) => match self.last_samples.get_mut(name) {
                Some(last) => {
                    if *last > self.last_barrier {
                        self.messages.entry(*last).and_modify(|(_, next)| *next = Some(number));
                    }
                    *last = number;
                }
                None => _ = self.last_samples.insert(name.clone(), number),
            },
            Message::Lists(..) | Message::Mark(..) | Message::Lift(_) => self.last_barrier = number,
        }
        self.messages.insert(number, (message, None));
    }

    pub fn pop(&mut self) -> Option<(Message, Option<Next>)> {
        let (number, (message, next)) = self.messages.pop_first()?;
        if number > self.last_in_round {
            self.begin_round();
        }
        if let (Message::Sample(name, _), None) = (&message, next) {
            if self.last_samples[name] == number {
                self.last_samples.remove(name);
            }
        }
        let next = next.map(|next| match &self.messages[&next] {
            (Message::Sample(_, sample), _) => {
                Next { sample: sample.clone(), is_in_round: next <= self.last_in_round }
            }
            _ => unreachable!("a sample is only linked to another sample"),
        });
        Some((message, next))
    }

    /// Counts time that went on the changes from a sample that could have been passed over.
    pub fn count_delay(&mut self, time: Duration) {
        self.delay += time;
        if self.delay > LONGEST_DELAY {
            self.begin_round();
        }
    }

    fn begin_round(&mut self) {
        self.last_in_round = self.last_sent;
        self.delay = Duration::ZERO;
    }
}
