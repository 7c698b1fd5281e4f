//! The downlink's messages, in the order they were sent, with each sample linked to its sensor's
//! next. The links are made as messages are sent, so that the loop never has to search for one.
use crate::downlink::Message;
use std::collections::BTreeMap;
use stet_staleness::Sample;

// These are B-trees, which never hold the loop up by moving or freeing all of their entries at once.
#[derive(Default)]
pub struct Queue {
    /// Each message by its number, with the number of the same sensor's next sample.
    messages: BTreeMap<u64, (Message, Option<u64>)>,
    /// The number of the last sample that's waiting for each name.
    last_samples: BTreeMap<String, u64>,
    /// The number of the last mark, lift or lists.
    last_barrier: u64,
    last_sent: u64,
}

/// A message that has left the queue.
pub struct Popped {
    pub message: Message,
    pub number: u64,
    pub next: Option<Next>,
    /// The number of the last message that had been sent by then.
    pub last_sent: u64,
}

/// A sensor's next sample, which is waiting with no mark, lift or lists ahead of it.
pub struct Next {
    pub sample: Sample,
    pub number: u64,
}

impl Queue {
    pub fn is_empty(&self) -> bool {
        self.messages.is_empty()
    }

    pub fn last_sent(&self) -> u64 {
        self.last_sent
    }

    pub fn push(&mut self, message: Message) {
        self.last_sent += 1;
        let number = self.last_sent;
        match &message {
            Message::Sample(name, _) => match self.last_samples.get_mut(name) {
                Some(last) => {
                    if *last > self.last_barrier {
                        self.messages.entry(*last).and_modify(|(_, next)| *next = Some(number));
                    }
                    *last = number;
                }
                None => _ = self.last_samples.insert(name.clone(), number),
            },
            Message::Lists(..) | Message::Mark(..) | Message::Lift(_) => self.last_barrier = number,
        }
        self.messages.insert(number, (message, None));
    }

    pub fn pop(&mut self) -> Option<Popped> {
        let (number, (message, next)) = self.messages.pop_first()?;
        if let (Message::Sample(name, _), None) = (&message, next) {
            if self.last_samples[name] == number {
                self.last_samples.remove(name);
            }
        }
        let next = next.map(|number| match &self.messages[&number] {
            (Message::Sample(_, sample), _) => Next { sample: sample.clone(), number },
            _ => unreachable!("a sample is only linked to another sample"),
        });
        Some(Popped { message, number, next, last_sent: self.last_sent })
    }
}
