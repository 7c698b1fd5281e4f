//! What the loop has yet to take, and how it catches up by passing over samples.
//!
//! The loop may pass over a sample if the monitor says that the same sensor's next one, which is
//! also waiting, can stand in for it. No sample is lost by that, because of these three steps:
//!
//! 1. A sample that's passed over is kept, until one of its sensor's is fed in.
//! 2. If the monitor takes that one, it's left just as if it had taken them all, so they're dropped.
//! 3. If it refuses that one after all, as when the wall clock has been set back meanwhile, they're
//!    all put back, to be fed in one by one ahead of any other message.
//!
//! The downlink's receiver owns the backlog, so all of this outlasts a loop that's stopped.
use crate::downlink::{Inbox, Message, News};
use crate::events::{self, carry_on, Event};
use crate::queue::{Next, Popped};
use std::collections::{BTreeMap, VecDeque};
use std::task::{Context, Poll};
use std::time::{Duration, Instant};
use stet_staleness::{stet::CallError, Monitor, Sample};

/// A round ends early once its delay is longer than this. With no limit, a slow display could make
/// each round outlast the samples of the one before.
const LONGEST_DELAY: Duration = Duration::from_millis(10);

pub struct Backlog {
    inbox: Inbox,
    round: Round,
    /// The samples of each sensor that were passed over, oldest first.
    passed_over: BTreeMap<String, Vec<Sample>>,
    put_back: PutBack,
}

/// The messages that were waiting when the round began. A sample is only passed over for one in the
/// same round, or a sensor would never be heard for as long as the loop stayed a frame behind.
struct Round {
    last_number: u64,
    /// The time that has gone on the changes from samples whose stand-ins are in a later round.
    delay: Duration,
}

impl Round {
    fn up_to(last_number: u64) -> Round {
        Round { last_number, delay: Duration::ZERO }
    }
}

/// One sensor's samples, oldest first, which come ahead of all that's in the inbox.
#[derive(Default)]
struct PutBack {
    name: String,
    samples: VecDeque<Sample>,
}

/// What to do with a sample.
enum Plan {
    /// Nothing can stand in for it.
    Feed,
    /// Its stand-in is in this round.
    PassOver,
    /// Its stand-in is in a later round, so it's only fed in to let the sensor be heard.
    FeedAndCountDelay,
}

impl Backlog {
    pub fn new(inbox: Inbox) -> Backlog {
        let (passed_over, put_back) = Default::default();
        Backlog { inbox, round: Round::up_to(0), passed_over, put_back }
    }

    pub fn poll(&self, context: &mut Context) -> Poll<News> {
        if self.put_back.samples.is_empty() {
            self.inbox.poll(context)
        } else {
            Poll::Ready(News::MessageWaiting)
        }
    }

    /// Returns the message whose turn it is. Give a sample, with its `Next`, to `take_sample`.
    pub fn pop(&mut self) -> Option<(Message, Option<Next>)> {
        // A sample that was put back has no `Next`, so it isn't passed over again.
        if let Some(sample) = self.put_back.samples.pop_front() {
            return Some((Message::Sample(self.put_back.name.clone(), sample), None));
        }

        let Popped { message, number, next, last_sent } = self.inbox.pop()?;
        if number > self.round.last_number {
            self.round = Round::up_to(last_sent);
        }
        Some((message, next))
    }

    /// Passes over a sample, or else feeds it in and passes on its events.
    pub fn take_sample(
        &mut self,
        monitor: &mut Monitor,
        name: String,
        sample: Sample,
        next: Option<Next>,
        report: impl FnMut(Event),
    ) -> Result<(), CallError> {
        match self.plan(monitor, &name, &sample, next) {
            Plan::PassOver => self.passed_over.entry(name).or_default().push(sample),
            Plan::Feed => self.feed(monitor, name, sample)?.into_iter().for_each(report),
            Plan::FeedAndCountDelay => {
                let start = Instant::now();
                let events = self.feed(monitor, name, sample)?;
                if !events.is_empty() {
                    events.into_iter().for_each(report);
                    self.count_delay(start.elapsed());
                }
            }
        }
        Ok(())
    }

    fn plan(&self, monitor: &Monitor, name: &str, sample: &Sample, next: Option<Next>) -> Plan {
        let Some(next) = next else { return Plan::Feed };
        match monitor.can_pass_over(name, sample, &next.sample) {
            Ok(true) if next.number <= self.round.last_number => Plan::PassOver,
            Ok(true) => Plan::FeedAndCountDelay,
            // If the monitor can't be asked, as when a stamp is out of range, feeding will say why.
            Ok(false) | Err(_) => Plan::Feed,
        }
    }

    /// Feeds in a sample, which stands in for any that were passed over for it.
    fn feed(
        &mut self,
        monitor: &mut Monitor,
        name: String,
        sample: Sample,
    ) -> Result<Vec<Event>, CallError> {
        let passed_over = self.passed_over.remove(&name).unwrap_or_default();
        let answer = carry_on(monitor.feed(&name, &sample))?;
        let has_failed_to_stand_in = answer.is_err() && !passed_over.is_empty();
        if has_failed_to_stand_in {
            self.put_back(name, passed_over, sample);
            return Ok(Vec::new());
        }
        Ok(events::of_sample(name, answer))
    }

    /// The refused sample goes back too, behind the others, so that its refusal is heard in order.
    fn put_back(&mut self, name: String, mut passed_over: Vec<Sample>, refused: Sample) {
        passed_over.push(refused);
        self.put_back = PutBack { name, samples: passed_over.into() };
    }

    fn count_delay(&mut self, time: Duration) {
        self.round.delay += time;
        if self.round.delay > LONGEST_DELAY {
            self.round = Round::up_to(self.inbox.last_sent());
        }
    }
}
