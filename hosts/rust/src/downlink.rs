//! A channel from the threads that receive telemetry to the async loop. Unlike an async
//! runtime's own, it lets the loop see whether a sensor's next sample is waiting.
use crate::backlog::{Backlog, Next};
use std::collections::{BTreeMap, VecDeque};
use std::sync::{Arc, Mutex, MutexGuard};
use std::task::{Context, Poll, Waker};
use std::{error::Error, fmt, mem, time::Duration};
use stet_staleness::{Formula, Mark, RawParameter, Sample};

/// These all share one channel, so that the loop gets them in the order they were sent.
#[derive(Clone, Debug)]
pub enum Message {
    Sample(String, Sample),
    Lists(Vec<RawParameter>, Vec<Formula>),
    Mark(String, Mark),
    Lift(String),
}

/// The receiver has been dropped, so no loop can ever take the message.
#[derive(Debug, PartialEq)]
pub struct Closed;

impl fmt::Display for Closed {
    fn fmt(&self, formatter: &mut fmt::Formatter) -> fmt::Result {
        formatter.write_str("the downlink's receiving end is gone for good")
    }
}

impl Error for Closed {}

pub struct Sender(Arc<Mutex<Shared>>);

pub struct Receiver {
    shared: Arc<Mutex<Shared>>,
    /// The samples of each sensor that were passed over for one that hasn't been fed in yet.
    passed_over: BTreeMap<String, Vec<Sample>>,
    /// One sensor's samples that have been put back, ahead of the backlog.
    put_back: (String, VecDeque<Sample>),
}

#[derive(Default)]
struct Shared {
    backlog: Backlog,
    waker: Option<Waker>,
    /// The other end has been dropped.
    is_closed: bool,
}

pub fn channel() -> (Sender, Receiver) {
    let shared = Arc::<Mutex<Shared>>::default();
    (
        Sender(shared.clone()),
        Receiver { shared, passed_over: BTreeMap::new(), put_back: Default::default() },
    )
}

impl Sender {
    pub fn send(&self, name: &str, sample: Sample) -> Result<(), Closed> {
        self.post(Message::Sample(name.into(), sample))
    }

    pub fn send_lists(
        &self,
        raw_parameters: Vec<RawParameter>,
        formulas: Vec<Formula>,
    ) -> Result<(), Closed> {
        self.post(Message::Lists(raw_parameters, formulas))
    }

    pub fn send_mark(&self, name: &str, mark: Mark) -> Result<(), Closed> {
        self.post(Message::Mark(name.into(), mark))
    }

    pub fn send_lift(&self, name: &str) -> Result<(), Closed> {
        self.post(Message::Lift(name.into()))
    }

    fn post(&self, message: Message) -> Result<(), Closed> {
        let mut shared = self.0.lock().unwrap();
        if shared.is_closed {
            return Err(Closed);
        }
        shared.backlog.push(message);
        wake(shared);
        Ok(())
    }
}

impl Drop for Sender {
    fn drop(&mut self) {
        let mut shared = self.0.lock().unwrap();
        shared.is_closed = true;
        wake(shared);
    }
}

/// Releases the lock, and then wakes the loop if it's waiting.
fn wake(mut shared: MutexGuard<Shared>) {
    let waker = shared.waker.take();
    drop(shared);
    if let Some(waker) = waker {
        waker.wake();
    }
}

/// Why the loop needn't wait for the downlink any longer.
pub(crate) enum News {
    MessageWaiting,
    /// No message is waiting, and none can come.
    SenderGone,
}

impl Receiver {
    pub(crate) fn poll(&self, context: &mut Context) -> Poll<News> {
        let mut shared = self.shared.lock().unwrap();
        if !shared.backlog.is_empty() || !self.put_back.1.is_empty() {
            Poll::Ready(News::MessageWaiting)
        } else if shared.is_closed {
            Poll::Ready(News::SenderGone)
        } else {
            shared.waker = Some(context.waker().clone());
            Poll::Pending
        }
    }

    pub(crate) fn take(&mut self) -> Option<(Message, Option<Next>)> {
        let (name, samples) = &mut self.put_back;
        match samples.pop_front() {
            Some(sample) => Some((Message::Sample(name.clone(), sample), None)),
            None => self.shared.lock().unwrap().backlog.pop(),
        }
    }

    pub(crate) fn pass_over(&mut self, name: String, sample: Sample) {
        self.passed_over.entry(name).or_default().push(sample);
    }

    /// Returns the samples that were passed over for this sensor's next one, oldest first.
    pub(crate) fn take_passed_over(&mut self, name: &str) -> Option<Vec<Sample>> {
        self.passed_over.remove(name)
    }

    /// Makes these the next messages, which won't be passed over again.
    pub(crate) fn put_back(&mut self, name: String, samples: Vec<Sample>) {
        self.put_back = (name, samples.into());
    }

    pub(crate) fn count_delay(&mut self, time: Duration) {
        self.shared.lock().unwrap().backlog.count_delay(time);
    }
}

impl Drop for Receiver {
    fn drop(&mut self) {
        // What was waiting is freed after the lock is released, so that no sender waits for that.
        let closed = Shared { is_closed: true, ..Shared::default() };
        let _discarded = mem::replace(&mut *self.shared.lock().unwrap(), closed);
    }
}
