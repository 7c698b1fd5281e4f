//! A channel from the threads that receive telemetry to the async loop. Unlike an async
//! runtime's own, it lets the loop see whether a sensor's next sample is waiting.
use crate::backlog::Backlog;
use crate::queue::{Popped, Queue};
use std::sync::{Arc, Mutex, MutexGuard};
use std::task::{Context, Poll, Waker};
use std::{error::Error, fmt, mem};
use stet_staleness::{Formula, Mark, RawParameter, Sample};

/// These all share one channel, so that the loop gets them in the order they were sent.
#[derive(Clone, Debug)]
pub enum Message {
    Sample(String, Sample),
    Lists(Vec<RawParameter>, Vec<Formula>),
    Mark(String, Mark),
    Lift(String),
}

/// The receiver has been dropped, so no loop can ever take the message.
#[derive(Debug, PartialEq)]
pub struct Closed;

impl fmt::Display for Closed {
    fn fmt(&self, formatter: &mut fmt::Formatter) -> fmt::Result {
        formatter.write_str("the downlink's receiving end is gone for good")
    }
}

impl Error for Closed {}

pub struct Sender(Arc<Mutex<Shared>>);

/// The end that's lent to `watch`. It keeps what the loop has yet to take, from one run to the next.
pub struct Receiver(pub(crate) Backlog);

/// The backlog's end of the channel.
pub(crate) struct Inbox(Arc<Mutex<Shared>>);

#[derive(Default)]
struct Shared {
    queue: Queue,
    waker: Option<Waker>,
    /// The other end has been dropped.
    is_closed: bool,
}

pub fn channel() -> (Sender, Receiver) {
    let shared = Arc::<Mutex<Shared>>::default();
    (Sender(shared.clone()), Receiver(Backlog::new(Inbox(shared))))
}

impl Sender {
    pub fn send(&self, name: &str, sample: Sample) -> Result<(), Closed> {
        self.post(Message::Sample(name.into(), sample))
    }

    pub fn send_lists(
        &self,
        raw_parameters: Vec<RawParameter>,
        formulas: Vec<Formula>,
    ) -> Result<(), Closed> {
        self.post(Message::Lists(raw_parameters, formulas))
    }

    pub fn send_mark(&self, name: &str, mark: Mark) -> Result<(), Closed> {
        self.post(Message::Mark(name.into(), mark))
    }

    pub fn send_lift(&self, name: &str) -> Result<(), Closed> {
        self.post(Message::Lift(name.into()))
    }

    fn post(&self, message: Message) -> Result<(), Closed> {
        let mut shared = self.0.lock().unwrap();
        if shared.is_closed {
            return Err(Closed);
        }
        shared.queue.push(message);
        wake(shared);
        Ok(())
    }
}

impl Drop for Sender {
    fn drop(&mut self) {
        let mut shared = self.0.lock().unwrap();
        shared.is_closed = true;
        wake(shared);
    }
}

/// Releases the lock, and then wakes the loop if it's waiting.
fn wake(mut shared: MutexGuard<Shared>) {
    let waker = shared.waker.take();
    drop(shared);
    if let Some(waker) = waker {
        waker.wake();
    }
}

/// Why the loop needn't wait for the downlink any longer.
pub(crate) enum News {
    MessageWaiting,
    /// No message is waiting, and none can come.
    SenderGone,
}

impl Inbox {
    pub fn poll(&self, context: &mut Context) -> Poll<News> {
        let mut shared = self.0.lock().unwrap();
        if !shared.queue.is_empty() {
            Poll::Ready(News::MessageWaiting)
        } else if shared.is_closed {
            Poll::Ready(News::SenderGone)
        } else {
            shared.waker = Some(context.waker().clone());
            Poll::Pending
        }
    }

    pub fn pop(&self) -> Option<Popped> {
        self.0.lock().unwrap().queue.pop()
    }

    pub fn last_sent(&self) -> u64 {
        self.0.lock().unwrap().queue.last_sent()
    }
}

impl Drop for Inbox {
    fn drop(&mut self) {
        // What was waiting is freed after the lock is released, so that no sender waits for that.
        let closed = Shared { is_closed: true, ..Shared::default() };
        let _discarded = mem::replace(&mut *self.0.lock().unwrap(), closed);
    }
}
