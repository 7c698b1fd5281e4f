//! A channel from the threads that receive telemetry to the async loop. It stands in for an async
//! runtime's own, such as tokio's mpsc, so that this caller needs no other crate.
use std::future::poll_fn;
use std::sync::mpsc::{self, TryRecvError};
use std::sync::{Arc, Mutex};
use std::task::{Poll, Waker};
use std::{error::Error, fmt};
use stet_staleness::{Formula, Mark, RawParameter, Sample};

/// These all share one channel, so that the loop gets them in the order they were sent.
#[derive(Clone, Debug)]
pub enum Message {
    Sample(String, Sample),
    Lists(Vec<RawParameter>, Vec<Formula>),
    Mark(String, Mark),
    Lift(String),
}

/// The receiver has been dropped, so no loop can ever take the message.
#[derive(Debug, PartialEq)]
pub struct Closed;

impl fmt::Display for Closed {
    fn fmt(&self, formatter: &mut fmt::Formatter) -> fmt::Result {
        formatter.write_str("the downlink's receiving end is gone for good")
    }
}

impl Error for Closed {}

pub struct Sender {
    // The fields are dropped in this order, so the receiver wakes to find the channel closed.
    messages: mpsc::Sender<Message>,
    doorbell: Doorbell,
}

pub struct Receiver {
    first: Option<Message>,
    messages: mpsc::Receiver<Message>,
    waker: Arc<Mutex<Option<Waker>>>,
}

struct Doorbell(Arc<Mutex<Option<Waker>>>);

pub fn channel() -> (Sender, Receiver) {
    let (sender, receiver) = mpsc::channel();
    let waker = Arc::new(Mutex::new(None));
    let doorbell = Doorbell(waker.clone());
    (Sender { messages: sender, doorbell }, Receiver { first: None, messages: receiver, waker })
}

impl Sender {
    pub fn send(&self, name: &str, sample: Sample) -> Result<(), Closed> {
        self.post(Message::Sample(name.into(), sample))
    }

    pub fn send_lists(
        &self,
        raw_parameters: Vec<RawParameter>,
        formulas: Vec<Formula>,
    ) -> Result<(), Closed> {
        self.post(Message::Lists(raw_parameters, formulas))
    }

    pub fn send_mark(&self, name: &str, mark: Mark) -> Result<(), Closed> {
        self.post(Message::Mark(name.into(), mark))
    }

    pub fn send_lift(&self, name: &str) -> Result<(), Closed> {
        self.post(Message::Lift(name.into()))
    }

    fn post(&self, message: Message) -> Result<(), Closed> {
        self.messages.send(message).map_err(|_| Closed)?;
        self.doorbell.ring();
        Ok(())
    }
}

impl Receiver {
    /// Returns true when a message is waiting, or false once none is and the sender has gone.
    pub(crate) async fn wait(&mut self) -> bool {
        poll_fn(|context| {
            *self.waker.lock().unwrap() = Some(context.waker().clone());
            if self.first.is_none() {
                match self.messages.try_recv() {
                    Ok(message) => self.first = Some(message),
                    Err(TryRecvError::Disconnected) => return Poll::Ready(false),
                    Err(TryRecvError::Empty) => return Poll::Pending,
                }
            }
            Poll::Ready(true)
        })
        .await
    }

    pub(crate) fn take(&mut self) -> Option<Message> {
        self.first.take().or_else(|| self.messages.try_recv().ok())
    }
}

impl Doorbell {
    fn ring(&self) {
        if let Some(waker) = self.0.lock().unwrap().take() {
            waker.wake();
        }
    }
}

impl Drop for Doorbell {
    fn drop(&mut self) {
        self.ring();
    }
}
