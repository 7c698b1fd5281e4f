//! A channel from the threads that receive telemetry to the async loop. It stands in for an async
//! runtime's own, such as tokio's mpsc, so that this caller needs no other crate.
use std::future::poll_fn;
use std::sync::mpsc::{self, TryRecvError};
use std::sync::{Arc, Mutex};
use std::task::{Poll, Waker};
use stet_staleness::{Formula, Mark, RawParameter, Sample};

/// These all share one channel, so that the loop gets them in the order they were sent.
#[derive(Clone, Debug)]
pub enum Message {
    Sample(String, Sample),
    Lists(Vec<RawParameter>, Vec<Formula>),
    Mark(String, Mark),
    Lift(String),
}

pub struct Sender {
    // The fields are dropped in this order, so the receiver wakes to find the channel closed.
    messages: mpsc::Sender<Message>,
    doorbell: Doorbell,
}

pub struct Receiver {
    messages: mpsc::Receiver<Message>,
    waker: Arc<Mutex<Option<Waker>>>,
}

struct Doorbell(Arc<Mutex<Option<Waker>>>);

pub fn channel() -> (Sender, Receiver) {
    let (sender, receiver) = mpsc::channel();
    let waker = Arc::new(Mutex::new(None));
    let doorbell = Doorbell(waker.clone());
    (Sender { messages: sender, doorbell }, Receiver { messages: receiver, waker })
}

impl Sender {
    pub fn send(&self, name: &str, sample: Sample) {
        self.post(Message::Sample(name.into(), sample));
    }

    pub fn send_lists(&self, raw_parameters: Vec<RawParameter>, formulas: Vec<Formula>) {
        self.post(Message::Lists(raw_parameters, formulas));
    }

    pub fn send_mark(&self, name: &str, mark: Mark) {
        self.post(Message::Mark(name.into(), mark));
    }

    pub fn send_lift(&self, name: &str) {
        self.post(Message::Lift(name.into()));
    }

    fn post(&self, message: Message) {
        self.messages.send(message).expect("the ground station has stopped");
        self.doorbell.ring();
    }
}

impl Receiver {
    /// Waits for the next message, or returns `None` once the sender has gone.
    pub async fn receive(&mut self) -> Option<Message> {
        poll_fn(|context| {
            *self.waker.lock().unwrap() = Some(context.waker().clone());
            match self.messages.try_recv() {
                Ok(message) => Poll::Ready(Some(message)),
                Err(TryRecvError::Disconnected) => Poll::Ready(None),
                Err(TryRecvError::Empty) => Poll::Pending,
            }
        })
        .await
    }
}

impl Doorbell {
    fn ring(&self) {
        if let Some(waker) = self.0.lock().unwrap().take() {
            waker.wake();
        }
    }
}

impl Drop for Doorbell {
    fn drop(&mut self) {
        self.ring();
    }
}
