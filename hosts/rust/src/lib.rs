//! A ground station's main loop, which feeds in samples, new lists, marks and lifts as they arrive,
//! and runs the aging timer in between.
mod backlog;
pub mod downlink;

use backlog::Next;
use downlink::Message;
use std::future::{poll_fn, Future};
use std::time::{Duration, Instant};
use std::{mem, pin::pin, task::Poll};
use stet_staleness::stet::{CallError, Error, ErrorKind};
use stet_staleness::{
    Change, Formula, LoadError, Monitor, RawParameter, Refusal, Reload, Sample, Status,
};

/// After taking messages for this long, the loop gives way. It's far below the 50 ms that's
/// promised, since the message that's in hand has to be finished first.
const TURN: Duration = Duration::from_millis(1);

/// What the loop passes on. A name is added before its first change, and removed after its last.
#[derive(Debug)]
pub enum Event {
    Changed(Change),
    Added(String),
    Removed(String),
    /// New lists were rejected for this reason, and the old ones are still in force.
    Rejected(Error<LoadError>),
    /// A mark or a lift was refused for this reason, and nothing changed.
    Refused(Error<Refusal>),
    /// A sample with this name was refused for this reason, and nothing changed.
    SampleRefused(String, Error<Refusal>),
}

/// Passes every event to `report`, until the downlink has closed and nothing is fresh.
///
/// To stop sooner, drop the future. What it hadn't taken stays waiting in `downlink`, and a loop
/// that's started on the same monitor and downlink goes on from there.
pub async fn watch(
    monitor: &mut Monitor,
    downlink: &mut downlink::Receiver,
    mut report: impl FnMut(Event),
) -> Result<(), CallError> {
    loop {
        // The timer goes first, so that a flood of messages that are refused can't hold it off.
        match select(monitor.tick(), downlink.wait()).await {
            Either::First(changes) => {
                events_of(changes?).into_iter().for_each(&mut report);
                give_way().await;
            }
            Either::Second(true) => {}
            Either::Second(false) => break,
        }

        // Messages get a turn after every tick, since the next may be due by the time that other
        // tasks have had theirs.
        let start = Instant::now();
        while let Some((message, next)) = downlink.take() {
            handle(monitor, downlink, message, next, &mut report)?;
            if start.elapsed() >= TURN {
                break;
            }
        }
        give_way().await;
    }

    // Every sensor has now stopped reporting, and only the timer can tell the operators.
    while monitor.statuses()?.iter().any(|(_, status)| *status == Status::Fresh) {
        events_of(monitor.tick().await?).into_iter().for_each(&mut report);
        give_way().await;
    }
    Ok(())
}

/// Passes over a message, or else passes on its events. It isn't async, so a stop can't lose them.
fn handle(
    monitor: &mut Monitor,
    downlink: &mut downlink::Receiver,
    message: Message,
    next: Option<Next>,
    report: impl FnMut(Event),
) -> Result<(), CallError> {
    let stand_in = next.filter(|next| match &message {
        // If the monitor can't be asked, as when a stamp is out of range, `feed` will say why.
        Message::Sample(name, sample) => {
            monitor.can_pass_over(name, sample, &next.sample).unwrap_or(false)
        }
        _ => false,
    });
    let start = Instant::now();
    let events = match message {
        Message::Sample(name, sample) if stand_in.as_ref().is_some_and(|next| next.is_in_round) => {
            downlink.pass_over(name, sample);
            return Ok(());
        }
        Message::Sample(name, sample) => feed(monitor, downlink, name, sample)?,
        Message::Lists(raw_parameters, formulas) => reload(monitor, &raw_parameters, &formulas)?,
        Message::Mark(name, mark) => events_of_marking(monitor.mark(&name, mark))?,
        Message::Lift(name) => events_of_marking(monitor.lift(&name))?,
    };
    let has_events = !events.is_empty();
    events.into_iter().for_each(report);
    if stand_in.is_some() && has_events {
        downlink.count_delay(start.elapsed());
    }
    Ok(())
}

fn events_of(changes: Vec<Change>) -> Vec<Event> {
    changes.into_iter().map(Event::Changed).collect()
}

fn feed(
    monitor: &mut Monitor,
    downlink: &mut downlink::Receiver,
    name: String,
    sample: Sample,
) -> Result<Vec<Event>, CallError> {
    match (monitor.feed(&name, &sample), downlink.take_passed_over(&name)) {
        (Ok(changes), _) => Ok(events_of(changes)),
        (Err(Error::Call(error)), _) if has_begun(&error) => Err(error),
        // A stamp that's out of Stet's range gets a `CallError` and no `Refusal`.
        (Err(error), None) => Ok(vec![Event::SampleRefused(name, error)]),
        // It can't stand in for those after all, as when the wall clock has since been set back.
        (Err(_), Some(mut samples)) => {
            samples.push(sample);
            downlink.put_back(name, samples);
            Ok(Vec::new())
        }
    }
}

fn reload(
    monitor: &mut Monitor,
    raw_parameters: &[RawParameter],
    formulas: &[Formula],
) -> Result<Vec<Event>, CallError> {
    match monitor.reload(raw_parameters, formulas) {
        Ok(Reload { added, removed, changes }) => {
            let added = added.into_iter().map(Event::Added);
            let removed = removed.into_iter().map(Event::Removed);
            Ok(added.chain(events_of(changes)).chain(removed).collect())
        }
        // The call had begun to change the monitor, so there are no old lists to carry on with.
        Err(Error::Call(error)) if has_begun(&error) => Err(error),
        // A negative maximum age, or lists that are too big, get a `CallError` and no `LoadError`.
        Err(error) => Ok(vec![Event::Rejected(error)]),
    }
}

fn events_of_marking(result: Result<Vec<Change>, Error<Refusal>>) -> Result<Vec<Event>, CallError> {
    match result {
        Ok(changes) => Ok(events_of(changes)),
        // Changes may have been lost, so carrying on could leave a display wrong.
        Err(Error::Call(error)) if has_begun(&error) => Err(error),
        Err(error) => Ok(vec![Event::Refused(error)]),
    }
}

/// Whether the call had begun to change the monitor when it went wrong.
fn has_begun(error: &CallError) -> bool {
    error.handles_closed || error.kind == ErrorKind::AnswerLost
}

enum Either<A, B> {
    First(A),
    Second(B),
}

/// Waits for whichever future is ready first, and drops the other, as tokio's `select!` does.
async fn select<A: Future, B: Future>(first: A, second: B) -> Either<A::Output, B::Output> {
    let (mut first, mut second) = (pin!(first), pin!(second));
    poll_fn(|context| match first.as_mut().poll(context) {
        Poll::Ready(output) => Poll::Ready(Either::First(output)),
        Poll::Pending => second.as_mut().poll(context).map(Either::Second),
    })
    .await
}

/// Lets the thread's other tasks run, and then carries on, as tokio's `yield_now` does.
async fn give_way() {
    let mut has_given_way = false;
    poll_fn(|context| {
        if mem::replace(&mut has_given_way, true) {
            return Poll::Ready(());
        }
        context.waker().wake_by_ref();
        Poll::Pending
    })
    .await
}
