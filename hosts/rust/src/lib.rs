//! A ground station's main loop, which feeds in samples, new lists, marks and lifts as they arrive,
//! and runs the aging timer in between.
mod backlog;
pub mod downlink;
mod events;

pub use events::Event;

use backlog::Next;
use downlink::{Message, News};
use events::carry_on;
use std::future::{poll_fn, Future};
use std::time::{Duration, Instant};
use std::{mem, pin::pin, task::Poll};
use stet_staleness::stet::CallError;
use stet_staleness::{Change, Monitor, Sample, Status};

/// After taking messages for this long, the loop gives way. It's far below the 50 ms that's
/// promised, since the message that's in hand has to be finished first.
const TURN: Duration = Duration::from_millis(1);

/// Passes every event to `report`, until the downlink has closed and nothing is fresh.
///
/// To stop sooner, drop the future. What it hadn't taken stays waiting in `downlink`, and a loop
/// that's started on the same monitor and downlink goes on from there.
pub async fn watch(
    monitor: &mut Monitor,
    downlink: &mut downlink::Receiver,
    mut report: impl FnMut(Event),
) -> Result<(), CallError> {
    loop {
        match next_wakeup(monitor, downlink).await? {
            Wakeup::Tick(changes) => {
                events::of_changes(changes).into_iter().for_each(&mut report);
                give_way().await;
            }
            Wakeup::Downlink(News::MessageWaiting) => {}
            Wakeup::Downlink(News::SenderGone) => break,
        }

        // Messages get a turn after every tick, since the next may be due by the time that other
        // tasks have had theirs.
        let start = Instant::now();
        while let Some((message, next)) = downlink.take() {
            handle(monitor, downlink, message, next, &mut report)?;
            if start.elapsed() >= TURN {
                break;
            }
        }
        give_way().await;
    }

    // Every sensor has now stopped reporting, and only the timer can tell the operators.
    while monitor.statuses()?.iter().any(|(_, status)| *status == Status::Fresh) {
        events::of_changes(monitor.tick().await?).into_iter().for_each(&mut report);
        give_way().await;
    }
    Ok(())
}

/// Passes over a message, or else passes on its events. It isn't async, so a stop can't lose them.
fn handle(
    monitor: &mut Monitor,
    downlink: &mut downlink::Receiver,
    message: Message,
    next: Option<Next>,
    report: impl FnMut(Event),
) -> Result<(), CallError> {
    let stand_in = next.filter(|next| match &message {
        // If the monitor can't be asked, as when a stamp is out of range, `feed` will say why.
        Message::Sample(name, sample) => {
            monitor.can_pass_over(name, sample, &next.sample).unwrap_or(false)
        }
        _ => false,
    });
    let start = Instant::now();
    let events = match message {
        Message::Sample(name, sample) if stand_in.as_ref().is_some_and(|next| next.is_in_round) => {
            downlink.pass_over(name, sample);
            return Ok(());
        }
        Message::Sample(name, sample) => feed(monitor, downlink, name, sample)?,
        Message::Lists(raw_parameters, formulas) => {
            events::of_lists(carry_on(monitor.reload(&raw_parameters, &formulas))?)
        }
        Message::Mark(name, mark) => events::of_marking(carry_on(monitor.mark(&name, mark))?),
        Message::Lift(name) => events::of_marking(carry_on(monitor.lift(&name))?),
    };
    let has_events = !events.is_empty();
    events.into_iter().for_each(report);
    if stand_in.is_some() && has_events {
        downlink.count_delay(start.elapsed());
    }
    Ok(())
}

fn feed(
    monitor: &mut Monitor,
    downlink: &mut downlink::Receiver,
    name: String,
    sample: Sample,
) -> Result<Vec<Event>, CallError> {
    let passed_over = downlink.take_passed_over(&name);
    match (carry_on(monitor.feed(&name, &sample))?, passed_over) {
        // It can't stand in for those after all, as when the wall clock has since been set back.
        (Err(_), Some(mut samples)) => {
            samples.push(sample);
            downlink.put_back(name, samples);
            Ok(Vec::new())
        }
        (answer, _) => Ok(events::of_sample(name, answer)),
    }
}

enum Wakeup {
    Tick(Vec<Change>),
    Downlink(News),
}

/// Waits for the timer or the downlink. A tick that's still asleep is dropped, which loses nothing.
async fn next_wakeup(
    monitor: &mut Monitor,
    downlink: &downlink::Receiver,
) -> Result<Wakeup, CallError> {
    let mut tick = pin!(monitor.tick());

    // The timer goes first, so that a flood of messages that are refused can't hold it off.
    poll_fn(|context| match tick.as_mut().poll(context) {
        Poll::Ready(changes) => Poll::Ready(changes.map(Wakeup::Tick)),
        Poll::Pending => downlink.poll(context).map(|news| Ok(Wakeup::Downlink(news))),
    })
    .await
}

/// Lets the thread's other tasks run, and then carries on, as tokio's `yield_now` does.
async fn give_way() {
    let mut has_given_way = false;
    poll_fn(|context| {
        if mem::replace(&mut has_given_way, true) {
            return Poll::Ready(());
        }
        context.waker().wake_by_ref();
        Poll::Pending
    })
    .await
}
