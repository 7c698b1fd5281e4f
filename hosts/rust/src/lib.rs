//! A ground station's main loop, which feeds in samples, new lists, marks and lifts as they arrive,
//! and runs the aging timer in between.
mod backlog;
pub mod downlink;
mod events;
mod queue;

pub use events::Event;

use backlog::Backlog;
use downlink::{Message, News};
use events::carry_on;
use queue::Next;
use std::future::{poll_fn, Future};
use std::time::{Duration, Instant};
use std::{mem, pin::pin, task::Poll};
use stet_staleness::stet::CallError;
use stet_staleness::{Change, Monitor, Status};

/// After taking messages for this long, the loop gives way. It's far below the 50 ms that's
/// promised, since the message that's in hand has to be finished first.
const TURN: Duration = Duration::from_millis(1);

/// Passes every event to `report`, until the downlink has closed and nothing is fresh.
///
/// To stop sooner, drop the future. What it hadn't taken stays waiting in `downlink`, and a loop
/// that's started on the same monitor and downlink goes on from there.
pub async fn watch(
    monitor: &mut Monitor,
    downlink: &mut downlink::Receiver,
    mut report: impl FnMut(Event),
) -> Result<(), CallError> {
    let backlog = &mut downlink.0;
    loop {
        match next_wakeup(monitor, backlog).await? {
            Wakeup::Tick(changes) => {
                events::of_changes(changes).into_iter().for_each(&mut report);
                give_way().await;
            }
            Wakeup::Downlink(News::MessageWaiting) => {}
            Wakeup::Downlink(News::SenderGone) => break,
        }

        // Messages get a turn after every tick, since the next may be due by the time that other
        // tasks have had theirs.
        let start = Instant::now();
        while let Some((message, next)) = backlog.pop() {
            handle(monitor, backlog, message, next, &mut report)?;
            if start.elapsed() >= TURN {
                break;
            }
        }
        give_way().await;
    }

    // Every sensor has now stopped reporting, and only the timer can tell the operators.
    while monitor.statuses()?.iter().any(|(_, status)| *status == Status::Fresh) {
        events::of_changes(monitor.tick().await?).into_iter().for_each(&mut report);
        give_way().await;
    }
    Ok(())
}

/// Takes a message, and passes on its events. It isn't async, so a stop can't lose them.
fn handle(
    monitor: &mut Monitor,
    backlog: &mut Backlog,
    message: Message,
    next: Option<Next>,
    report: impl FnMut(Event),
) -> Result<(), CallError> {
    let events = match message {
        Message::Sample(name, sample) => {
            return backlog.take_sample(monitor, name, sample, next, report);
        }
        Message::Lists(raw_parameters, formulas) => {
            events::of_lists(carry_on(monitor.reload(&raw_parameters, &formulas))?)
        }
        Message::Mark(name, mark) => events::of_marking(carry_on(monitor.mark(&name, mark))?),
        Message::Lift(name) => events::of_marking(carry_on(monitor.lift(&name))?),
    };
    events.into_iter().for_each(report);
    Ok(())
}

enum Wakeup {
    Tick(Vec<Change>),
    Downlink(News),
}

/// Waits for the timer or the downlink. A tick that's still asleep is dropped, which loses nothing.
async fn next_wakeup(monitor: &mut Monitor, backlog: &Backlog) -> Result<Wakeup, CallError> {
    let mut tick = pin!(monitor.tick());

    // The timer goes first, so that a flood of messages that are refused can't hold it off.
    poll_fn(|context| match tick.as_mut().poll(context) {
        Poll::Ready(changes) => Poll::Ready(changes.map(Wakeup::Tick)),
        Poll::Pending => backlog.poll(context).map(|news| Ok(Wakeup::Downlink(news))),
    })
    .await
}

/// Lets the thread's other tasks run, and then carries on, as tokio's `yield_now` does.
async fn give_way() {
    let mut has_given_way = false;
    poll_fn(|context| {
        if mem::replace(&mut has_given_way, true) {
            return Poll::Ready(());
        }
        context.waker().wake_by_ref();
        Poll::Pending
    })
    .await
}
