//! A ground station's main loop, which feeds in samples as they arrive and runs the aging timer
//! in between.
pub mod downlink;

use std::future::{poll_fn, Future};
use std::{pin::pin, task::Poll};
use stet_staleness::stet::{CallError, Error, ErrorKind};
use stet_staleness::{Change, Monitor, Status};

/// Passes every change of status to `report`, until the downlink has closed and nothing is fresh.
/// To stop sooner, drop the future.
pub async fn watch(
    monitor: &mut Monitor,
    mut downlink: downlink::Receiver,
    mut report: impl FnMut(Change),
) -> Result<(), CallError> {
    loop {
        // The timer goes first, so that a flood of samples that are refused can't hold it off.
        let changes = match select(monitor.tick(), downlink.receive()).await {
            Either::First(changes) => changes?,
            Either::Second(None) => break,
            Either::Second(Some((name, sample))) => match monitor.feed(&name, &sample) {
                Ok(changes) => changes,
                // A stamp that's out of Stet's range is an invalid argument, and not a `Refusal`.
                Err(Error::Call(error)) if error.kind != ErrorKind::InvalidArgument => {
                    return Err(error)
                }
                Err(error) => {
                    eprintln!("dropped a sample of {name:?}: {error}");
                    continue;
                }
            },
        };
        changes.into_iter().for_each(&mut report);
    }

    // Every sensor has now stopped reporting, and only the timer can tell the operators.
    while monitor.statuses()?.iter().any(|(_, status)| *status == Status::Fresh) {
        monitor.tick().await?.into_iter().for_each(&mut report);
    }
    Ok(())
}

enum Either<A, B> {
    First(A),
    Second(B),
}

/// Waits for whichever future is ready first, and drops the other, as tokio's `select!` does.
async fn select<A: Future, B: Future>(first: A, second: B) -> Either<A::Output, B::Output> {
    let (mut first, mut second) = (pin!(first), pin!(second));
    poll_fn(|context| match first.as_mut().poll(context) {
        Poll::Ready(output) => Poll::Ready(Either::First(output)),
        Poll::Pending => second.as_mut().poll(context).map(Either::Second),
    })
    .await
}
