//! What the loop passes on, and how each answer of the monitor becomes that.
use stet_staleness::stet::{CallError, Error, ErrorKind};
use stet_staleness::{Change, LoadError, Refusal, Reload};

/// What the loop passes on. A name is added before its first change, and removed after its last.
#[derive(Debug)]
pub enum Event {
    Changed(Change),
    Added(String),
    Removed(String),
    /// New lists were rejected for this reason, and the old ones are still in force.
    Rejected(Error<LoadError>),
    /// A mark or a lift was refused for this reason, and nothing changed.
    Refused(Error<Refusal>),
    /// A sample with this name was refused for this reason, and nothing changed.
    SampleRefused(String, Error<Refusal>),
}

/// What a call of the monitor returns.
type Answer<T, E> = Result<T, Error<E>>;

/// Decides whether the loop can carry on after a call. The outer error ends it.
///
/// A call that had begun to change the monitor when it went wrong may have lost changes, or the
/// monitor itself, so carrying on could leave a display wrong. Any other error changed nothing, and
/// is only passed on. That includes a `CallError` for a stamp that's out of range, a negative
/// maximum age, or an argument that's too big.
pub fn carry_on<T, E>(answer: Answer<T, E>) -> Result<Answer<T, E>, CallError> {
    match answer {
        Err(Error::Call(error)) if error.handles_closed || error.kind == ErrorKind::AnswerLost => {
            Err(error)
        }
        answer => Ok(answer),
    }
}

pub fn of_changes(changes: Vec<Change>) -> Vec<Event> {
    changes.into_iter().map(Event::Changed).collect()
}

pub fn of_sample(name: String, answer: Answer<Vec<Change>, Refusal>) -> Vec<Event> {
    answer.map_or_else(|why| vec![Event::SampleRefused(name, why)], of_changes)
}

pub fn of_marking(answer: Answer<Vec<Change>, Refusal>) -> Vec<Event> {
    answer.map_or_else(|why| vec![Event::Refused(why)], of_changes)
}

pub fn of_lists(answer: Answer<Reload, LoadError>) -> Vec<Event> {
    match answer {
        Ok(Reload { added, removed, changes }) => {
            let added = added.into_iter().map(Event::Added);
            let removed = removed.into_iter().map(Event::Removed);
            added.chain(of_changes(changes)).chain(removed).collect()
        }
        Err(why) => vec![Event::Rejected(why)],
    }
}
