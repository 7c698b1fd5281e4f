//! Runs the ground station's loop in a process whose standard error can't be written.
mod common;

use common::{describe, events_until_end, in_a_process, live, warm_monitor};
use ground_station::downlink;
use std::time::{Duration, Instant};
use std::{fs::File, process::Stdio};

fn refuse_and_then_go_stale(count: usize) {
    let start = Instant::now();
    let mut monitor = warm_monitor();
    let (sender, mut receiver) = downlink::channel();
    (0..count).for_each(|_| sender.send("temp", live()).unwrap());
    drop(sender);

    let mut expected = vec!["sample of temp: no parameter is named temp"; count];
    expected.extend(["volts Fresh>Stale", "amps Fresh>Stale", "power Fresh>Stale"]);
    assert_eq!(describe(&events_until_end(&mut monitor, &mut receiver)), expected);
    assert!(start.elapsed() >= Duration::from_millis(1900));
}

#[test]
fn a_full_disk_does_not_stop_the_loop() {
    let full = File::options().write(true).open("/dev/full").unwrap();
    in_a_process("a_full_disk_does_not_stop_the_loop", full.into(), || refuse_and_then_go_stale(1));
}

#[test]
fn a_pipe_that_is_not_read_does_not_stop_the_loop() {
    in_a_process("a_pipe_that_is_not_read_does_not_stop_the_loop", Stdio::piped(), || {
        refuse_and_then_go_stale(1500)
    });
}
