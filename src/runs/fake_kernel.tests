// Plays the kernel, which turns the signals that the tool sends into the states that /proc shows.
import clock
import io
import system
import unix
import ../fake_linux
import ../main { tracker }
import ./helpers { wait }

with main

pub const tracker_status = "/proc/10/task/10/status"

pub fn is_told_to_stop() -> Bool { Process.sent_signals.last()?.what == :stop }

// Plays the kernel for one pause. The tracker gets to do `last_act` before the stop reaches it.
pub fn obey_pause(last_act: fn() fails io.Error) {
  while not is_told_to_stop() { wait(5ms) }
  last_act()
  var signaled = Set<Int>()
  while is_told_to_stop() {
    for pid in Process.sent_signals.map(sent => sent.pid) {
      if signaled.add(pid) { fake_linux.set_state(pid, pid, "T") }
    }

    wait(1ms)
  }

  for pid in signaled { fake_linux.set_state(pid, pid, "S") }
}

pub fn obey_pauses() {
  loop {
    obey_pause(() => {})
  }
}

// Like `obey_pause`, but makes no call on the disk, so that only the tool meets the disk's faults.
pub fn obey_pause_unseen() {
  while not is_told_to_stop() { wait(5ms) }
  Fs.write_file(tracker_status, fake_linux.status(tracker, tracker, "T", 0))
}

// Plays the kernel for a line of processes, each the parent of the next. A stop reaches `slow` only
// after `delay`. It fails the test if a parent could ever see its child stopped.
pub fn obey_as_family(family: [Int], slow: Int, delay: Duration) {
  var told = Map<Int, MonotonicTime>(), stopped = Set<Int>(), handled = 0
  loop {
    while Process.sent_signals.get(handled) is some(sent) {
      handled += 1
      if sent.what == :stop {
        told[sent.pid] = Clock.monotonic()
      } else {
        _ = (told.swap_remove(sent.pid), stopped.swap_remove(sent.pid))
      }

      for at in 1..family.size {
        expect stopped.has(family[at - 1]) or not told.has(family[at])
      }
    }

    for pid in family {
      lag = if pid == slow { delay } else { 0s }
      if told.get(pid) is some(time) and clock.since(time) >= lag { stopped.add(pid) }
      status = fake_linux.status(pid, pid, if stopped.has(pid) { "T" } else { "S" }, 0)
      Fs.write_file("/proc/{pid}/task/{pid}/status", status)
    }

    wait(1ms)
  }
}

// Plays the kernel for 3 s, in which process `restless` stops itself at each of these times after
// it was first resumed. Returns the processes that are left stopped.
pub fn obey_with_relapses(restless: Int, times: [Duration]) -> List<Int> {
  start = Clock.monotonic()
  var is_stopped = Map<Int, Bool>(), handled = 0, relapses = 0, resumed: MonotonicTime? = none
  while clock.since(start) < 3s {
    while Process.sent_signals.get(handled) is some(sent) {
      handled += 1
      is_stopped[sent.pid] = sent.what == :stop
      if (sent.pid, sent.what) == (restless, :cont) { resumed = resumed else Clock.monotonic() }
    }

    if resumed is some(at) and times.get(relapses) is some(time) and clock.since(at) >= time {
      relapses += 1
      is_stopped[restless] = true
    }

    for pid, stopped in is_stopped {
      status = fake_linux.status(pid, pid, if stopped { "T" } else { "S" }, 0)
      Fs.write_file("/proc/{pid}/task/{pid}/status", status)
    }

    wait(2ms)
  }

  expect relapses == times.size
  is_stopped.keys().filter(pid => is_stopped[pid])
}
