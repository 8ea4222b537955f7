// Plays the kernel, which turns the signals that the tool sends into the states that /proc shows.
// It makes no call on the disk, so only the tool meets the disk's faults.
import clock
import io
import system
import unix { SentSignal }
import ../fake_linux
import ../main
import ./helpers { wait }

with main

type Kernel {
  lags: Map<Int, Duration> = Map(),  // how long a stop takes to reach each process that's slow
  told_at: Map<Int, MonotonicTime> = Map(),  // each process that's been told to stop, until resumed
  stopped: Set<Int> = Set(),
  signals_handled: Size = 0,
}

// Returns the signal that it handled, or none if the tool has sent no more.
fn Kernel.handle_signal(edit self) -> SentSignal? {
  sent = try Process.sent_signals.get(@signals_handled)
  @signals_handled += 1
  if sent.what == :stop {
    @told_at[sent.pid] = Clock.monotonic()
  } else {
    _ = @told_at.swap_remove(sent.pid)
    if @stopped.swap_remove(sent.pid) { show_state(sent.pid, "S") }
  }

  sent
}

fn Kernel.stop(edit self, pid: Int) {
  if @stopped.add(pid) { show_state(pid, "T") }
}

// Handles the signals that are waiting, and stops each process that its signal has now reached.
fn Kernel.catch_up(edit self) {
  while @handle_signal() is not none {}
  for pid, time in copy @told_at {
    if clock.since(time) >= (@lags.get(pid) else 0s) { @stop(pid) }
  }
}

pub fn show_state(pid: Int, state: Str, switches: Int = 0) {
  Fs.write_file("/proc/{pid}/task/{pid}/status", fake_linux.status(pid, pid, state, switches))
}

pub fn is_told_to_stop() -> Bool { Process.sent_signals.last()?.what == :stop }

// Goes on for one pause. The tracker gets to do `last_act` before the stop reaches it.
pub fn obey_pause(last_act: fn() fails io.Error) {
  while not is_told_to_stop() { wait(5ms) }
  last_act()
  var kernel = Kernel {}
  loop {
    kernel.catch_up()
    if not is_told_to_stop() { return }
    wait(1ms)
  }
}

pub fn obey_pauses() {
  loop {
    obey_pause(() => {})
  }
}

// Each process in `family` is the parent of the next, and a stop reaches `slow` only after `delay`.
// It fails the test if a parent could ever see its child stopped.
pub fn obey_as_family(family: [Int], slow: Int, delay: Duration) {
  var kernel = Kernel { lags: Map.of_pairs([(slow, delay)]) }
  loop {
    while kernel.handle_signal() is not none {
      for at in 1..family.size {
        expect kernel.stopped.has(family[at - 1]) or not kernel.told_at.has(family[at])
      }
    }

    kernel.catch_up()
    wait(1ms)
  }
}

// Goes on for 3 s, in which process `restless` stops itself at each of these times after it was
// first resumed. Returns the processes that are left stopped.
pub fn obey_with_relapses(restless: Int, times: [Duration]) -> List<Int> {
  start = Clock.monotonic()
  var kernel = Kernel {}, relapses = 0, resumed: MonotonicTime? = none
  while clock.since(start) < 3s {
    while kernel.handle_signal() is some(sent) {
      if (sent.pid, sent.what) == (restless, :cont) { resumed = resumed else Clock.monotonic() }
    }

    kernel.catch_up()
    if resumed is some(at) and times.get(relapses) is some(time) and clock.since(at) >= time {
      relapses += 1
      kernel.stop(restless)
    }

    wait(2ms)
  }

  expect relapses == times.size
  kernel.stopped.keys()
}
