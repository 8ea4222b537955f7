// Stops the given processes for a pause, and resumes them. No other module signals them.
import system
import tasks
import unix
import ./families { Family }
import ./processes { ProcessId }

// How long a parent is watched after the resume, in case it stops again.
const relapse_time = 1s

pub type Error = not_stopped(Int, system.FsError) | not_resumed(Int, system.FsError)

pub Error is Shown {
  fn text(self) -> LogLine {
    match self {
      :not_stopped(pid, reason) => "can't stop process {pid}: {reason}"
      :not_resumed(pid, reason) => "can't resume process {pid}: {reason}"
    }
  }
}

// Waits for all of its threads to stop, and returns whether that was seen with time left.
fn stops_before(process: ProcessId, limit: MonotonicTime) -> Bool {
  claim if succeeds and result {
    last ProcessId.threads(process) returned threads
      and every thread in threads { thread.state is :stopped }
  }

  loop {
    has_stopped = process.threads().all(thread => thread.state is :stopped)
    if Clock.monotonic() >= limit { return false }
    if has_stopped { return true }
    if tasks.sleep(1ms) is not :woke { return false }
  }
}

// Asks the processes to stop, which they do a little later. The members come eldest first, and
// `send_continue` goes through them backward, so that none is running while what it started is
// stopped. If one hasn't stopped by `limit`, that process and the rest are left running.
pub fn stop(family: Family, limit: MonotonicTime) {
  claim before ProcessControl.signal_exact(pid, start_time, _) {
    if family.elders.get(ProcessId { pid, start_time }) is some(elder) {
      last stops_before(elder.id, limit) returned true
    }
  }

  for process in family.members {
    if family.elders.get(process) is some(elder) and not stops_before(elder.id, limit) { return }
    match ProcessControl.signal_exact(process.pid, process.start_time, :stop) {
      :done => {}
      :failed(:missing) => fail processes.Error.exited(process.pid)
      :failed(reason) => fail Error.not_stopped(process.pid, reason)
    }
  }
}

// This is just the signal, which isn't enough to end a pause. Call `end_pause` for that.
pub fn send_continue(given: [ProcessId]) {
  // One that can't be resumed doesn't leave the others stopped.
  claim every process in given {
    ProcessControl.signal_exact(process.pid, process.start_time, :cont) called
  }

  claim before ProcessControl.signal_exact(pid, start_time, signal) {
    signal is :cont and given.has(ProcessId { pid, start_time })
  }

  var failure: Error? = none
  for process in reverse given {
    match ProcessControl.signal_exact(process.pid, process.start_time, :cont) {
      :done | :failed(:missing) => {}
      :failed(reason) => failure = Error.not_resumed(process.pid, reason)
    }
  }

  if failure is some(error) { fail error }
}

// Every pause ends with this. It resumes the processes, and then each of `parents` that stops again
// within a second. Once it runs, a parent still hears that its child had stopped, and one such as
// `script` then stops itself.
pub fn end_pause(given: [ProcessId], parents: [ProcessId]) {
  claim send_continue(given) called
  claim keep_running(parents) called
  claim before keep_running(_) { send_continue(given) called }

  send_continue(given) catch e {
    keep_running(parents)
    fail e
  }

  keep_running(parents)
}

fn keep_running(parents: [ProcessId]) {
  claim before ProcessControl.signal_exact(pid, start_time, signal) {
    signal is :cont and parents.has(ProcessId { pid, start_time })
  }

  if parents.is_empty() { return }
  end = Clock.monotonic() + relapse_time
  tasks.uncanceled(forever, () => {
    var is_over = false
    while not is_over {
      _ = tasks.sleep(10ms)
      is_over = Clock.monotonic() >= end
      send_continue(parents.filter(parent => may_be_stopped(parent)))
    }
  })
}

// If that can't be read, a needless resume does less harm than a missed one.
fn may_be_stopped(process: ProcessId) -> Bool {
  threads = process.threads() catch _ { return true }
  threads.any(thread => thread.state is :stopped)
}
