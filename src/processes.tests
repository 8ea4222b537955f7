import system { FakeDisk }
import unix { FakeProcess, SignalKind }
import ./fake_linux { add_thread, put, set_state, spawn }

with Fs, Disk, FileInfo, FileControl = FakeDisk.new(),
  Process, ProcessControl = FakeProcess { live_pids: [10, 20] }

fn signals() -> List<(Int, SignalKind)> { Process.sent_signals.map(sent => (sent.pid, sent.what)) }

test "a parent is stopped first and resumed last" {
  _ = (spawn(20, start_time: 1), spawn(10, start_time: 2))
  given = identify([10, 20, 10])
  stop(given, Map(), Clock.monotonic() + 1s)
  resume(given)
  expect signals() == [(20, :stop), (10, :stop), (10, :cont), (20, :cont)]
}

test "a failure to resume is reported, and the rest are still resumed" {
  given = [spawn(10), spawn(20)]
  ProcessControl.signal_exact.answer_next(:failed(:denied))
  expect resume(given) fails Error.not_resumed(20, :denied)
  expect signals() == [(10, :cont)]
}

test "a new process with the same pid isn't taken for the old one" {
  first = spawn(10)
  fake_linux.exit(10)
  expect identify([10]) fails Error.missing(10)
  _ = spawn(10, start_time: 200)
  expect first.threads() == []
}

test "a process lives on after its first thread" {
  process = spawn(10)
  add_thread(10, 11)
  set_state(10, 10, "Z")
  expect process.threads().map(thread => thread.id) == [11]
}

test "a shell's foreground job is told from its background job" {
  job = spawn(10)
  is_foreground = each(false, true)
  fake_linux.make_shell_job(10, is_foreground)
  expect job.is_foreground_job() == is_foreground
}

test "a job's own child, or a program that has a terminal to itself, isn't a foreground job" {
  (process, parent) = (spawn(10), each("S 1 10 5", "S 1 4 4"))
  fake_linux.make_shell_job(10, true)
  put("/proc/5/stat", "5 (parent) {parent} 0 -1{" 0".repeat(14)}")
  expect not process.is_foreground_job()
}

test "a thread's id isn't taken for its process's" {
  put("/proc/{spawn(11).pid}/status", fake_linux.status(10, 11, "S", 0))
  expect identify([11]) fails Error.is_thread(11, 10)
}

test "a stop that's refused is reported" {
  ProcessControl.signal_exact.answer_next(:failed(:denied))
  expect stop([spawn(10)], Map(), Clock.monotonic() + 1s) fails Error.not_stopped(10, :denied)
}
