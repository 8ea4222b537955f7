import system { FakeDisk }
import unix { FakeProcess, SignalKind }
import ./fake_linux { spawn }

with Fs, Disk, FileInfo, FileControl = FakeDisk.new(),
  Process, ProcessControl = FakeProcess { live_pids: [10, 20] }

fn signals() -> List<(Int, SignalKind)> { Process.sent_signals.map(sent => (sent.pid, sent.what)) }

test "a parent is stopped first and resumed last" {
  _ = (spawn(20, start_time: 1), spawn(10, start_time: 2))
  given = Family.of(processes.identify([10, 20, 10])).eldest_first()
  stop(Family.of(given), Clock.monotonic() + 1s)
  send_continue(given)
  expect signals() == [(20, :stop), (10, :stop), (10, :cont), (20, :cont)]
}

test "a failure to resume is reported, and the rest are still resumed" {
  given = [spawn(10), spawn(20)]
  ProcessControl.signal_exact.answer_next(:failed(:denied))
  expect send_continue(given) fails Error.not_resumed(20, :denied)
  expect signals() == [(10, :cont)]
}

test "a stop that's refused is reported" {
  ProcessControl.signal_exact.answer_next(:failed(:denied))
  expect stop(Family.of([spawn(10)]), Clock.monotonic() + 1s) fails Error.not_stopped(10, :denied)
}
