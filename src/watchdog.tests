import clock
import exec { FakeExec, FakeStreams, Script, Scripts }
import sockets { FakeSignals }
import system { FakeStdin, FakeStdout }
import unix { FakeProcess }

with Process, ProcessControl = FakeProcess { live_pids: [10] },
  Stdout = FakeStdout.new(),
  Signals = FakeSignals.new()

const given = [ProcessId { pid: 10, start_time: 7 }]

// Runs a watchdog with this allowance, and returns how long it lived.
fn time_watchdog(allowance: Duration = 2s) -> Duration {
  start = Clock.monotonic()
  expect run(["{allowance.micros()}", "10:7"])
  expect Process.sent_signals.all(sent => sent.pid == 10 and sent.what == :cont)
  clock.since(start).round_down(100ms)
}

test "it resumes the application when the allowance is over" with Stdin = FakeStdin { input: [] } {
  Stdin.after(10ms, "stopped\n")
  Stdin.after(1h, "\n")
  Signals.after(1s, each(:term, :int, :hup, :quit))
  expect time_watchdog() == 2s and Process.sent_signals.size == 1
}

test "it resumes the application as soon as its parent dies" with Stdin = FakeStdin { input: [] } {
  Stdin.after(500ms, "stopped\n")
  expect time_watchdog() == 500ms and Process.sent_signals.size == 1
}

test "it goes on resuming for as long as a stop may still come"
    with Stdin = FakeStdin { input: [] } {
  Stdin.after(2950ms, "stopped\n")
  Stdin.after(1h, "\n")
  expect time_watchdog() == 3s and Process.sent_signals.size == 11
}

test "under a short allowance, it resumes once in each" with Stdin = FakeStdin { input: [] } {
  Stdin.after(190ms, "stopped\n")
  Stdin.after(1h, "\n")
  expect time_watchdog(20ms) == 200ms and Process.sent_signals.size == 10
}

test "a watchdog only counts as started once it has answered"
    with Exec, Scripts = FakeExec.new(), Net = FakeStreams.new() {
  Exec.register("/proc/self/exe", Script { code: 1 })
  expect Watchdog.start(given, [], 2s) fails NotStarted { .. }

  Exec.register("/proc/self/exe", Script { steps: [:stdout("ready\n"), :read_to_end] })
  watchdog = Watchdog.start(given, [], 2s)
  watchdog.dismiss()
  watchdog.wait_for_end()
  expect Exec.calls[1] == ["/proc/self/exe", command, "2000000", "10:7"]
}
