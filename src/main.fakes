// The simulated machine that the real main runs on, in main.tests and in runs/.
import exec { FakeExec, FakeStreams, Script, Scripts }
import sockets { FakeSignals }
import system { FakeDisk, FakeEnv, FakeLog, FakeStdout }
import unix { FakeProcess }
import ./fake_linux

// The pids of the job tracker that's backed up, and of a process that isn't given.
pub const tracker = 10
pub const stranger = 20

with Env = FakeEnv { vars: Map(), arguments: [] },
  Fs, Disk, FileInfo, FileControl = FakeDisk.new(),
  Process, ProcessControl = FakeProcess { live_pids: [tracker, stranger] },
  Exec, Scripts = programs(),
  Net = FakeStreams.new(),
  Signals = FakeSignals.new(),
  Console, Stdout = FakeStdout.new(),
  Log = FakeLog.new()

fn programs() -> FakeExec {
  var fake = fake_linux.programs()
  fake.register("/proc/self/exe", Script { steps: [:stdout("ready\n"), :read_to_end] })
  fake
}
