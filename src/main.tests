// These tests run the real main in simulated time, beside a job tracker in a fake /proc.
import io
import system { FakeDisk, FakeEnv, FakeLog, FakeStdout }
import tasks
import unix { FakeProcess }
import ./fake_linux { put }

const tracker = 10
const stranger = 20

with Env = FakeEnv { vars: Map(), arguments: [] },
  Fs, Disk, FileInfo, FileControl = FakeDisk.new(),
  Process, ProcessControl = FakeProcess { live_pids: [tracker, stranger] },
  Console = FakeStdout.new(),
  Log = FakeLog.new()

fn start_tracker() {
  _ = fake_linux.spawn(tracker)
  io.make_folders("data")
  for name in ["jobs", "index"] { io.save("data/{name}", "0") }
}

fn run_tool(arguments: Str) -> u8 {
  Env.arguments = arguments.words().map(word => "{word}")
  main()
}

// Runs the tool while `world` goes on around it.
fn run_beside(arguments: Str, world: concurrent fn() fails io.Error) -> u8 {
  tasks.cancel_when(
    () => run_tool(arguments),
    () => {
      world() catch e {
        if not tasks.is_canceled() { panic("the test's world failed: {e}") }
      }

      _ = tasks.sleep(forever)
    },
  )
}

fn wait(time: Duration) {
  if tasks.sleep(time) is not :woke { fail io.error("clock", :canceled) }
}

// Each save writes its number to two files, which disagree in between.
fn keep_saving(gaps: [Duration]) {
  var number = 0
  loop {
    wait(gaps[number % gaps.size])
    number += 1
    put("data/jobs", "{number}")
    wait(100ms)
    put("data/index", "{number}")
  }
}

fn printed() -> Text { Console.out.utf8_lossy() }
fn logged(part: Str) -> Bool { Log.lines.any(line => line.contains(part)) }

test "watch reports the gaps, and the moment after a burst" {
  start_tracker()
  expect run_beside("watch data -p 10 --learn 15s", () => keep_saving([500ms, 5s])) == 0

  // A gap is measured between looks, so it comes out a little short.
  expect printed().lines() == [
    "gaps between saves: 4, of 420 to 4920 ms (median 4920)",
    "best moment: 420 ms into a gap, when 2 of 2 had room left",
    "quiet now for: 3000 ms",
    "last disturbance: the data folder changed",
  ]
}

test "watch says what keeps the application from being quiet" {
  start_tracker()
  fake_linux.open(tracker, 3, "data/jobs")
  fake_linux.open(fake_linux.spawn(stranger).pid, 3, "data/index")
  expect run_tool("watch data -p 10 --learn 1s") == 0
  expect printed().lines() == [
    "gaps between saves: none seen from start to end",
    "quiet now for: 0 ms",
    "last disturbance: process 10 has jobs open for writing",
    "writer that wasn't given: process 20",
  ]
}

test "a wrong command line exits with 2" {
  wrong = each("", "-p 1", "-p 10 --quiet-for 0s", "-p 10 --temp ./x", "-p 10 --exclude logs/")
  expect run_tool("watch data {wrong}") == 2
}

test "a process that's missing, or exits, ends the run" {
  start_tracker()
  expect run_tool("watch data -p 11") == 1 and logged("there's no process 11")
  exit_code = run_beside("watch data -p 10", () => {
    wait(1s)
    fake_linux.exit(tracker)
  })

  expect exit_code == 1 and logged("process 10 has exited")
}
