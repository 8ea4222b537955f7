// What the command `watch` reports.
import sim
import ../fake_linux { put }
import ../main { run_tool, stranger, tracker }
import ./helpers { Handling, keep_saving, printed, run_beside, start_tracker, wait }

with main

test "watch reports the gaps, and the moment after a burst" {
  start_tracker()
  expect run_beside("watch data -p 10 --learn 15s", () => keep_saving([500ms, 5s])) == 0

  // A gap is measured between looks, so it comes out a little short.
  expect printed().lines() == [
    "gaps between saves: 4, of 420 to 4920 ms (median 4920)",
    "best moment: 525 ms into a gap, when 2 of 2 had room left",
    "quiet now for: 3000 ms",
    "last disturbance: the data folder changed",
  ]
}

test "watch says what keeps the application from being quiet" {
  start_tracker()
  fake_linux.open(tracker, 3, "data/jobs")
  fake_linux.open(fake_linux.spawn(stranger).pid, 3, "data/index")
  expect run_tool("watch data -p 10 --learn 1s") == 0
  expect printed().lines() == [
    "gaps between saves: none seen from start to end",
    "quiet now for: 0 ms",
    "last disturbance: process 10 has jobs open for writing",
    "writer that wasn't given: process 20",
  ]
}

test "watch counts the quiet from a known writer's exit, however late that comes" {
  sim.set_max_delay(0ms)
  start_tracker()
  Handling.write_lock.begin(fake_linux.spawn(stranger).pid, "data/jobs")
  left = each(1000, 500, 100)
  exit_code = run_beside("watch data -p 10 --learn 5s", () => {
    wait(5s - 1ms * left)
    fake_linux.exit(stranger)
  })

  [_, quiet_now, disturbance] = printed().lines() else panic("it printed {printed()}")
  expect exit_code == 0
    and quiet_now.words().get(3)?.to_int() is some(ms)
    and left - 40 <= ms <= left
  expect disturbance == "last disturbance: process 20, a writer that wasn't given, exited"
}

test "watch reports the signs of a save among excluded files" {
  start_tracker()
  (name, sign) = each(
    ("save.tmp", "the temporary file save.tmp exists"),
    ("save.lock", "process 10 has save.lock locked"),
  )

  put("data/{name}", "")
  if name == "save.lock" { Handling.write_lock.begin(tracker, "data/{name}") }
  expect run_tool("watch data -p 10 --learn 1s --exclude save.*") == 0
  expect printed().lines()[1..] == ["quiet now for: 0 ms", "last disturbance: {sign}"]
}

test "watch refuses no job" {
  start_tracker()
  fake_linux.make_shell_job(tracker, each(true, false))
  expect run_tool("watch data -p 10 --learn 100ms") == 0
}
