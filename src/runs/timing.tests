// When a pause comes, how long it may last, and how many are tried.
import clock
import io
import sim
import tasks
import ../fake_linux { put }
import ../main { run_tool, tracker }
import ./fake_kernel { is_told_to_stop, obey_pause, obey_pauses }
import ./helpers {
  Surprise, ahead_command, backed_up, backup_command, expect_resumed_with_old_backup, hasty_command,
  keep_saving, logged, run_beside, signals, start_tracker, start_with_backup, start_with_photos,
  wait,
}

with main

test "it learns for --learn before any pause, and then looks for a moment for --wait" {
  sim.set_max_delay(0ms)
  start_tracker()
  var start = Clock.monotonic()
  exit_code = run_beside("{backup_command} --learn 3s --copy-in-pause *", () => {
    obey_pause(() => { expect clock.since(start).round_down(100ms) == 3s })
  })

  expect exit_code == 0
  put("data/jobs.tmp", "")
  start = Clock.monotonic()
  expect run_tool("{backup_command} --learn 3s --wait 2s") == 3
  expect clock.since(start).round_down(100ms) == 5s
}

test "a tracker that saves in bursts is paused once, in the long gap" {
  start_tracker()
  learn = 500 * each(12..18)
  exit_code = run_beside("{backup_command} --learn {learn}ms --max-pause 1s", () => {
    _ = tasks.all(obey_pauses, () => keep_saving([400ms, 400ms, 2s]))
  })

  // The long gaps follow saves 2, 5, 8 and so on.
  expect exit_code == 0 and signals() == "stop 10, cont 10"
  expect backed_up() == if learn <= 8000 { "8 8" } else { "11 11" }
}

test "the tracker runs for a whole allowance between attempts, until they're used up" {
  sim.set_max_delay(0ms)
  start_tracker()
  allowance = each(700ms, 3s)
  exit_code = run_beside("{backup_command} --attempts 3 --max-pause {allowance}", () => {
    obey_pause(() => fake_linux.set_write_count(tracker, 1))
    for number in 2..=3 {
      resumed = Clock.monotonic() - 1ms  // The fake kernel takes that long to notice.
      obey_pause(() => {
        expect clock.since(resumed).round_down(100ms) == allowance
        fake_linux.set_write_count(tracker, number)
      })
    }
  })

  expect exit_code == 3 and logged("every attempt was abandoned")
  expect signals() == "stop 10, cont 10, stop 10, cont 10, stop 10, cont 10"
}

test "--wait covers all of the attempts together" {
  start_tracker()
  expect run_tool("{backup_command} --wait 5s --attempts 9") == 3 and logged("no quiet moment came")

  // The tracker never stops, so each attempt takes 1 s and is followed by a rest of 2 s.
  expect signals() == "stop 10, cont 10, stop 10, cont 10"
}

// Returns the time from the next signal to stop until the one to resume.
fn time_pause(meanwhile: fn() fails io.Error) -> Duration {
  while not is_told_to_stop() { wait(1ms) }
  start = Clock.monotonic()
  meanwhile()
  while is_told_to_stop() { wait(1ms) }
  clock.since(start)
}

test "a process has half of the allowance to stop in" {
  start_with_backup()
  command = "{backup_command} --attempts 1 --max-pause 4s"
  exit_code = run_beside(command, () => {
    expect time_pause(() => {}).round_down(100ms) == 2s
  })

  expect exit_code == 3 and logged("these writers weren't stopped: [10]")
  expect_resumed_with_old_backup()
  expect run_beside(command, () => obey_pause(() => wait(1900ms))) == 0
}

test "an attempt is abandoned when its allowance runs out" {
  start_with_backup()
  for number in 0..100 { put("data/photo{number}", "x") }
  expect run_beside("{backup_command} --attempts 1 --max-pause 80ms", obey_pauses) == 3
  expect logged("the pause allowance ran out")
  expect_resumed_with_old_backup()
}

test "wherever in a pause the allowance runs out, the pause ends there" {
  start_with_backup()
  allowance = 4ms * each(2..=25)
  exit_code = run_beside("{backup_command} --attempts 1 --max-pause {allowance}", () => {
    expect time_pause(() => fake_linux.set_state(tracker, tracker, "T")) <= allowance
  })

  if exit_code == 0 {
    expect backed_up() == "1 1" and allowance > 8ms
  } else {
    expect exit_code == 3 and logged("the pause allowance ran out") and allowance < 100ms
    expect_resumed_with_old_backup()
  }
}

test "only an attempt that runs out of time names the largest file that it had to copy" {
  start_tracker()
  for number in 0..100 { put("data/photo{number}", "x".repeat(1000 + number % 10)) }
  expect run_beside("{hasty_command} --max-pause 80ms", obey_pauses) == 3
  expect Log.lines[0]
    == "attempt 1 abandoned: the pause allowance ran out, "
      + "and the largest file left for the pause was photo19 (1,009 bytes)"

  expect run_beside(hasty_command, () => obey_pause(() => Surprise.write.spring())) == 3
  expect Log.lines[2] == "attempt 1 abandoned: the write counters moved"
}

test "an attempt that runs out of time with no file to copy names none" {
  start_with_photos()
  expect run_beside("{ahead_command} --attempts 1 --max-pause 8ms", obey_pauses) == 3
  expect Log.lines[0] == "attempt 1 abandoned: the pause allowance ran out"
}
