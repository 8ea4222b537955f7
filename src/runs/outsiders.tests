// Writers that weren't given.
import clock
import io
import tasks
import unix
import ../fake_linux { put }
import ../main { stranger }
import ./fake_kernel { is_told_to_stop, obey_pause, obey_pauses }
import ./helpers {
  Handling, Surprise, backed_up, backup_command, patient_command, run_beside, signals,
  start_tracker, start_with_backup, wait,
}

with main

test "a writer that wasn't given holds the backup up until it exits, and is never signaled" {
  start_with_backup()
  exit_code = run_beside(backup_command, () => {
    obey_pause(() => Surprise.other_writer.spring())
    fake_linux.close(stranger, 3)
    wait(5s)
    expect signals() == "stop 10, cont 10"
    fake_linux.exit(stranger)
    obey_pauses()
  })

  expect exit_code == 0 and backed_up() == "1 1"
}

test "a writer that was only seen while learning is remembered, until its pid is another's" {
  start_tracker()
  exit_code = run_beside("{backup_command} --learn 3s", () => {
    wait(1s)
    Surprise.other_writer.spring()
    wait(1s)
    fake_linux.close(stranger, 3)
    wait(5s)
    expect signals() == ""
    _ = fake_linux.spawn(stranger, start_time: 200)
    obey_pauses()
  })

  expect exit_code == 0 and signals() == "stop 10, cont 10"
}

test "a save isn't split just after a writer that wasn't given has unlocked and exited" {
  start_tracker()
  put("data/jobs", "1")
  Handling.write_lock.begin(fake_linux.spawn(stranger).pid, "data/jobs")
  exit_code = run_beside(patient_command, () => {
    _ = tasks.all(obey_pauses, () => {
      wait(4s)
      fake_linux.exit(stranger)
      wait(1s)
      put("data/index", "1")
    })
  })

  expect exit_code == 0 and backed_up() == "1 1"
}

test "no pause comes within --quiet-for of a known writer's exit, however and whenever it was seen" {
  set_time_limit(120s)
  start_tracker()
  put("data/jobs.lock", "")
  (handling, path) = each<(Handling, Path)>(
    (:writing, "data/jobs"),
    (:mapping, "data/jobs"),
    (:write_lock, "data/jobs"),
    (:write_lock, "data/jobs.lock"),
  )

  // The quiet is old enough for a pause by the time that the writer is seen.
  (is_in_pause, lingers) = (each(false, true), each(0ms, 130ms, 1700ms))
  command = "{backup_command} --learn 2s --quiet-for 800ms --max-pause 200ms --exclude *.lock"
  exit_code = run_beside("{command} --copy-in-pause *", () => {
    if is_in_pause {
      obey_pause(() => handling.begin(fake_linux.spawn(stranger).pid, path))
    } else {
      handling.begin(fake_linux.spawn(stranger).pid, path)
      wait(1900ms)
    }

    wait(lingers)
    exited = Clock.monotonic()
    fake_linux.exit(stranger)
    obey_pause(() => { expect 800ms <= clock.since(exited) < 1s })
  })

  expect exit_code == 0
}

test "a writer that exits just as a search reads it restarts the quiet too" {
  start_tracker()
  is_in_pause = each(false, true)
  exit_code = run_beside(patient_command, () => {
    while is_in_pause and not is_told_to_stop() { wait(1ms) }
    _ = fake_linux.spawn(stranger)
    io.remove("/proc/20/stat")
    Handling.write_lock.begin(stranger, "data/jobs")
    if is_in_pause {
      obey_pause(() => {})
    } else {
      wait(2s)
    }

    fake_linux.exit(stranger)

    // It was last seen by the latest search.
    seen = Clock.monotonic() - 600ms
    obey_pause(() => { expect clock.since(seen) >= 3s })
  })

  expect exit_code == 0 and Process.sent_signals.size == if is_in_pause { 4 } else { 2 }
}
