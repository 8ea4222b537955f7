// Which locks count, on files that are excluded, replaced, removed or moved.
import io
import system
import ../fake_linux { put }
import ../main { stranger, tracker }
import ./fake_kernel { obey_pause, obey_pauses }
import ./helpers {
  Handling, backed_up, backup_command, hasty_command, logged, run_beside, signals, start_tracker,
  wait,
}

with main

test "only a write lock on an excluded file counts, whoever takes it and whenever" {
  set_time_limit(120s)
  start_tracker()
  _ = fake_linux.spawn(stranger)
  Fs.write_file("data/hulls/7.lock", "")
  (options, is_watched) = each(
    ("--exclude *.lock", true),
    ("--exclude hulls/7.* --allow-open * --allow-lock jobs", true),
    ("--exclude *.lock --allow-lock hulls/7.lock", false),
    ("--exclude hulls", false),
  )

  (handling, pid, is_in_pause) = (each(Handling.all), each(tracker, stranger), each(false, true))
  if not is_in_pause { handling.begin(pid, "data/hulls/7.lock") }
  exit_code = run_beside("{hasty_command} --wait 500ms {options}", () => {
    obey_pause(() => {
      if is_in_pause { handling.begin(pid, "data/hulls/7.lock") }
    })
  })

  if is_watched and handling == :write_lock {
    expect exit_code == 3 and not io.exists("backup/current")
    expect is_in_pause or signals() == ""
  } else {
    expect exit_code == 0 and not io.exists("backup/current/hulls/7.lock")
  }
}

test "an excluded folder is left alone, even if it can't be looked up or is locked" {
  start_tracker()
  io.make_folders("data/mount")
  Handling.write_lock.begin(tracker, "data/mount")
  if each(true, false) { Fs.denied = ["data/mount"] }
  expect run_beside("{backup_command} --exclude mount", obey_pauses) == 0
}

fn take_name(pid: Int, is_replaced: Bool) {
  fake_linux.unlink(pid, 3, "data/hulls/7")
  if is_replaced { put("data/hulls/7", "new") }
}

test "a write lock counts by its file's old name, whoever holds it and whenever the file went" {
  set_time_limit(120s)
  start_tracker()
  _ = fake_linux.spawn(stranger)
  Fs.write_file("data/hulls/7", "")
  (options, counts) = each(
    ("", true),
    ("--exclude 7 --allow-open * --allow-lock jobs", true),
    ("--allow-lock hulls/7", false),
    ("--exclude hulls", false),
  )

  (lock, pid) = (each("WRITE", "READ"), each(tracker, stranger))
  (is_replaced, is_before) = (each(true, false), each(true, false))
  fake_linux.open(pid, 3, "data/hulls/7", to_write: is_before, lock: lock)
  if is_before { take_name(pid, is_replaced) }
  exit_code = run_beside("{hasty_command} --learn 500ms --wait 1s {options}", () => {
    wait(200ms)
    if not is_before { take_name(pid, is_replaced) }
    obey_pauses()
  })

  // Whoever was seen with a lock on a listed file is a writer, even if that lock is allowed.
  was_writer = pid == stranger and not is_before and options.starts_with("--allow-lock")
  if (counts or was_writer) and lock == "WRITE" {
    expect exit_code == 3 and signals() == "" and not io.exists("backup/current")
    expect logged(if pid == tracker { "has hulls/7 locked" } else { "process 20 is a writer" })
  } else {
    expect exit_code == 0
  }
}

test "a lock that was seen counts until it's released, wherever its file is moved" {
  start_tracker()
  Handling.write_lock.begin(tracker, "data/jobs")
  io.make_folders("data/cache")
  away = each<Path>("data/cache/jobs", "old-jobs")
  exit_code = run_beside("{backup_command} --exclude cache", () => {
    wait(500ms)
    io.rename("data/jobs", away)
    put("data/jobs", "1")
    wait(5s)
    expect signals() == ""
    put("data/index", "1")
    fake_linux.close(tracker, 3)
    wait(100ms)

    // It's no longer a data file, so a new lock on it is no sign of a save.
    Handling.write_lock.begin(tracker, away)
    obey_pauses()
  })

  expect exit_code == 0 and backed_up() == "1 1"
}
