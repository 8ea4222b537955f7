// Full disks, file calls that fail, and power cuts.
import io
import system
import unix
import ../fake_linux { put }
import ../main { run_tool, stranger, tracker }
import ../trees { describe }
import ./fake_kernel { is_told_to_stop, obey_pauses }
import ./helpers {
  Handling, Surprise, ahead_command, backed_up, backup_command, expect_resumed_with_old_backup,
  give_away, hasty_command, list_backup, list_data, long_ago, metadata, run_beside,
  run_with_failing_call, signals, skip_line, start_with_backup, start_with_photos_backed_up,
  start_with_private_file, wait,
}

with main

test "a disk that fills during the copy ends the run" {
  start_with_backup()
  Disk.copy_range.answer_next(:failed(:full))
  expect run_beside(backup_command, obey_pauses) == 1
  expect_resumed_with_old_backup()
}

test "a disk that fills during a round ends the run before any signal" {
  kept = start_with_photos_backed_up()
  Fs.free_bytes = 1500
  expect run_tool(ahead_command) == 1 and signals() == ""
  expect describe("backup/current") == kept and io.list_names("backup") == ["backup-of", "current"]
}

fn expect_no_harm_from_failing_call(command: Str, last_call: Int) {
  data = list_data()
  exit_code = run_with_failing_call(command, last_call)
  expect signals() is "" | "stop 10, cont 10"
  expect list_data() == data
  if exit_code == 0 {
    expect backed_up() == "1 1"
  } else if FileControl.swap_in never called {
    expect backed_up() == "0 0"
  } else {
    expect backed_up() is "0 0" | "1 1"
  }
}

test "whichever call fails, the tracker is resumed, its data untouched and a whole backup left" {
  set_time_limit(120s)
  start_with_backup()
  expect_no_harm_from_failing_call(hasty_command, 600)
}

test "whichever call fails in a run that copies ahead, the data is untouched and a whole backup left" {
  set_time_limit(120s)
  start_with_backup()
  wait(3s)
  expect_no_harm_from_failing_call("{hasty_command} --copy-in-pause index", 800)
}

test "a call that fails never hides a sign of a save" {
  set_time_limit(120s)
  start_with_backup()
  surprise = each(Surprise.other_writer, :descriptor)
  call = each(0..=170)
  exit_code = run_beside(hasty_command, () => {
    while not is_told_to_stop() { wait(5ms) }
    surprise.spring()
    Fs.failing_calls = [call]
    obey_pauses()
  })

  expect call < 170 or Fs.failing_calls != []
  Fs.failing_calls = []
  expect exit_code != 0 and backed_up() == "0 0" and signals() == "stop 10, cont 10"
}

test "a call that fails never hides a lock on an excluded file" {
  set_time_limit(120s)
  start_with_backup()
  put("data/jobs.lock", "")
  Handling.write_lock.begin(each(tracker, fake_linux.spawn(stranger).pid), "data/jobs.lock")
  exit_code = run_with_failing_call("{hasty_command} --wait 100ms --exclude *.lock", 530)
  expect exit_code != 0 and backed_up() == "0 0"
}

test "whichever call fails, no readable file is skipped, and a run that succeeds names the other" {
  set_time_limit(120s)
  start_with_private_file(() => {})
  exit_code = run_with_failing_call("{hasty_command} --skip-unreadable --copy-in-pause *", 600)

  expect signals() is "" | "stop 10, cont 10"
  expect Log.lines.has(skip_line("notes.bak")) == (exit_code == 0)
  if exit_code == 0 or io.exists("backup/current") { expect list_backup() == ["jobs"] }
}

test "whenever the power fails, a whole backup is left, with its metadata" {
  start_with_backup()
  Fs.write_file("data/hulls/7", "new")
  give_away("data/hulls/7", 0o640)
  changes = each(0..=60)
  Disk.power_loss_after = changes
  exit_code = run_beside(hasty_command, obey_pauses)
  expect changes < 60 or exit_code == 0

  Disk.restart(each(0..3))
  if exit_code == 0 or backed_up() != "0 0" {
    expect backed_up() == "1 1" and io.read_text("backup/current/hulls/7") == "new"
    expect metadata("backup/current/hulls/7") == (7, 8, 0o640, long_ago)
  } else {
    expect io.list_names("backup/current") == ["index", "jobs"]
  }
}

test "whenever the power fails in a run that copies ahead, a whole backup is left" {
  set_time_limit(120s)
  kept = start_with_photos_backed_up()
  changes = each(0..=100)
  data = describe("data")
  Disk.power_loss_after = changes
  exit_code = run_beside(hasty_command, obey_pauses)
  expect changes < 100 or exit_code == 0

  Disk.restart(each(0..3))
  left = describe("backup/current")
  expect left == data or (left == kept and exit_code != 0)
}
