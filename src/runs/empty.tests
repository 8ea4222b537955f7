// A copy with no files doesn't replace a backup that has some, unless that's allowed.
import file_details
import io
import system
import tasks
import unix
import ../fake_linux { put }
import ../main { tracker }
import ./fake_kernel { obey_pauses }
import ./helpers {
  ahead_command, backed_up, backup_command, hasty_command, list_backup, logged, put_unreadable,
  run_beside, run_with_failing_call, signals, skip_command, skip_line, start_with_backup,
  start_with_private_file, wait,
}

with main

table Contents | has_file: Bool {
  nothing      | false
  folders      | false
  link         | false
  pipe         | false
  empty_file   | true
  deep_file    | true
  log          | true
}

// Makes this all that the data folder holds.
fn Contents.lay_out(self) {
  io.remove_tree("data")
  io.make_folders("data")
  match self {
    :nothing => {}
    :folders => io.make_folders("data/hulls/old")
    :link => file_details.make_symlink("/proc/10/stat", "data/jobs")
    :pipe => file_details.make_pipe("data/jobs", 0o600)
    :empty_file => put("data/jobs", "")
    :deep_file => Fs.write_file("data/hulls/old/.7", "hull")
    :log => put("data/a.log", "log")
  }
}

test "data with no file to copy only replaces the backup with --allow-empty" {
  _ = fake_linux.spawn(tracker)
  Fs.write_file("data/hulls/7", "hull")
  expect run_beside(backup_command, obey_pauses) == 0
  io.remove("data/hulls/7")
  file_details.make_symlink("a.log", "data/link")
  put("data/a.log", "log")
  Process.sent_signals.clear()

  command = "{backup_command} --exclude *.log"
  expect run_beside(command, obey_pauses) == 1 and signals() == "" and logged("--allow-empty")
  expect io.read_text("backup/current/hulls/7") == "hull"
  expect run_beside("{command} --allow-empty", obey_pauses) == 0
  expect list_backup() == ["hulls", "link"]
}

test "whatever the backup and the data hold, only a backup that would lose all its files is spared" {
  _ = fake_linux.spawn(tracker)
  (earlier, later) = (each(Contents.all), each(Contents.all))
  earlier.lay_out()
  expect run_beside(hasty_command, obey_pauses) == 0
  kept = list_backup()
  Process.sent_signals.clear()

  later.lay_out()
  option = each("", "--allow-empty")
  exit_code = run_beside("{hasty_command} --exclude *.log {option}", obey_pauses)
  if earlier.has_file and (not later.has_file or later == :log) and option == "" {
    expect exit_code == 1 and signals() == "" and list_backup() == kept
  } else {
    expect exit_code == 0
  }
}

test "whenever the data is emptied, the backup keeps its files" {
  start_with_backup()
  io.make_folders("mount-point")
  delay = 10ms * each(0..30)
  command = "{backup_command} --learn 50ms --quiet-for 50ms --max-pause 200ms"
  exit_code = run_beside(command, () => {
    _ = tasks.all(obey_pauses, () => {
      wait(delay)
      _ = io.Folder.open_to_edit(".").swap("data", "mount-point", durable: false)
    })
  })

  expect list_backup() == ["index", "jobs"]
  expect backed_up() == if exit_code == 0 { "1 1" } else { "0 0" }
  expect exit_code == 0 or (exit_code == 1 and logged("--allow-empty"))
}

test "data that's only empty before a pause is due is backed up" {
  start_with_backup()
  Contents.nothing.lay_out()
  exit_code = run_beside(backup_command, () => {
    wait(500ms)
    for name in ["jobs", "index"] { put("data/{name}", "2") }
    obey_pauses()
  })

  expect exit_code == 0 and backed_up() == "2 2"
}

test "a call that fails never lets empty data replace the backup" {
  start_with_backup()
  Contents.nothing.lay_out()
  exit_code = run_with_failing_call(hasty_command, 350)
  expect exit_code != 0 and backed_up() == "0 0"
}

test "a copy whose every file was skipped only replaces a backup with files by --allow-empty" {
  start_with_private_file(() => {})
  (has_backup, option) = (each(true, false), each("", "--allow-empty"))
  if has_backup {
    expect run_beside("{ahead_command} --exclude *.bak", obey_pauses) == 0
  }

  file_details.chmod("data/jobs", 0)
  Process.sent_signals.clear()

  exit_code = run_beside("{skip_command} {option}", obey_pauses)
  expect signals() == "stop 10, cont 10" and io.list_names("backup") == ["backup-of", "current"]
  if has_backup and option == "" {
    expect exit_code == 1 and logged("no file to copy is readable") and Log.lines.size == 1
    expect list_backup() == ["jobs"]
  } else {
    expect exit_code == 0 and Log.lines == [skip_line("jobs"), skip_line("notes.bak")]
    expect list_backup() == []
  }
}

test "a spared backup's message is true of the data, whatever that holds" {
  start_with_backup()
  contents = each(Contents.all)
  contents.lay_out()

  // A listing has the top's files first, but these are in byte order.
  unreadable = each<List<Text>>([], ["b"], ["Z", "b"], ["a/z", "b"], ["a-b", "a/z"])
  io.make_folders("data/a")
  for name in unreadable {
    put_unreadable(Path.inside("data", name) else panic("it's a plain path"), "")
  }

  exit_code = run_beside("{hasty_command} --skip-unreadable --exclude *.log", obey_pauses)
  if contents.has_file and contents != :log {
    expect exit_code == 0
  } else {
    expect exit_code == 1 and backed_up() == "0 0" and Log.lines.size == 1
    expect logged("has no files") == unreadable.is_empty()
    expect logged("--allow-empty") == unreadable.is_empty()
    if unreadable.first() is some(first) {
      expect logged("no file to copy is readable") and logged("the first is {first})")
    }
  }
}

test "a backup that a crash left set aside is put back, and then spared" {
  start_with_backup()
  io.rename("backup/current", "backup/current.being-replaced")
  Contents.nothing.lay_out()
  expect run_beside("{ahead_command} --wait 1s", obey_pauses) == 1
  expect logged("DATA has no files to copy") and backed_up() == "0 0"
  expect io.list_names("backup") == ["backup-of", "current"]
}
