// Which folders may be DATA and TO, and what's left alone in TO.
import file_details
import io
import system
import tasks
import ../fake_linux { put }
import ../main { run_tool }
import ../trees { describe }
import ./fake_kernel { obey_pauses }
import ./helpers {
  backed_up, backup_command, logged, run_beside, signals, start_tracker, start_with_backup, wait,
}

with main

test "naming a file as DATA doesn't spoil TO for the right command" {
  start_tracker()
  expect run_tool("backup data/jobs backup -p 10") == 1 and logged("isn't a folder")
  expect run_beside(backup_command, obey_pauses) == 0
}

test "a copy that the user keeps as TO/previous is left alone, whether or not a backup is made" {
  start_with_backup()
  (is_moved, is_quiet) = (each(false, true), each(true, false))
  if is_moved {
    io.rename("backup/current", "backup/previous")
  } else {
    for name in ["jobs", "index"] { Fs.write_file("backup/previous/{name}", "0") }
  }

  kept = describe("backup/previous")
  if not is_quiet { put("data/save.tmp", "") }
  expect run_beside("{backup_command} --wait 1s", obey_pauses) == if is_quiet { 0 } else { 3 }
  expect io.exists("backup/previous") and describe("backup/previous") == kept
  if is_moved and not is_quiet {
    expect not io.exists("backup/current")
  } else {
    expect backed_up() == if is_quiet { "1 1" } else { "0 0" }
  }
}

test "folders that overlap are refused" {
  start_tracker()
  file_details.make_symlink("data", "alias")
  expect run_tool("backup data {each("data", "data/backup", ".", "alias/backup")} -p 10") == 1
  expect logged("inside the other") and io.list_names("data") == ["index", "jobs"]
}

test "a backup belongs to its data folder, and not to a link that led there" {
  start_with_backup()
  io.make_folders("payroll")
  file_details.make_symlink("data", "alias")
  command = backup_command.replace("data", "alias")
  expect run_beside(command, obey_pauses) == 0

  io.remove("alias")
  file_details.make_symlink("payroll", "alias")
  expect run_tool(command) == 1 and logged("is for other data") and backed_up() == "1 1"
}

// Makes a backup of the tracker's data, and returns a command that reaches that by a link.
fn start_with_alias() -> Text {
  start_with_backup()
  for name in ["jobs", "index"] { Fs.write_file("payroll/{name}", "wages") }
  file_details.make_symlink("data", "alias")
  file_details.make_symlink("payroll", "other-alias")
  backup_command.replace("data", "alias")
}

test "a link that's turned to other data during the run doesn't cost the backup" {
  exit_code = run_beside(start_with_alias(), () => {
    wait(500ms)
    io.rename("other-alias", "alias")
    obey_pauses()
  })

  expect backed_up() == "0 0"
  expect exit_code == 1 and logged("is for other data") and signals() == ""
}

test "whenever the link is turned, and even if it's turned back, only the data is ever kept" {
  command = "{start_with_alias()} --learn 50ms --quiet-for 50ms --max-pause 200ms"
  (delay, stay) = (10ms * each(0..30), each(100ms, 200ms, 300ms, 1h))
  exit_code = run_beside(command, () => {
    _ = tasks.all(obey_pauses, () => {
      for time in [delay, stay] {
        wait(time)
        _ = io.Folder.open_to_edit(".").swap("alias", "other-alias", durable: false)
      }
    })
  })

  expect backed_up() == if exit_code == 0 { "1 1" } else { "0 0" }
  expect exit_code == 0 or logged("is for other data")
}
