// What --skip-unreadable leaves out, and what it doesn't excuse.
import file_details
import io
import system
import tasks
import unix
import ../fake_linux { put }
import ../main { run_tool }
import ../trees { describe }
import ./fake_kernel { is_told_to_stop, obey_pause, obey_pauses }
import ./helpers {
  Surprise, ahead_command, early_copy_count, expect_exact_backup, link_line, list_backup, list_data,
  logged, make_link, make_survey, printed, put_unreadable, run_beside, run_held_off, signals,
  skip_command, skip_line, start_with_private_file, wait, wait_for_copying,
}

with main

fn expect_summary(files: Str, copied: Str) {
  lines = printed().lines().map(line => "{line}")
  expect lines[lines.size - 2].starts_with("backed up {files} in a pause of ")
  expect lines.last() == "copied {copied} in the pause"
}

test "--skip-unreadable leaves a file out, names it and counts it nowhere" {
  start_with_private_file(() => {})
  data = list_data()
  (option, copied) = each(("", "0 files (0 bytes)"), ("--copy-in-pause *", "1 file (10 bytes)"))
  expect run_beside("{skip_command} {option}", obey_pauses) == 0
  expect signals() == "stop 10, cont 10" and Log.lines == [skip_line("notes.bak")]
  expect_summary("1 file", copied)
  expect list_backup() == ["jobs"] and list_data() == data
}

test "nothing is skipped without --skip-unreadable, which only backup takes" {
  start_with_private_file(() => {})
  expect run_beside(ahead_command, obey_pauses) == 1 and logged("access is denied")
  expect not io.exists("backup/current")
  expect run_tool("watch data -p 10 --skip-unreadable") == 2
}

test "each name of a skipped file gets a line before the links do, and its folder and links stay" {
  start_with_private_file(() => {
    put_unreadable("data/Z", "")
    io.make_folders("data/hulls")
    file_details.make_hard_link("data/notes.bak", "data/hulls/twin")
    make_link("data", "l", "notes.bak")
    make_link("data", "out", "/proc")
  })

  (option, skipped) = each<(Str, List<Text>)>(
    ("", ["Z", "hulls/twin", "notes.bak"]),
    ("--exclude *.bak", ["Z", "hulls/twin"]),
  )

  expect run_beside("{skip_command} {option}", obey_pauses) == 0
  expect Log.lines == skipped.map(path => skip_line(path)) + [link_line("out")]
  expect_summary("1 file", "0 files (0 bytes)")
  expect list_backup() == ["hulls", "jobs", "l", "out"]
}

test "the pause decides what's skipped, and no early or older copy takes its place" {
  start_with_private_file(() => put("data/photo", "p".repeat(1000)))
  expect run_beside("{ahead_command} --exclude *.bak", obey_pauses) == 0
  expect list_backup() == ["jobs", "photo"]
  Process.sent_signals.clear()

  exit_code = run_held_off("--skip-unreadable", () => {
    expect early_copy_count() == 2
    file_details.chmod("data/photo", 0)
    file_details.chmod("data/notes.bak", 0o644)
  })

  expect exit_code == 0 and signals() == "stop 10, cont 10" and Log.lines == [skip_line("photo")]
  expect_summary("2 files", "1 file (20 bytes)")
  expect list_backup() == ["jobs", "notes.bak"]
}

fn has_told_of_skip() -> Bool { logged("wasn't backed up") }

test "an unreadable temporary file still holds the backup up" {
  start_with_private_file(() => put_unreadable("data/save.tmp", ""))
  expect run_beside("{skip_command} --wait 1s", obey_pauses) == 3 and signals() == ""
  expect logged("the temporary file save.tmp exists") and not has_told_of_skip()
}

test "a hold on an unreadable file is still a sign of a save" {
  start_with_private_file(() => file_details.chmod("data/jobs", 0))
  surprise = each(Surprise.descriptor, :mapping, :other_writer)
  expect run_beside("{skip_command} --attempts 1", () => obey_pause(() => surprise.spring())) == 3
  expect logged("attempt 1 abandoned: {surprise.reason}") and not has_told_of_skip()
}

type Trouble = closed_folder(Int) | failing_disk | refused_write | refused_file

test "--skip-unreadable doesn't excuse a closed folder, a failing disk or a refusal in TO" {
  start_with_private_file(() => {})
  expect run_beside("{ahead_command} --exclude *.bak", obey_pauses) == 0
  kept = describe("backup/current")

  (option, target) = each(("", "copied-ahead"), ("--copy-in-pause jobs", "unfinished"))
  trouble = each(
    Trouble.closed_folder(0),
    :closed_folder(0o400),  // Its names can be read, but not its files.
    :failing_disk,
    :refused_write,
    :refused_file,
  )

  match trouble {
    :closed_folder(mode) => {
      Fs.write_file("data/hulls/7", "hull")
      file_details.chmod("data/hulls", mode)
    }
    :failing_disk => Disk.copy_range.answer_next(:failed(:other))
    :refused_write => Disk.copy_range.answer_next(:failed(:denied))
    :refused_file => {}
  }

  exit_code = run_beside("{skip_command} {option}", () => {
    while not Fs.is_folder("backup/{target}") { wait(100us) }
    if trouble == :refused_file { file_details.chmod("backup/{target}", 0o500) }
    obey_pauses()
  })

  expect exit_code == 1 and not has_told_of_skip() and describe("backup/current") == kept
  expect logged("access is denied") == (trouble != :failing_disk)
}

test "what an abandoned attempt skipped is tried again by the next" {
  start_with_private_file(() => {})
  exit_code = run_beside("{skip_command} --copy-in-pause *", () => {
    _ = tasks.all(obey_pauses, () => {
      wait_for_copying()
      file_details.chmod("data/notes.bak", 0o644)
    })
  })

  expect exit_code == 0 and Log.lines == ["attempt 1 abandoned: the data folder changed"]
  expect_exact_backup("2 files (30 bytes)")
}

test "a file isn't skipped because its folder is closed or a link for a moment, whenever that is" {
  start_with_private_file(() => Fs.write_file("data/hulls/7", "hull"))
  make_link(".", "stand-in", "/proc")
  (is_link, delay) = (each(true, false), 2ms * each(0..30))
  exit_code = run_beside("{skip_command} --copy-in-pause * --max-pause 200ms", () => {
    _ = tasks.all(obey_pauses, () => {
      while not is_told_to_stop() { wait(1ms) }
      for (time, mode) in [(delay, 0), (4ms, 0o755)] {
        wait(time)
        if is_link {
          _ = io.Folder.open_to_edit(".").swap("data/hulls", "stand-in", durable: false)
        } else {
          file_details.chmod("data/hulls", mode)
        }
      }
    })
  })

  expect exit_code == 0 and list_backup() == ["hulls", "hulls/7", "jobs"]
}

test "an attempt that runs out of time doesn't blame a file that it skipped" {
  start_with_private_file(() => {
    make_survey("data/survey")
    put_unreadable("data/tape", "x".repeat(5000))
  })

  command = "{skip_command} --copy-in-pause * --max-pause 100ms --attempts 1"
  expect run_beside(command, obey_pauses) == 3
  expect logged("survey/0 (1,000 bytes)") and not has_told_of_skip()
}
