// Which files are copied ahead, and which of those copies can stay.
import clock
import file_details
import io
import system
import unix
import ../fake_linux { put }
import ../main { run_tool, stranger, tracker }
import ../trees { describe }
import ./fake_kernel { is_told_to_stop, obey_pause, obey_pauses }
import ./helpers {
  ahead_command, early_copy_count, expect_exact_backup, link_line, list_data, logged, make_link,
  make_survey, metadata, printed, run_beside, run_held_off, signals, start_with_photos,
  start_with_photos_backed_up, wait, wait_for_copying,
}

with main

// The fake disk copies a file in several calls.
fn files_read() -> Int { Disk.copy_range.calls.count(call => call.args.at == 0) }

test "old files are copied ahead, unless --copy-in-pause covers them" {
  start_with_photos()
  (options, copied) = each(
    ("", "0 files (0 bytes)"),
    ("--copy-in-pause jobs", "1 file (10 bytes)"),
    ("--copy-in-pause hulls", "3 files (3,000 bytes)"),
    ("--copy-in-pause jobs --copy-in-pause hulls/1.*", "2 files (1,010 bytes)"),
    ("--copy-in-pause *", "4 files (3,010 bytes)"),
  )

  expect run_tool("{ahead_command} --copy-in-pause hulls/") == 2
  expect run_beside("{ahead_command} {options}", obey_pauses) == 0
  expect printed().starts_with("backed up 4 files") and signals() == "stop 10, cont 10"
  expect files_read() == 4
  expect_exact_backup(copied)
}

test "a file that's overwritten is copied again, even if its size and modification time are as before" {
  start_with_photos()
  exit_code = run_held_off("", () => {
    modified = metadata("data/jobs").3
    io.open_to_write("data/jobs").write_at(0, "9876543210")
    file_details.set_times("data/jobs", modified, modified)
  })

  expect exit_code == 0 and io.read_text("backup/current/jobs") == "9876543210"
  expect_exact_backup("1 file (10 bytes)")
}

test "what was removed, renamed or replaced since its early copy leaves nothing behind" {
  _ = fake_linux.spawn(tracker)
  for name in ["a", "b", "c", "d/1", "e/1", "f", "g"] { Fs.write_file("data/{name}", name) }
  Fs.write_file("outside/1", "outside")
  file_details.make_hard_link("data/f", "data/f2")
  make_link("data", "l", "a")
  wait(3s)
  outside = describe("outside")
  exit_code = run_held_off("--attempts 1", () => {
    for name in ["a", "b", "e", "f2", "l"] { io.remove_tree("data/{name}") }
    for name in ["b/1", "f2"] { Fs.write_file("data/{name}", name) }
    file_details.chmod("data/c", 0o600)
    io.rename("data/d", "data/old")
    make_link("data", "e", "../outside")
    file_details.make_hard_link("data/g", "data/g2")
    make_link("data", "l", "c")
  })

  expect exit_code == 0 and Log.lines == [link_line("e")] and describe("outside") == outside
  expect_exact_backup("5 files (8 bytes)")
}

// A write to a page that's already dirty moves neither of the file's times.
fn write_by_mapping(path: Str, text: Str) {
  listed = list_data()
  Fs.files[path] = copy text.bytes
  expect list_data() == listed
}

fn unmap(pid: Int) { put("/proc/{pid}/task/{pid}/maps", "") }

test "a file that was mapped as the run began is copied in the pause, whoever had it" {
  Fs.write_file("data/ledger", "1".repeat(4096))
  start_with_photos()
  (pid, options) = each((tracker, "--allow-open ledger"), (tracker, ""), (stranger, ""))
  fake_linux.map(fake_linux.spawn(pid).pid, "data/ledger")
  exit_code = run_held_off(options, () => {
    write_by_mapping("data/ledger", "2".repeat(4096))
    if pid == stranger { fake_linux.exit(pid) } else if options == "" { unmap(pid) }
  })

  expect exit_code == 0
  expect_exact_backup("1 file (4,096 bytes)")
}

test "a mapping that's only seen after the early copy, even in an abandoned pause, costs that copy" {
  start_with_photos()
  (pid, is_in_pause) = (each(tracker, fake_linux.spawn(stranger).pid), each(false, true))
  put("data/save.tmp", "")
  exit_code = run_beside(ahead_command, () => {
    wait(1s)
    if is_in_pause {
      io.remove("data/save.tmp")
      obey_pause(() => fake_linux.map(pid, "data/jobs"))
    } else {
      fake_linux.map(pid, "data/jobs")
      wait(1s)
    }

    Fs.write_file("/proc/{pid}/task/{pid}/maps", "")
    write_by_mapping("data/jobs", "9876543210")
    fake_linux.exit(stranger)
    io.remove("data/save.tmp")
    obey_pauses()
  })

  expect exit_code == 0
  expect_exact_backup("1 file (10 bytes)")
}

test "a mapping that's only seen before TO is opened is remembered too" {
  start_with_photos()
  fake_linux.map(tracker, "data/jobs")
  exit_code = run_beside(ahead_command, () => {
    while not Fs.is_folder("backup") { wait(100us) }
    Fs.write_file("/proc/10/task/10/maps", "")
    obey_pauses()
  })

  expect exit_code == 0
  expect_exact_backup("1 file (10 bytes)")
}

test "a mapping by a process that exits as the pause finds it costs the attempt and the early copy" {
  start_with_photos()
  exit_code = run_beside(ahead_command, () => {
    obey_pause(() => {
      fake_linux.map(fake_linux.spawn(stranger).pid, "data/jobs")
      write_by_mapping("data/jobs", "9876543210")
      io.remove("/proc/20/stat")
    })

    fake_linux.exit(stranger)
    obey_pauses()
  })

  expect exit_code == 0 and logged("attempt 1 abandoned")
  expect_exact_backup("1 file (10 bytes)")
}

test "a descriptor only keeps a file back if it's for writing, and there as the round begins" {
  start_with_photos()
  pid = each(tracker, fake_linux.spawn(stranger).pid)
  (to_write, closed_after) = (each(true, false), each(800ms, 2s))
  fake_linux.open(pid, 3, "data/jobs", to_write)
  put("data/save.tmp", "")
  exit_code = run_beside("{ahead_command} --learn 1s", () => {
    wait(closed_after)
    fake_linux.close(pid, 3)
    fake_linux.exit(stranger)
    io.remove("data/save.tmp")
    obey_pauses()
  })

  expect exit_code == 0
  expect_exact_backup(
    if to_write and closed_after > 1s { "1 file (10 bytes)" } else { "0 files (0 bytes)" }
  )
}

test "what has come to qualify is copied before the next attempt, and early copies aren't made twice" {
  start_with_photos()
  make_survey("survey")
  exit_code = run_held_off("--max-pause 100ms --attempts 2", () => {
    io.rename("survey", "data/survey")
    wait(3s)
  })

  expect exit_code == 0 and logged("attempt 1 abandoned: the pause allowance ran out")
  expect logged("survey/0 (1,000 bytes)")
  expect Disk.copy_range.calls.count(call => (call.args.at, call.args.count) == (0, 10)) == 1
  expect_exact_backup("0 files (0 bytes)")
}

test "the first round doesn't count against --wait, and catching up does" {
  make_survey("data/survey")
  start_with_photos()
  command = "{ahead_command} --wait 400ms --max-pause 100ms"
  expect run_beside(command, obey_pauses) == 0

  io.rename("data/survey", "survey")
  already_read = files_read()
  exit_code = run_beside(command, () => obey_pause(() => io.rename("survey", "data/survey")))
  expect exit_code == 3 and logged("no quiet moment came") and 4 < files_read() - already_read < 64
  expect io.list_names("backup") == ["backup-of", "current"]
}

test "after a round, the quiet has to last for all of --quiet-for again" {
  make_survey("data/survey")
  start_with_photos()
  exit_code = run_beside("{ahead_command} --learn 600ms --quiet-for 500ms", () => {
    while early_copy_count() < 64 { wait(1ms) }
    copied = Clock.monotonic()
    obey_pause(() => { expect 500ms <= clock.since(copied) < 600ms })
  })

  expect exit_code == 0
}

test "a save during a round doesn't begin a gap, so the pause waits for one that's seen to" {
  make_survey("data/survey")
  start_with_photos()
  exit_code = run_beside("{ahead_command} --learn 7s --max-pause 500ms", () => {
    for number in 0..2 {
      wait(3s)
      put("data/jobs", "{number}")
    }

    wait_for_copying()
    put("data/jobs", "unwatched")
    wait(3s)
    expect files_read() == 63 and signals() == ""
    put("data/jobs", "watched")
    obey_pauses()
  })

  expect exit_code == 0
  expect_exact_backup("1 file (7 bytes)")
}

type Replacement = nothing | shorter_file | longer_file | folder | link | pipe

test "whatever becomes of a file or a folder during a round, and whenever, it costs no attempt" {
  set_time_limit(120s)
  Fs.write_file("outside/2.jpg", "s".repeat(1000))
  start_with_photos()
  (name, outside) = each(("hulls", "../outside"), ("hulls/2.jpg", "../../outside/2.jpg"))
  replacement = each(Replacement.all)
  match replacement {
    :nothing => {}
    :shorter_file => put("new", "x")
    :longer_file => put("new", "x".repeat(2000))
    :folder => io.make_folders("new")
    :link => make_link(".", "new", outside)
    :pipe => file_details.make_pipe("new", 0o600)
  }

  delay = 4ms * each(0..20)
  exit_code = run_beside("{ahead_command} --learn 1ms --attempts 1", () => {
    here = io.Folder.open_to_edit(".")
    while not Fs.is_folder("backup/unfinished") { wait(1ms) }
    wait(delay)
    here.rename("data/{name}", "away", durable: false)
    if replacement != :nothing { here.rename("new", "data/{name}", durable: false) }
    obey_pause(() => {
      expect not Fs.files.any(
        (path, bytes) => path.starts_with("backup/") and bytes.starts_with("ss")
      )
    })
  })

  expect exit_code == 0
  expect describe("backup/current")
    == describe("data").filter(line => replacement != :pipe or not line.starts_with("{name} "))
}

test "data that's missing when a round is due is waited for, and still copied ahead" {
  start_with_photos()
  absence = each(1s, 1h)
  exit_code = run_beside("{ahead_command} --learn 500ms --wait 2s", () => {
    wait(300ms)
    io.rename("data", "away")
    wait(absence)
    io.rename("away", "data")
    obey_pauses()
  })

  if absence == 1h {
    expect exit_code == 3 and logged("the data couldn't be read") and signals() == ""
  } else {
    expect exit_code == 0
    expect_exact_backup("0 files (0 bytes)")
  }
}

test "a file that stays unreadable fails the run, and one that's put right doesn't" {
  kept = start_with_photos_backed_up()
  file_details.chmod("data/jobs", 0o200)
  wait(3s)
  expect run_beside(ahead_command, obey_pauses) == 1 and logged("jobs")
  expect describe("backup/current") == kept and io.list_names("backup") == ["backup-of", "current"]

  Process.sent_signals.clear()
  expect run_held_off("", () => file_details.chmod("data/jobs", 0o600)) == 0
}

test "TO needs no room for a third copy, even if every photo changes after its early one" {
  _ = start_with_photos_backed_up()
  is_in_pause = each(false, true)
  exit_code = run_beside("{ahead_command} --quiet-for 1s --max-pause 6s", () => {
    wait(500ms)
    while is_in_pause and not is_told_to_stop() { wait(1ms) }
    for number in 1..=3 { Fs.write_file("data/hulls/{number}.jpg", "x".repeat(1000)) }
    Fs.free_bytes = 500
    while is_told_to_stop() { wait(1ms) }
    obey_pauses()
  })

  expect exit_code == 0
  expect_exact_backup(if is_in_pause { "0 files (0 bytes)" } else { "3 files (3,000 bytes)" })
}

test "no run uses the early copies that another left" {
  start_with_photos()
  for entry in list_data() {
    Fs.write_file("stale/{entry.id.device}-{entry.id.inode}", "x".repeat(entry.size))
  }

  expect run_beside(ahead_command, obey_pauses) == 0
  io.rename("stale", "backup/copied-ahead")
  expect run_beside(ahead_command, obey_pauses) == 0
  expect_exact_backup("0 files (0 bytes)")
}

test "a save that comes while stale copies are removed costs no attempt" {
  make_survey("data/survey")
  start_with_photos()
  put("data/save.tmp", "")
  exit_code = run_beside("{ahead_command} --attempts 1", () => {
    wait(1500ms)
    for name in ["survey", "save.tmp"] { io.remove_tree("data/{name}") }
    while early_copy_count() == 64 { wait(100us) }
    Fs.write_file("data/jobs", "new")
    obey_pauses()
  })

  expect exit_code == 0
  expect_exact_backup("1 file (3 bytes)")
}
