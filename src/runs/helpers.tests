// No tests, but the helpers that the files in this folder share. Those run the real main in
// simulated time, beside a job tracker in a fake /proc. In order, these helpers run the tool, lay
// out its data, act as the application, and read the results.
import file_details
import io
import system { FileTime }
import tasks
import unix
import ../fake_linux { put }
import ../listing
import ../main { run_tool, stranger, tracker }
import ../trees { describe }
import ./fake_kernel { obey_pauses }

with main

pub const backup_command = "backup data backup -p 10 --learn 1s --wait 20s"

// It tries one pause, as soon as it can.
pub const hasty_command = "backup data backup -p 10 --learn 1ms --quiet-for 1ms --attempts 1"

pub const patient_command = "{backup_command} --quiet-for 3s --ignore-counters"
pub const ahead_command = "backup data backup -p 10 --learn 100ms --quiet-for 50ms --wait 30s"
pub const skip_command = "{ahead_command} --skip-unreadable"

// Runs the tool while `world` goes on around it.
pub fn run_beside(arguments: Str, world: concurrent fn() fails io.Error) -> u8 {
  tasks.cancel_when(
    () => run_tool(arguments),
    () => {
      world() catch e {
        if not tasks.is_canceled() { panic("the test's world failed: {e}") }
      }

      _ = tasks.sleep(forever)
    },
  )
}

// The test is run once for each of the tool's file calls, and that one call fails. `last_call` has
// to be past the end of the run.
pub fn run_with_failing_call(command: Str, last_call: Int) -> u8 {
  call = each(0..=last_call)
  Fs.failing_calls = [call]
  exit_code = run_beside(command, obey_pauses)
  expect call < last_call or Fs.failing_calls != []
  Fs.failing_calls = []
  exit_code
}

pub fn wait(time: Duration) {
  if tasks.sleep(time) is not :woke { fail io.error("clock", :canceled) }
}

// Each save writes its number to two files, which disagree in between.
pub fn keep_saving(gaps: [Duration]) {
  var number = 0
  loop {
    wait(gaps[number % gaps.size])
    number += 1
    put("data/jobs", "{number}")
    wait(100ms)
    put("data/index", "{number}")
  }
}

pub fn start_tracker() {
  _ = fake_linux.spawn(tracker)
  io.make_folders("data")
  for name in ["jobs", "index"] { io.save("data/{name}", "0") }
}

// Starts another of the application's processes, and returns the option that names it.
pub fn start_helper(pid: Int) -> Text {
  Process.live_pids.push(fake_linux.spawn(pid).pid)
  "-p {pid}"
}

// Makes a backup of version 0, and then has the tracker save version 1.
pub fn start_with_backup() {
  start_tracker()
  expect run_beside(backup_command, obey_pauses) == 0
  for name in ["jobs", "index"] { put("data/{name}", "1") }
  Process.sent_signals.clear()
}

// Lays out a database and three photos, and lets all of the data grow old enough to copy ahead.
pub fn start_with_photos() {
  _ = fake_linux.spawn(tracker)
  Fs.write_file("data/jobs", "0123456789")
  for number in 1..=3 {
    Fs.write_file("data/hulls/{number}.jpg", "{number}".repeat(1000))
  }

  in_2099 = FileTime.from_seconds(4_080_000_000)
  file_details.set_times("data/hulls/2.jpg", in_2099, in_2099)
  wait(3s)
}

// Makes a backup of the photos and returns its description, and then changes the database.
pub fn start_with_photos_backed_up() -> List<Text> {
  start_with_photos()
  expect run_beside(hasty_command, obey_pauses) == 0
  fake_linux.set_state(tracker, tracker, "S")
  Process.sent_signals.clear()
  put("data/jobs", "9876543210")
  wait(3s)
  describe("backup/current")
}

// Lays out a database and an editor's private file, and lets all of the data grow old.
pub fn start_with_private_file(add_more: fn() fails io.Error) {
  _ = fake_linux.spawn(tracker)
  Fs.write_file("data/jobs", "0123456789")
  put_unreadable("data/notes.bak", "n".repeat(20))
  add_more()
  wait(3s)
}

// A temporary file holds the pause off until the early copies are made, and then `change` is.
pub fn run_held_off(options: Str, change: concurrent fn() fails io.Error) -> u8 {
  put("data/save.tmp", "")
  run_beside("{ahead_command} {options}", () => {
    wait(1500ms)
    expect io.list_names("backup/copied-ahead") != [] and signals() == ""
    change()
    io.remove("data/save.tmp")
    obey_pauses()
  })
}

pub const long_ago = FileTime.from_seconds(9)

pub fn give_away(path: Path, mode: Int) {
  file_details.chown(path, 7, 8)
  file_details.chmod(path, mode)
  file_details.set_times(path, long_ago, long_ago)
}

pub fn put_unreadable(path: Path, text: Str) {
  put(path, text)
  file_details.chmod(path, 0)
}

pub fn make_link(folder: Path, name: Str, target: Str) {
  expect FileControl.any_link_in(target, io.Folder.open_to_edit(folder).handle, name) is :done
}

// The fake disk takes its time by the call, so this takes most of a second to copy.
pub fn make_survey(folder: Str) {
  for number in 0..60 { Fs.write_file("{folder}/{number}", "x".repeat(1000)) }
}

// What may happen between the last look and the stop.
pub table Surprise | reason: Str {
  half_a_save      | "the data folder changed"
  temporary_file   | "the temporary file jobs.tmp exists"
  descriptor       | "process 10 has jobs open for writing"
  mapping          | "process 10 has jobs mapped for writing"
  lock             | "process 10 has the data folder locked"
  write            | "the write counters moved"
  stuck_thread     | "these writers weren't stopped: [10]"
  other_writer     | "these writers weren't stopped: [20]"
}

pub fn Surprise.spring(self) {
  match self {
    :half_a_save => put("data/jobs", "2")
    :temporary_file => put("data/jobs.tmp", "")
    :descriptor => fake_linux.open(tracker, 3, "data/jobs")
    :mapping => fake_linux.map(tracker, "data/jobs")
    :lock => fake_linux.open(tracker, 3, "data", to_write: false, lock: "WRITE")
    :write => fake_linux.set_write_count(tracker, 1)
    :stuck_thread => fake_linux.add_thread(tracker, 11)
    :other_writer => fake_linux.open(fake_linux.spawn(stranger).pid, 3, "data/jobs")
  }
}

// What a process may be doing with a file.
pub type Handling = idle | writing | mapping | read_lock | write_lock

pub fn Handling.begin(self, pid: Int, path: Path) {
  match self {
    :idle => {}
    :writing => {
      fake_linux.open(pid, 3, path)
      io.open_to_write(path, durable: false).write_at(0, "more")
    }
    :mapping => fake_linux.map(pid, path)
    :read_lock => fake_linux.open(pid, 3, path, lock: "READ")
    :write_lock => fake_linux.open(pid, 3, path, to_write: false, lock: "WRITE")
  }
}

pub fn printed() -> Text { Console.out.utf8_lossy() }

pub fn logged(part: Str) -> Bool { Log.lines.any(line => line.contains(part)) }

pub fn link_line(link: Str) -> Text {
  "quiet-moment: the link {link} leads outside DATA, and what it leads to isn't backed up"
}

pub fn skip_line(path: Str) -> Text {
  "quiet-moment: the file {path} isn't readable, and wasn't backed up"
}

pub fn signals() -> Text {
  Process.sent_signals.map(sent => "{sent.what.name} {sent.pid}").join(", ")
}

// Returns the owner, group, mode and modification time.
pub fn metadata(path: Path) -> (Int, Int, Int, FileTime) {
  file = file_details.metadata(path, false) else panic("the file is missing")
  (file.user, file.group, file.mode, file.modified)
}

pub fn list_data() -> List<listing.Entry> {
  listing.list(io.Folder.open_to_read("data"), listing.Patterns {}).entries
}

pub fn list_backup() -> List<Text> {
  io.walk("backup/current", _ => true).map(entry => entry.name)
}

pub fn backed_up() -> Text {
  io.read_text("backup/current/jobs") + " " + io.read_text("backup/current/index")
}

pub fn early_copy_count() -> Int {
  Fs.files.count((path, _) => path.starts_with("backup/copied-ahead/"))
}

pub fn wait_for_copying() {
  calls = Disk.copy_range.calls.size
  while Disk.copy_range.calls.size == calls { wait(1ms) }
}

pub fn expect_resumed_with_old_backup() {
  expect signals() == "stop 10, cont 10"
  expect backed_up() == "0 0" and io.list_names("backup") == ["backup-of", "current"]
}

pub fn expect_exact_backup(copied: Str) {
  expect describe("backup/current") == describe("data")
  expect io.list_names("backup") == ["backup-of", "current"]
  expect printed().lines().last() == "copied {copied} in the pause"
}
