// These tests run the real main in simulated time, beside a job tracker in a fake /proc.
import clock
import exec
import file_details
import io
import sim
import system { FakeStdin }
import tasks
import unix
import ./fake_linux { put }
import ./observer { Observer }
import ./quiet { Conditions }
import ./trees { describe }
import ./runs/fake_kernel {
  is_told_to_stop, obey_as_family, obey_pause, obey_pauses, obey_with_relapses,
}
import ./runs/helpers {
  Surprise, ahead_command, backed_up, backup_command, early_copy_count, expect_exact_backup,
  hasty_command, link_line, list_backup, list_data, logged, make_link, make_survey, metadata,
  printed, put_unreadable, run_beside, run_held_off, signals, skip_command, skip_line, start_helper,
  start_tracker, start_with_backup, start_with_photos, start_with_photos_backed_up,
  start_with_private_file, wait, wait_for_copying,
}

with main

pub fn run_tool(arguments: Str) -> u8 {
  Env.arguments = arguments.words().map(word => "{word}")
  main()
}

test "a wrong command line exits with 2" {
  wrong = each("", "-p 1", "-p 10 --quiet-for 0s", "-p 10 --temp ./x", "-p 10 --exclude logs/")
  expect run_tool("watch data {wrong}") == 2
}

test "a process that's missing, or exits, ends the run" {
  start_tracker()
  expect run_tool("watch data -p 11") == 1 and logged("there's no process 11")
  exit_code = run_beside("watch data -p 10", () => {
    wait(1s)
    fake_linux.exit(tracker)
  })

  expect exit_code == 1 and logged("process 10 has exited")
}

test "a shell's foreground job is only paused with --allow-foreground" {
  start_tracker()
  (is_foreground, option) = (each(true, false), each("", "--allow-foreground"))
  fake_linux.make_shell_job(tracker, is_foreground)
  command = "{backup_command} --allow-launcher {start_helper(each(4, 30))} {option}"
  exit_code = run_beside(command, obey_pauses)
  if is_foreground and option == "" {
    expect exit_code == 1 and logged("process 10 is a shell's foreground job")
    expect signals() == "" and not io.exists("backup")
  } else {
    expect exit_code == 0 and backed_up() == "0 0"
  }
}

test "a job that's brought to the foreground later in the run isn't paused either" {
  start_with_backup()
  is_between_attempts = each(false, true)
  exit_code = run_beside(backup_command, () => {
    wait(500ms)
    if is_between_attempts { obey_pause(() => Surprise.write.spring()) }
    fake_linux.make_shell_job(tracker, true)
    Process.sent_signals.clear()
    obey_pauses()
  })

  expect signals() == "" and backed_up() == "0 0"
  expect exit_code == 1 and logged("process 10 is a shell's foreground job")
}

// Where the tracker is, if its parent leads group 5 and session 5.
table Kinship | group: Int | session: Int {
  same_group  | 5          | 5
  own_group   | 10         | 5
  own_session | 10         | 10
}

fn expect_launcher_refused(exit_code: u8, pid: Int) {
  expect exit_code == 1 and signals() == "" and logged("--pid {pid}") and logged("--allow-launcher")
}

test "whatever the parent is, it's only put at risk if it's no launcher, or that's allowed" {
  start_tracker()
  (parent, kinship) = (start_helper(5), each(Kinship.all))
  (name, is_switcher) = each(
    ("su", true),
    ("runuser", true),
    ("sudo", true),
    ("bash", false),
    ("supervisord", false),
    ("su) S (su", false),
  )

  fake_linux.place(5, parent: 1, group: 5, session: 5, name: name)
  fake_linux.place(tracker, parent: 5, group: kinship.group, session: kinship.session)
  option = each("", "--allow-foreground", "--allow-launcher", parent)
  exit_code = run_beside("{hasty_command} {option}", obey_pauses)
  if option == parent {
    expect exit_code == 0 and signals() == "stop 5, stop 10, cont 10, cont 5"
  } else if option == "--allow-launcher" or not (is_switcher or kinship == :own_group) {
    expect exit_code == 0 and signals() == "stop 10, cont 10"
  } else {
    expect_launcher_refused(exit_code, 5)
    expect not io.exists("backup")
  }
}

// Starts the tracker as a job of `shell`, through these wrappers, the outermost first.
fn start_wrapped(shell: Int, wrappers: [Int], kinship: Kinship = :own_group) {
  start_tracker()
  _ = start_helper(shell)
  fake_linux.place(shell, parent: 0, group: 5, session: 5)
  var parent = shell
  for pid in wrappers + [tracker] {
    if pid != tracker { _ = start_helper(pid) }
    fake_linux.place(pid, parent, kinship.group, kinship.session)
    parent = pid
  }
}

test "no pause could have a job hung up on by its shell's exit, however many wrappers it has" {
  (shell, kinship) = (each(40, 1), each(Kinship.all))
  wrappers = each<List<Int>>([30], [31, 30], [30, 32, 31])
  start_wrapped(shell, wrappers, kinship)
  option = each("", "--allow-foreground", "--allow-launcher", "-p {wrappers.last() else 0}")
  exit_code = run_beside("{hasty_command} {option}", obey_pauses)

  // Linux hangs up on a group with a stopped member once no parent ties it to its session.
  is_at_risk = kinship == :own_group and shell != 1
  if is_at_risk and option != "--allow-launcher" {
    expect_launcher_refused(exit_code, shell)
    expect not io.exists("backup")
  } else if shell == 1 and kinship == :own_group and option == "-p 30" and wrappers.size == 1 {
    expect_launcher_refused(exit_code, 1)  // It's the wrapper's own parent.
  } else {
    expect exit_code == 0 and (option.starts_with("-p") or signals() == "stop 10, cont 10")
  }
}

test "a shell that was given is stopped all through the pause, and its wrappers get no signal" {
  shell = each(4, 40)
  start_wrapped(shell, each<List<Int>>([30], [31, 30]))
  delay = each(0ms, 50ms, 1h)
  start = Clock.monotonic()
  exit_code = run_beside("{hasty_command} -p {shell} --max-pause 400ms", () => {
    obey_as_family([shell, tracker], shell, delay)
  })

  // It's no parent of a given process, so it isn't watched for a second.
  expect exit_code == (if delay == 1h { 3 } else { 0 }) and clock.since(start) < 1s
  expect signals()
    == "stop {shell}, {if delay == 1h { "" } else { "stop 10, " }}cont 10, cont {shell}"
}

test "a shell that comes to be behind a wrapper later in the run isn't put at risk either" {
  start_wrapped(40, [30], :same_group)
  exit_code = run_beside(backup_command, () => {
    wait(500ms)
    fake_linux.place(30, parent: 40, group: 30, session: 5)
    fake_linux.place(tracker, parent: 30, group: 30, session: 5)
    obey_pauses()
  })

  expect_launcher_refused(exit_code, 40)
}

test "--allow-foreground covers a wrapper that's a foreground job, and its child, if both are given" {
  start_tracker()
  wrapper = start_helper(30)
  fake_linux.make_shell_job(30, true)
  name = each("sh", "su")
  fake_linux.place(fake_linux.spawn(31).pid, parent: 30, group: 30, session: 5, name: name)
  fake_linux.place(tracker, parent: 31, group: 30, session: 5)
  option = each(wrapper, "")
  exit_code = run_beside("{hasty_command} --allow-foreground {option}", obey_pauses)
  if name == "su" {
    expect_launcher_refused(exit_code, 31)
  } else if option == "" {
    expect_launcher_refused(exit_code, 5)
  } else {
    expect exit_code == 0
  }
}

test "a parent that's hidden, gone or its own ancestor ends the search for a launcher" {
  start_wrapped(40, [31, 30])
  match each(0..3) {
    0 => Fs.denied = ["/proc/40/stat"]
    1 => fake_linux.exit(31)
    else => fake_linux.place(31, parent: 30, group: 10, session: 5)
  }

  expect run_beside(hasty_command, obey_pauses) == 0
}

test "any given process may have a launcher, even one that's a launcher itself" {
  start_tracker()
  command = "{backup_command} {start_helper(5)} {start_helper(30)}"
  fake_linux.place(tracker, parent: 5, group: 10, session: 5)
  fake_linux.place(fake_linux.spawn(4).pid, parent: 1, group: 4, session: 5)
  launched = each(5, 30)
  fake_linux.place(launched, parent: 4, group: launched, session: 5)
  expect_launcher_refused(run_beside(command, obey_pauses), 4)
}

test "a parent that becomes a launcher later in the run isn't put at risk either" {
  start_with_backup()
  is_between_attempts = each(false, true)
  exit_code = run_beside(backup_command, () => {
    wait(500ms)
    if is_between_attempts { obey_pause(() => Surprise.write.spring()) }
    fake_linux.make_shell_job(tracker, false)
    Process.sent_signals.clear()
    obey_pauses()
  })

  expect_launcher_refused(exit_code, 5)
  expect backed_up() == "0 0"
}

test "--allow-foreground is enough for a foreground job, and doesn't cover another job" {
  start_tracker()
  fake_linux.make_shell_job(tracker, true)
  command = "{backup_command} --allow-foreground"
  expect run_beside(command, obey_pauses) == 0

  Process.sent_signals.clear()
  other_job = start_helper(30)
  fake_linux.make_shell_job(30, false)
  expect_launcher_refused(run_beside("{command} {other_job}", obey_pauses), 5)
}

test "no parent can see its child stopped, whatever their pids and however late a stop lands" {
  start_tracker()
  command = "{hasty_command} {start_helper(30)} {start_helper(5)} --max-pause 400ms"

  // They began in the same tick, and pids wrap around, so any of them may be the eldest.
  family = each([5, 10, 30], [5, 30, 10], [10, 5, 30], [10, 30, 5], [30, 5, 10], [30, 10, 5])
  for at in 1..family.size {
    fake_linux.place(family[at], parent: family[at - 1], group: family[at], session: family[0])
  }

  (slow, delay) = (family[each(0..3)], each(0ms, 50ms, 1h))
  exit_code = run_beside(command, () => obey_as_family(family, slow, delay))
  expect exit_code == if delay == 1h { 3 } else { 0 }
  expect signals().ends_with("cont {family[2]}, cont {family[1]}, cont {family[0]}")
  ids = family.map(pid => "{pid}:100")
  expect Exec.calls[0][3..] == ids + ["parents"] + ids[..2]  // The watchdog keeps that order.
}

// Gives the tracker the parent 5 and the grandparent 4, and returns a command that names all three.
fn start_family() -> Text {
  start_tracker()
  command = "{hasty_command} {start_helper(5)} {start_helper(4)}"
  fake_linux.place(5, parent: 4, group: 5, session: 5)
  fake_linux.place(tracker, parent: 5, group: 10, session: 10)
  command
}

type Ending = kept | abandoned | full_disk | interrupted | one_not_resumed

test "however an attempt ends, no given parent that stops again within a second stays stopped" {
  set_time_limit(120s)
  ending = each(Ending.all)
  command = "{start_family()} --max-pause {if ending == :abandoned { 100ms } else { 2s }}"
  if ending is :abandoned | :interrupted { make_survey("data/survey") }
  if ending == :interrupted { Signals.after(800ms, :term) }
  (restless, times) = (each(4, 5), each<List<Duration>>([0ms], [990ms], [5ms, 300ms, 600ms]))
  (exit_code, stopped) = tasks.all(
    () => run_tool(command),
    () => {
      while not is_told_to_stop() { wait(1ms) }
      match ending {
        :kept | :abandoned | :interrupted => {}
        :full_disk => Disk.copy_range.answer_next(:failed(:full))
        // The eldest is stopped, but the next two signals are refused.
        :one_not_resumed => for _ in 0..2 {
          ProcessControl.signal_exact.answer_next(:failed(:denied))
        }
      }

      obey_with_relapses(restless, times)
    },
  )

  expect stopped == [] and signals().starts_with("stop 4") and (exit_code == 0) == (ending == :kept)
}

test "the watchdog leaves no such parent stopped either, whether the tool dies or stalls"
    with Stdin = FakeStdin { input: [] } {
  command = start_family()
  expect run_beside("{command} --max-pause 500ms", () => obey_as_family([4, 5, 10], 4, 0s)) == 0
  Process.sent_signals.clear()

  Stdin.after(10ms, "stopped\n")
  if each(false, true) { Stdin.after(1h, "\n") }
  (restless, times) = (each(4, 5), each<List<Duration>>([0ms], [990ms], [5ms, 300ms, 600ms]))
  arguments = Exec.calls[0][1..].join(" ")
  expect tasks.all(() => run_tool(arguments), () => obey_with_relapses(restless, times)) == (0, [])
}

test "a process that's no parent, or stops after that second, is left stopped" {
  command = start_family()
  (restless, time) = each((tracker, 100ms), (5, 1200ms))
  expect tasks.all(() => run_tool(command), () => obey_with_relapses(restless, [time]))
    == (0, [restless])
}

test "a run with no given parent doesn't wait for one" {
  sim.set_max_delay(0ms)
  start_tracker()
  fake_linux.place(tracker, parent: fake_linux.spawn(5).pid, group: 10, session: 10)
  start = Clock.monotonic()
  expect run_beside("{hasty_command} {start_helper(30)}", obey_pauses) == 0
  expect clock.since(start) < 100ms
}

// The fake disk copies a file in several calls.
fn files_read() -> Int { Disk.copy_range.calls.count(call => call.args.at == 0) }

test "old files are copied ahead, unless --copy-in-pause covers them" {
  start_with_photos()
  (options, copied) = each(
    ("", "0 files (0 bytes)"),
    ("--copy-in-pause jobs", "1 file (10 bytes)"),
    ("--copy-in-pause hulls", "3 files (3,000 bytes)"),
    ("--copy-in-pause jobs --copy-in-pause hulls/1.*", "2 files (1,010 bytes)"),
    ("--copy-in-pause *", "4 files (3,010 bytes)"),
  )

  expect run_tool("{ahead_command} --copy-in-pause hulls/") == 2
  expect run_beside("{ahead_command} {options}", obey_pauses) == 0
  expect printed().starts_with("backed up 4 files") and signals() == "stop 10, cont 10"
  expect files_read() == 4
  expect_exact_backup(copied)
}

test "a file that's overwritten is copied again, even if its size and modification time are as before" {
  start_with_photos()
  exit_code = run_held_off("", () => {
    modified = metadata("data/jobs").3
    io.open_to_write("data/jobs").write_at(0, "9876543210")
    file_details.set_times("data/jobs", modified, modified)
  })

  expect exit_code == 0 and io.read_text("backup/current/jobs") == "9876543210"
  expect_exact_backup("1 file (10 bytes)")
}

test "what was removed, renamed or replaced since its early copy leaves nothing behind" {
  _ = fake_linux.spawn(tracker)
  for name in ["a", "b", "c", "d/1", "e/1", "f", "g"] { Fs.write_file("data/{name}", name) }
  Fs.write_file("outside/1", "outside")
  file_details.make_hard_link("data/f", "data/f2")
  make_link("data", "l", "a")
  wait(3s)
  outside = describe("outside")
  exit_code = run_held_off("--attempts 1", () => {
    for name in ["a", "b", "e", "f2", "l"] { io.remove_tree("data/{name}") }
    for name in ["b/1", "f2"] { Fs.write_file("data/{name}", name) }
    file_details.chmod("data/c", 0o600)
    io.rename("data/d", "data/old")
    make_link("data", "e", "../outside")
    file_details.make_hard_link("data/g", "data/g2")
    make_link("data", "l", "c")
  })

  expect exit_code == 0 and Log.lines == [link_line("e")] and describe("outside") == outside
  expect_exact_backup("5 files (8 bytes)")
}

// A write to a page that's already dirty moves neither of the file's times.
fn write_by_mapping(path: Str, text: Str) {
  listed = list_data()
  Fs.files[path] = copy text.bytes
  expect list_data() == listed
}

fn unmap(pid: Int) { put("/proc/{pid}/task/{pid}/maps", "") }

test "a file that was mapped as the run began is copied in the pause, whoever had it" {
  Fs.write_file("data/ledger", "1".repeat(4096))
  start_with_photos()
  (pid, options) = each((tracker, "--allow-open ledger"), (tracker, ""), (stranger, ""))
  fake_linux.map(fake_linux.spawn(pid).pid, "data/ledger")
  exit_code = run_held_off(options, () => {
    write_by_mapping("data/ledger", "2".repeat(4096))
    if pid == stranger { fake_linux.exit(pid) } else if options == "" { unmap(pid) }
  })

  expect exit_code == 0
  expect_exact_backup("1 file (4,096 bytes)")
}

test "a mapping that's only seen after the early copy, even in an abandoned pause, costs that copy" {
  start_with_photos()
  (pid, is_in_pause) = (each(tracker, fake_linux.spawn(stranger).pid), each(false, true))
  put("data/save.tmp", "")
  exit_code = run_beside(ahead_command, () => {
    wait(1s)
    if is_in_pause {
      io.remove("data/save.tmp")
      obey_pause(() => fake_linux.map(pid, "data/jobs"))
    } else {
      fake_linux.map(pid, "data/jobs")
      wait(1s)
    }

    Fs.write_file("/proc/{pid}/task/{pid}/maps", "")
    write_by_mapping("data/jobs", "9876543210")
    fake_linux.exit(stranger)
    io.remove("data/save.tmp")
    obey_pauses()
  })

  expect exit_code == 0
  expect_exact_backup("1 file (10 bytes)")
}

test "a mapping that's only seen before TO is opened is remembered too" {
  start_with_photos()
  fake_linux.map(tracker, "data/jobs")
  exit_code = run_beside(ahead_command, () => {
    while not Fs.is_folder("backup") { wait(100us) }
    Fs.write_file("/proc/10/task/10/maps", "")
    obey_pauses()
  })

  expect exit_code == 0
  expect_exact_backup("1 file (10 bytes)")
}

test "a mapping by a process that exits as the pause finds it costs the attempt and the early copy" {
  start_with_photos()
  exit_code = run_beside(ahead_command, () => {
    obey_pause(() => {
      fake_linux.map(fake_linux.spawn(stranger).pid, "data/jobs")
      write_by_mapping("data/jobs", "9876543210")
      io.remove("/proc/20/stat")
    })

    fake_linux.exit(stranger)
    obey_pauses()
  })

  expect exit_code == 0 and logged("attempt 1 abandoned")
  expect_exact_backup("1 file (10 bytes)")
}

test "a descriptor only keeps a file back if it's for writing, and there as the round begins" {
  start_with_photos()
  pid = each(tracker, fake_linux.spawn(stranger).pid)
  (to_write, closed_after) = (each(true, false), each(800ms, 2s))
  fake_linux.open(pid, 3, "data/jobs", to_write)
  put("data/save.tmp", "")
  exit_code = run_beside("{ahead_command} --learn 1s", () => {
    wait(closed_after)
    fake_linux.close(pid, 3)
    fake_linux.exit(stranger)
    io.remove("data/save.tmp")
    obey_pauses()
  })

  expect exit_code == 0
  expect_exact_backup(
    if to_write and closed_after > 1s { "1 file (10 bytes)" } else { "0 files (0 bytes)" }
  )
}

test "what has come to qualify is copied before the next attempt, and early copies aren't made twice" {
  start_with_photos()
  make_survey("survey")
  exit_code = run_held_off("--max-pause 100ms --attempts 2", () => {
    io.rename("survey", "data/survey")
    wait(3s)
  })

  expect exit_code == 0 and logged("attempt 1 abandoned: the pause allowance ran out")
  expect logged("survey/0 (1,000 bytes)")
  expect Disk.copy_range.calls.count(call => (call.args.at, call.args.count) == (0, 10)) == 1
  expect_exact_backup("0 files (0 bytes)")
}

test "the first round doesn't count against --wait, and catching up does" {
  make_survey("data/survey")
  start_with_photos()
  command = "{ahead_command} --wait 400ms --max-pause 100ms"
  expect run_beside(command, obey_pauses) == 0

  io.rename("data/survey", "survey")
  already_read = files_read()
  exit_code = run_beside(command, () => obey_pause(() => io.rename("survey", "data/survey")))
  expect exit_code == 3 and logged("no quiet moment came") and 4 < files_read() - already_read < 64
  expect io.list_names("backup") == ["backup-of", "current"]
}

test "after a round, the quiet has to last for all of --quiet-for again" {
  make_survey("data/survey")
  start_with_photos()
  exit_code = run_beside("{ahead_command} --learn 600ms --quiet-for 500ms", () => {
    while early_copy_count() < 64 { wait(1ms) }
    copied = Clock.monotonic()
    obey_pause(() => { expect 500ms <= clock.since(copied) < 600ms })
  })

  expect exit_code == 0
}

test "a save during a round doesn't begin a gap, so the pause waits for one that's seen to" {
  make_survey("data/survey")
  start_with_photos()
  exit_code = run_beside("{ahead_command} --learn 7s --max-pause 500ms", () => {
    for number in 0..2 {
      wait(3s)
      put("data/jobs", "{number}")
    }

    wait_for_copying()
    put("data/jobs", "unwatched")
    wait(3s)
    expect files_read() == 63 and signals() == ""
    put("data/jobs", "watched")
    obey_pauses()
  })

  expect exit_code == 0
  expect_exact_backup("1 file (7 bytes)")
}

type Replacement = nothing | shorter_file | longer_file | folder | link | pipe

test "whatever becomes of a file or a folder during a round, and whenever, it costs no attempt" {
  set_time_limit(120s)
  Fs.write_file("outside/2.jpg", "s".repeat(1000))
  start_with_photos()
  (name, outside) = each(("hulls", "../outside"), ("hulls/2.jpg", "../../outside/2.jpg"))
  replacement = each(Replacement.all)
  match replacement {
    :nothing => {}
    :shorter_file => put("new", "x")
    :longer_file => put("new", "x".repeat(2000))
    :folder => io.make_folders("new")
    :link => make_link(".", "new", outside)
    :pipe => file_details.make_pipe("new", 0o600)
  }

  delay = 4ms * each(0..20)
  exit_code = run_beside("{ahead_command} --learn 1ms --attempts 1", () => {
    here = io.Folder.open_to_edit(".")
    while not Fs.is_folder("backup/unfinished") { wait(1ms) }
    wait(delay)
    here.rename("data/{name}", "away", durable: false)
    if replacement != :nothing { here.rename("new", "data/{name}", durable: false) }
    obey_pause(() => {
      expect not Fs.files.any(
        (path, bytes) => path.starts_with("backup/") and bytes.starts_with("ss")
      )
    })
  })

  expect exit_code == 0
  expect describe("backup/current")
    == describe("data").filter(line => replacement != :pipe or not line.starts_with("{name} "))
}

test "data that's missing when a round is due is waited for, and still copied ahead" {
  start_with_photos()
  absence = each(1s, 1h)
  exit_code = run_beside("{ahead_command} --learn 500ms --wait 2s", () => {
    wait(300ms)
    io.rename("data", "away")
    wait(absence)
    io.rename("away", "data")
    obey_pauses()
  })

  if absence == 1h {
    expect exit_code == 3 and logged("the data couldn't be read") and signals() == ""
  } else {
    expect exit_code == 0
    expect_exact_backup("0 files (0 bytes)")
  }
}

test "a file that stays unreadable fails the run, and one that's put right doesn't" {
  kept = start_with_photos_backed_up()
  file_details.chmod("data/jobs", 0o200)
  wait(3s)
  expect run_beside(ahead_command, obey_pauses) == 1 and logged("jobs")
  expect describe("backup/current") == kept and io.list_names("backup") == ["backup-of", "current"]

  Process.sent_signals.clear()
  expect run_held_off("", () => file_details.chmod("data/jobs", 0o600)) == 0
}

test "TO needs no room for a third copy, even if every photo changes after its early one" {
  _ = start_with_photos_backed_up()
  is_in_pause = each(false, true)
  exit_code = run_beside("{ahead_command} --quiet-for 1s --max-pause 6s", () => {
    wait(500ms)
    while is_in_pause and not is_told_to_stop() { wait(1ms) }
    for number in 1..=3 { Fs.write_file("data/hulls/{number}.jpg", "x".repeat(1000)) }
    Fs.free_bytes = 500
    while is_told_to_stop() { wait(1ms) }
    obey_pauses()
  })

  expect exit_code == 0
  expect_exact_backup(if is_in_pause { "0 files (0 bytes)" } else { "3 files (3,000 bytes)" })
}

test "no run uses the early copies that another left" {
  start_with_photos()
  for entry in list_data() {
    Fs.write_file("stale/{entry.id.device}-{entry.id.inode}", "x".repeat(entry.size))
  }

  expect run_beside(ahead_command, obey_pauses) == 0
  io.rename("stale", "backup/copied-ahead")
  expect run_beside(ahead_command, obey_pauses) == 0
  expect_exact_backup("0 files (0 bytes)")
}

test "a save that comes while stale copies are removed costs no attempt" {
  make_survey("data/survey")
  start_with_photos()
  put("data/save.tmp", "")
  exit_code = run_beside("{ahead_command} --attempts 1", () => {
    wait(1500ms)
    for name in ["survey", "save.tmp"] { io.remove_tree("data/{name}") }
    while early_copy_count() == 64 { wait(100us) }
    Fs.write_file("data/jobs", "new")
    obey_pauses()
  })

  expect exit_code == 0
  expect_exact_backup("1 file (3 bytes)")
}

test "time that went on other work adds nothing to the quiet" {
  start_tracker()
  app = Application { folder: "data", given: processes.identify([tracker]) }
  var watcher = Observer.new(app, Conditions { quiet_for: 1s })
  watcher.watch_for(500ms)
  age = watcher.rhythm.age
  wait(1m)
  watcher.skip_time()
  watcher.look_again()
  expect watcher.rhythm.age == age
}

fn expect_summary(files: Str, copied: Str) {
  lines = printed().lines().map(line => "{line}")
  expect lines[lines.size - 2].starts_with("backed up {files} in a pause of ")
  expect lines.last() == "copied {copied} in the pause"
}

test "--skip-unreadable leaves a file out, names it and counts it nowhere" {
  start_with_private_file(() => {})
  data = list_data()
  (option, copied) = each(("", "0 files (0 bytes)"), ("--copy-in-pause *", "1 file (10 bytes)"))
  expect run_beside("{skip_command} {option}", obey_pauses) == 0
  expect signals() == "stop 10, cont 10" and Log.lines == [skip_line("notes.bak")]
  expect_summary("1 file", copied)
  expect list_backup() == ["jobs"] and list_data() == data
}

test "nothing is skipped without --skip-unreadable, which only backup takes" {
  start_with_private_file(() => {})
  expect run_beside(ahead_command, obey_pauses) == 1 and logged("access is denied")
  expect not io.exists("backup/current")
  expect run_tool("watch data -p 10 --skip-unreadable") == 2
}

test "each name of a skipped file gets a line before the links do, and its folder and links stay" {
  start_with_private_file(() => {
    put_unreadable("data/Z", "")
    io.make_folders("data/hulls")
    file_details.make_hard_link("data/notes.bak", "data/hulls/twin")
    make_link("data", "l", "notes.bak")
    make_link("data", "out", "/proc")
  })

  (option, skipped) = each<(Str, List<Text>)>(
    ("", ["Z", "hulls/twin", "notes.bak"]),
    ("--exclude *.bak", ["Z", "hulls/twin"]),
  )

  expect run_beside("{skip_command} {option}", obey_pauses) == 0
  expect Log.lines == skipped.map(path => skip_line(path)) + [link_line("out")]
  expect_summary("1 file", "0 files (0 bytes)")
  expect list_backup() == ["hulls", "jobs", "l", "out"]
}

test "the pause decides what's skipped, and no early or older copy takes its place" {
  start_with_private_file(() => put("data/photo", "p".repeat(1000)))
  expect run_beside("{ahead_command} --exclude *.bak", obey_pauses) == 0
  expect list_backup() == ["jobs", "photo"]
  Process.sent_signals.clear()

  exit_code = run_held_off("--skip-unreadable", () => {
    expect early_copy_count() == 2
    file_details.chmod("data/photo", 0)
    file_details.chmod("data/notes.bak", 0o644)
  })

  expect exit_code == 0 and signals() == "stop 10, cont 10" and Log.lines == [skip_line("photo")]
  expect_summary("2 files", "1 file (20 bytes)")
  expect list_backup() == ["jobs", "notes.bak"]
}

fn has_told_of_skip() -> Bool { logged("wasn't backed up") }

test "an unreadable temporary file still holds the backup up" {
  start_with_private_file(() => put_unreadable("data/save.tmp", ""))
  expect run_beside("{skip_command} --wait 1s", obey_pauses) == 3 and signals() == ""
  expect logged("the temporary file save.tmp exists") and not has_told_of_skip()
}

test "a hold on an unreadable file is still a sign of a save" {
  start_with_private_file(() => file_details.chmod("data/jobs", 0))
  surprise = each(Surprise.descriptor, :mapping, :other_writer)
  expect run_beside("{skip_command} --attempts 1", () => obey_pause(() => surprise.spring())) == 3
  expect logged("attempt 1 abandoned: {surprise.reason}") and not has_told_of_skip()
}

type Trouble = closed_folder(Int) | failing_disk | refused_write | refused_file

test "--skip-unreadable doesn't excuse a closed folder, a failing disk or a refusal in TO" {
  start_with_private_file(() => {})
  expect run_beside("{ahead_command} --exclude *.bak", obey_pauses) == 0
  kept = describe("backup/current")

  (option, target) = each(("", "copied-ahead"), ("--copy-in-pause jobs", "unfinished"))
  trouble = each(
    Trouble.closed_folder(0),
    :closed_folder(0o400),  // Its names can be read, but not its files.
    :failing_disk,
    :refused_write,
    :refused_file,
  )

  match trouble {
    :closed_folder(mode) => {
      Fs.write_file("data/hulls/7", "hull")
      file_details.chmod("data/hulls", mode)
    }
    :failing_disk => Disk.copy_range.answer_next(:failed(:other))
    :refused_write => Disk.copy_range.answer_next(:failed(:denied))
    :refused_file => {}
  }

  exit_code = run_beside("{skip_command} {option}", () => {
    while not Fs.is_folder("backup/{target}") { wait(100us) }
    if trouble == :refused_file { file_details.chmod("backup/{target}", 0o500) }
    obey_pauses()
  })

  expect exit_code == 1 and not has_told_of_skip() and describe("backup/current") == kept
  expect logged("access is denied") == (trouble != :failing_disk)
}

test "what an abandoned attempt skipped is tried again by the next" {
  start_with_private_file(() => {})
  exit_code = run_beside("{skip_command} --copy-in-pause *", () => {
    _ = tasks.all(obey_pauses, () => {
      wait_for_copying()
      file_details.chmod("data/notes.bak", 0o644)
    })
  })

  expect exit_code == 0 and Log.lines == ["attempt 1 abandoned: the data folder changed"]
  expect_exact_backup("2 files (30 bytes)")
}

test "a file isn't skipped because its folder is closed or a link for a moment, whenever that is" {
  start_with_private_file(() => Fs.write_file("data/hulls/7", "hull"))
  make_link(".", "stand-in", "/proc")
  (is_link, delay) = (each(true, false), 2ms * each(0..30))
  exit_code = run_beside("{skip_command} --copy-in-pause * --max-pause 200ms", () => {
    _ = tasks.all(obey_pauses, () => {
      while not is_told_to_stop() { wait(1ms) }
      for (time, mode) in [(delay, 0), (4ms, 0o755)] {
        wait(time)
        if is_link {
          _ = io.Folder.open_to_edit(".").swap("data/hulls", "stand-in", durable: false)
        } else {
          file_details.chmod("data/hulls", mode)
        }
      }
    })
  })

  expect exit_code == 0 and list_backup() == ["hulls", "hulls/7", "jobs"]
}

test "an attempt that runs out of time doesn't blame a file that it skipped" {
  start_with_private_file(() => {
    make_survey("data/survey")
    put_unreadable("data/tape", "x".repeat(5000))
  })

  command = "{skip_command} --copy-in-pause * --max-pause 100ms --attempts 1"
  expect run_beside(command, obey_pauses) == 3
  expect logged("survey/0 (1,000 bytes)") and not has_told_of_skip()
}
