// Foreground jobs and launchers, which are refused unless the user gives or allows them.
import clock
import io
import system
import unix
import ../fake_linux
import ../main { tracker }
import ./fake_kernel { obey_as_family, obey_pause, obey_pauses }
import ./helpers {
  Surprise, backed_up, backup_command, hasty_command, logged, run_beside, signals, start_helper,
  start_tracker, start_with_backup, wait,
}

with main

test "a shell's foreground job is only paused with --allow-foreground" {
  start_tracker()
  (is_foreground, option) = (each(true, false), each("", "--allow-foreground"))
  fake_linux.make_shell_job(tracker, is_foreground)
  command = "{backup_command} --allow-launcher {start_helper(each(4, 30))} {option}"
  exit_code = run_beside(command, obey_pauses)
  if is_foreground and option == "" {
    expect exit_code == 1 and logged("process 10 is a shell's foreground job")
    expect signals() == "" and not io.exists("backup")
  } else {
    expect exit_code == 0 and backed_up() == "0 0"
  }
}

test "a job that's brought to the foreground later in the run isn't paused either" {
  start_with_backup()
  is_between_attempts = each(false, true)
  exit_code = run_beside(backup_command, () => {
    wait(500ms)
    if is_between_attempts { obey_pause(() => Surprise.write.spring()) }
    fake_linux.make_shell_job(tracker, true)
    Process.sent_signals.clear()
    obey_pauses()
  })

  expect signals() == "" and backed_up() == "0 0"
  expect exit_code == 1 and logged("process 10 is a shell's foreground job")
}

// Where the tracker is, if its parent leads group 5 and session 5.
table Kinship | group: Int | session: Int {
  same_group  | 5          | 5
  own_group   | 10         | 5
  own_session | 10         | 10
}

fn expect_launcher_refused(exit_code: u8, pid: Int) {
  expect exit_code == 1 and signals() == "" and logged("--pid {pid}") and logged("--allow-launcher")
}

test "whatever the parent is, it's only put at risk if it's no launcher, or that's allowed" {
  start_tracker()
  (parent, kinship) = (start_helper(5), each(Kinship.all))
  (name, is_switcher) = each(
    ("su", true),
    ("runuser", true),
    ("sudo", true),
    ("bash", false),
    ("supervisord", false),
    ("su) S (su", false),
  )

  fake_linux.place(5, parent: 1, group: 5, session: 5, name: name)
  fake_linux.place(tracker, parent: 5, group: kinship.group, session: kinship.session)
  option = each("", "--allow-foreground", "--allow-launcher", parent)
  exit_code = run_beside("{hasty_command} {option}", obey_pauses)
  if option == parent {
    expect exit_code == 0 and signals() == "stop 5, stop 10, cont 10, cont 5"
  } else if option == "--allow-launcher" or not (is_switcher or kinship == :own_group) {
    expect exit_code == 0 and signals() == "stop 10, cont 10"
  } else {
    expect_launcher_refused(exit_code, 5)
    expect not io.exists("backup")
  }
}

test "any given process may have a launcher, even one that's a launcher itself" {
  start_tracker()
  command = "{backup_command} {start_helper(5)} {start_helper(30)}"
  fake_linux.place(tracker, parent: 5, group: 10, session: 5)
  fake_linux.place(fake_linux.spawn(4).pid, parent: 1, group: 4, session: 5)
  launched = each(5, 30)
  fake_linux.place(launched, parent: 4, group: launched, session: 5)
  expect_launcher_refused(run_beside(command, obey_pauses), 4)
}

test "a parent that becomes a launcher later in the run isn't put at risk either" {
  start_with_backup()
  is_between_attempts = each(false, true)
  exit_code = run_beside(backup_command, () => {
    wait(500ms)
    if is_between_attempts { obey_pause(() => Surprise.write.spring()) }
    fake_linux.make_shell_job(tracker, false)
    Process.sent_signals.clear()
    obey_pauses()
  })

  expect_launcher_refused(exit_code, 5)
  expect backed_up() == "0 0"
}

test "--allow-foreground is enough for a foreground job, and doesn't cover another job" {
  start_tracker()
  fake_linux.make_shell_job(tracker, true)
  command = "{backup_command} --allow-foreground"
  expect run_beside(command, obey_pauses) == 0

  Process.sent_signals.clear()
  other_job = start_helper(30)
  fake_linux.make_shell_job(30, false)
  expect_launcher_refused(run_beside("{command} {other_job}", obey_pauses), 5)
}

// Starts the tracker as a job of `shell`, through these wrappers, the outermost first.
fn start_wrapped(shell: Int, wrappers: [Int], kinship: Kinship = :own_group) {
  start_tracker()
  _ = start_helper(shell)
  fake_linux.place(shell, parent: 0, group: 5, session: 5)
  var parent = shell
  for pid in wrappers + [tracker] {
    if pid != tracker { _ = start_helper(pid) }
    fake_linux.place(pid, parent, kinship.group, kinship.session)
    parent = pid
  }
}

test "no pause could have a job hung up on by its shell's exit, however many wrappers it has" {
  (shell, kinship) = (each(40, 1), each(Kinship.all))
  wrappers = each<List<Int>>([30], [31, 30], [30, 32, 31])
  start_wrapped(shell, wrappers, kinship)
  option = each("", "--allow-foreground", "--allow-launcher", "-p {wrappers.last() else 0}")
  exit_code = run_beside("{hasty_command} {option}", obey_pauses)

  // Linux hangs up on a group with a stopped member once no parent ties it to its session.
  is_at_risk = kinship == :own_group and shell != 1
  if is_at_risk and option != "--allow-launcher" {
    expect_launcher_refused(exit_code, shell)
    expect not io.exists("backup")
  } else if shell == 1 and kinship == :own_group and option == "-p 30" and wrappers.size == 1 {
    expect_launcher_refused(exit_code, 1)  // It's the wrapper's own parent.
  } else {
    expect exit_code == 0 and (option.starts_with("-p") or signals() == "stop 10, cont 10")
  }
}

test "a shell that was given is stopped all through the pause, and its wrappers get no signal" {
  shell = each(4, 40)
  start_wrapped(shell, each<List<Int>>([30], [31, 30]))
  delay = each(0ms, 50ms, 1h)
  start = Clock.monotonic()
  exit_code = run_beside("{hasty_command} -p {shell} --max-pause 400ms", () => {
    obey_as_family([shell, tracker], shell, delay)
  })

  // It's no parent of a given process, so it isn't watched for a second.
  expect exit_code == (if delay == 1h { 3 } else { 0 }) and clock.since(start) < 1s
  expect signals()
    == "stop {shell}, {if delay == 1h { "" } else { "stop 10, " }}cont 10, cont {shell}"
}

test "a shell that comes to be behind a wrapper later in the run isn't put at risk either" {
  start_wrapped(40, [30], :same_group)
  exit_code = run_beside(backup_command, () => {
    wait(500ms)
    fake_linux.place(30, parent: 40, group: 30, session: 5)
    fake_linux.place(tracker, parent: 30, group: 30, session: 5)
    obey_pauses()
  })

  expect_launcher_refused(exit_code, 40)
}

test "--allow-foreground covers a wrapper that's a foreground job, and its child, if both are given" {
  start_tracker()
  wrapper = start_helper(30)
  fake_linux.make_shell_job(30, true)
  name = each("sh", "su")
  fake_linux.place(fake_linux.spawn(31).pid, parent: 30, group: 30, session: 5, name: name)
  fake_linux.place(tracker, parent: 31, group: 30, session: 5)
  option = each(wrapper, "")
  exit_code = run_beside("{hasty_command} --allow-foreground {option}", obey_pauses)
  if name == "su" {
    expect_launcher_refused(exit_code, 31)
  } else if option == "" {
    expect_launcher_refused(exit_code, 5)
  } else {
    expect exit_code == 0
  }
}

test "a parent that's hidden, gone or its own ancestor ends the search for a launcher" {
  start_wrapped(40, [31, 30])
  match each(0..3) {
    0 => Fs.denied = ["/proc/40/stat"]
    1 => fake_linux.exit(31)
    else => fake_linux.place(31, parent: 30, group: 10, session: 5)
  }

  expect run_beside(hasty_command, obey_pauses) == 0
}
