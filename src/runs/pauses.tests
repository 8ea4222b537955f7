// Stopping and resuming the application, and checking the pause before and after the copy.
import exec { Script }
import io
import system
import tasks
import unix
import ../fake_linux { put }
import ../main { run_tool, stranger, tracker }
import ./fake_kernel { is_told_to_stop, obey_pause, obey_pauses, show_state }
import ./helpers {
  Surprise, backed_up, backup_command, expect_resumed_with_old_backup, logged, run_beside, signals,
  start_helper, start_tracker, start_with_backup, wait,
}

with main

test "every given process is stopped and resumed, and a bystander isn't" {
  start_tracker()
  _ = fake_linux.spawn(stranger)
  expect run_beside("{backup_command} {start_helper(30)} {start_helper(5)}", obey_pauses) == 0
  expect signals() == "stop 5, stop 10, stop 30, cont 30, cont 10, cont 5"

  // The watchdog knows them all, and is out of reach of what's sent to the tool's job.
  expect Exec.calls == [["/proc/self/exe", "watchdog", "2000000", "5:100", "10:100", "30:100"]]
  expect Exec.start_settings[0].group is :new_session and Exec.stdin_of(0) == "stopped\n"
}

test "if one process can't be stopped, those that were are resumed" {
  start_with_backup()
  _ = fake_linux.spawn(30)  // It shows in /proc, but has gone by the time that it's signaled.
  expect run_tool("{backup_command} -p 30") == 1 and logged("process 30 has exited")
  expect_resumed_with_old_backup()
}

test "nothing is stopped without a watchdog" {
  start_tracker()
  Exec.register("/proc/self/exe", Script { code: 1 })
  expect run_tool(backup_command) == 1 and signals() == ""
}

test "a signal during the pause resumes the tracker" {
  start_with_backup()
  Signals.after(5s, each(:int, :term, :hup))
  _ = run_tool("{backup_command} --max-pause 1m")
  expect_resumed_with_old_backup()
}

test "a process that something else has stopped is left that way" {
  start_tracker()
  fake_linux.set_state(tracker, tracker, each("T", "t"))
  expect run_tool("{backup_command} --wait 1s") == 3 and signals() == ""
  expect logged("something else has stopped process 10")
}

test "one thread that a debugger holds is enough to be waited for, in any of the processes" {
  start_tracker()
  fake_linux.add_thread(tracker, 11)
  fake_linux.set_state(tracker, 11, "t")
  expect run_tool("{backup_command} --wait 1s {start_helper(each(5, 30))}") == 3 and signals() == ""
  expect logged("something else has stopped process 10")
}

test "if the evidence changes before the stop lands, nothing is copied" {
  start_with_backup()
  surprise = each(Surprise.all)
  copies = Disk.copy_range.calls.size
  expect run_beside("{backup_command} --attempts 1", () => obey_pause(() => surprise.spring())) == 3
  expect logged("attempt 1 abandoned: {surprise.reason}") and Disk.copy_range.calls.size == copies
  expect_resumed_with_old_backup()
}

test "the evidence comes from every given process, wherever it is among them" {
  start_with_backup()
  surprise = each(Surprise.all)
  (one, another) = each((4, 5), (5, 30), (30, 31))
  command = "{backup_command} --attempts 1 {start_helper(one)} {start_helper(another)}"
  expect run_beside(command, () => obey_pause(() => surprise.spring())) == 3
  expect logged("attempt 1 abandoned: {surprise.reason}") and backed_up() == "0 0"
}

test "a save that begins just before a late stop is noticed, whichever part of a look it falls in" {
  start_with_backup()
  surprise = each(Surprise.descriptor, :lock, :write)

  // The tool gives up waiting for the stop after half of the allowance, and takes its look.
  delay = 195ms + 1ms * each(0..20)
  exit_code = run_beside("{backup_command} --attempts 1 --max-pause 400ms", () => {
    obey_pause(() => {
      wait(delay)
      surprise.spring()
    })
  })

  expect exit_code == 3
  expect_resumed_with_old_backup()
}

test "a last switch that's counted just after the stop isn't taken for a run" {
  start_tracker()
  exit_code = run_beside("{backup_command} --attempts 1", () => {
    while not is_told_to_stop() { wait(1ms) }
    for switches in 0..50 {
      show_state(tracker, "T", switches)
      wait(1ms)
    }
  })

  expect exit_code == 0
}

test "a copy is dropped if the tracker is resumed, or a file changes, while it's made" {
  start_with_backup()
  for number in 0..20 { put("data/photo{number}", "x") }
  is_resumed = each(true, false)
  exit_code = run_beside("{backup_command} --attempts 1", () => {
    while not is_told_to_stop() { wait(5ms) }
    fake_linux.set_state(tracker, tracker, "T")
    while not io.exists("backup/unfinished/photo0") { wait(100us) }
    if is_resumed {
      fake_linux.set_state(tracker, tracker, "T", switches: 1)
    } else {
      put("data/jobs", "2")
    }
  })

  expect exit_code == 3
    and logged(if is_resumed { "resumed during the copy" } else { "folder changed" })
  expect_resumed_with_old_backup()
}

test "an abandoned attempt is followed by a better one" {
  start_with_backup()
  exit_code = run_beside(backup_command, () => {
    obey_pause(() => put("data/jobs", "2"))
    put("data/index", "2")
    obey_pauses()
  })

  expect exit_code == 0 and backed_up() == "2 2" and Process.sent_signals.size == 4
}

test "a file that goes during the copy costs one attempt, and none of that draft is kept" {
  start_with_backup()
  for number in 0..10 { put("data/photo{number}", "x") }
  exit_code = run_beside(backup_command, () => {
    _ = tasks.all(obey_pauses, () => {
      while not io.exists("backup/unfinished/photo0") { wait(100us) }
      for number in reverse 0..10 { io.remove("data/photo{number}", durable: false) }
    })
  })

  expect exit_code == 0 and logged("attempt 1 abandoned: the data folder changed")
  expect backed_up() == "1 1" and io.list_names("backup/current") == ["index", "jobs"]
}

// Unlike `is_told_to_stop`, this can look back from inside a `before`.
fn was_paused() -> Bool { ProcessControl.signal_exact.calls.last()?.args.what == :stop }

test "the tracker is never kept waiting for a sync" {
  start_tracker()
  expect run_beside(backup_command, obey_pauses) == 0 and Disk.sync called
  expect before Disk.sync(_) { not was_paused() }
  expect before Disk.sync_yielding(_) { not was_paused() }
  expect before FileControl.sync_filesystem(_) { not was_paused() }
}
