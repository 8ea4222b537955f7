// The conditions for quiet, and the saves that are waited out.
import clock
import file_details
import io
import sim
import system
import tasks
import ../fake_linux { put }
import ../main { run_tool, tracker }
import ./fake_kernel { is_told_to_stop, obey_pause, obey_pauses, show_state }
import ./helpers {
  Surprise, backed_up, backup_command, list_backup, logged, patient_command, run_beside, signals,
  start_tracker, start_with_backup, wait,
}

with main

test "the quiet has to last for as long as the user asked, whatever broke it" {
  sim.set_max_delay(0ms)
  start_tracker()
  (option, asked) = each(("", 250ms), ("--quiet-for 100ms", 100ms), ("--quiet-for 3s", 3s))
  is_by_counters = each(true, false)
  exit_code = run_beside("{backup_command} {option}", () => {
    for number in 0..40 {
      wait(30ms)
      if is_by_counters {
        fake_linux.set_write_count(tracker, number)
      } else {
        put("data/jobs", "")
      }
    }

    last_write = Clock.monotonic()
    obey_pause(() => { expect asked <= clock.since(last_write) <= asked + 50ms })
  })

  expect exit_code == 0
}

test "the time in an abandoned pause doesn't count as quiet" {
  start_tracker()
  exit_code = run_beside(patient_command, () => {
    obey_pause(() => {
      Surprise.lock.spring()
      wait(900ms)
    })

    unlocked = Clock.monotonic()
    fake_linux.close(tracker, 3)
    obey_pause(() => { expect clock.since(unlocked) >= 3s })
  })

  expect exit_code == 0
}

test "a sign that leaves no trace restarts the quiet when it ends, whenever it was seen" {
  start_tracker()
  sign = each<Surprise?>(:descriptor, :mapping, :lock, none)  // With none, a debugger holds it.
  (is_in_pause, length) = (each(true, false), 7ms * each(0..5))
  exit_code = run_beside(patient_command, () => {
    while is_in_pause and not is_told_to_stop() { wait(5ms) }
    if sign is some(hold) { hold.spring() } else { fake_linux.set_state(tracker, tracker, "t") }
    while is_told_to_stop() { wait(1ms) }
    wait(if is_in_pause { length } else { 500ms + length })

    ended = Clock.monotonic()
    match sign {
      none => show_state(tracker, "S")
      some(:mapping) => Fs.write_file("/proc/10/task/10/maps", "")
      some(_) => fake_linux.close(tracker, 3)
    }

    obey_pause(() => { expect clock.since(ended) >= 3s })
  })

  expect exit_code == 0
}

test "each option excuses its own sign of a save, and no other" {
  start_tracker()
  sign = each(Surprise.temporary_file, :descriptor, :mapping, :lock, :write)
  (option, excused) = each<(Str, List<Surprise>)>(
    ("--allow-open jobs", [:descriptor, :mapping]),
    ("--allow-lock *", [:lock]),
    ("--ignore-counters", [:write]),
    ("--allow-open index --allow-lock index --temp *.new --temp jobs.?mp", []),
  )

  // The write comes as the stop does, and the other signs are there all along.
  if sign != :write { sign.spring() }
  exit_code = run_beside("{backup_command} --wait 1s --attempts 1 {option}", () => {
    obey_pause(() => {
      if sign == :write { sign.spring() }
    })
  })

  if excused.has(sign) {
    expect exit_code == 0
  } else {
    expect exit_code == 3 and logged(sign.reason)
  }
}

test "the usual temporary files hold a backup up, unless --temp names others" {
  start_tracker()
  name = each("jobs.tmp", "jobs.temp", "hulls/7.part", "jobs.db-journal")
  Fs.write_file("data/{name}", [])
  expect run_tool("{backup_command} --wait 1s") == 3 and signals() == ""
  expect logged("the temporary file {name} exists")
  expect run_beside("{backup_command} --temp *.new", obey_pauses) == 0
}

test "an excluded temporary file still holds a backup up, unless its folder is excluded" {
  start_tracker()
  put("data/save.tmp", "")
  command = "{backup_command} --wait 1s --exclude *.tmp"
  expect run_beside(command, obey_pauses) == 3 and logged("the temporary file save.tmp exists")
  expect run_beside("{command} --temp *.new", obey_pauses) == 0
  expect list_backup() == ["index", "jobs"]

  io.make_folders("data/cache")
  io.rename("data/save.tmp", "data/cache/save.tmp")
  expect run_beside("{backup_command} --exclude cache", obey_pauses) == 0
}

test "any excluded name that's temporary counts while it exists, at any depth" {
  start_tracker()
  (name, temp) =
    each(("a.part", ""), ("hulls/a-journal", ""), ("hulls/a.new", "--temp hulls/*.new"))
  Fs.write_file(if each(true, false) { "data/{name}" } else { "data/{name}/inside" }, "")
  exit_code = run_beside("{backup_command} --exclude a* {temp}", () => {
    wait(3s)
    expect signals() == ""
    io.Folder.open_to_edit("data").remove_tree(name)
    obey_pauses()
  })

  expect exit_code == 0 and signals() == "stop 10, cont 10"
}

test "a data file isn't let off for having an excluded name too" {
  start_tracker()
  file_details.make_hard_link("data/jobs", "data/{each("a", "z")}.log")
  Surprise.descriptor.spring()
  expect run_tool("{backup_command} --wait 1s --exclude *.log") == 3
  expect logged(Surprise.descriptor.reason)
}

test "a save that replaces the whole data folder is waited out" {
  start_with_backup()
  for name in ["jobs", "index"] { Fs.write_file("next/{name}", "2") }
  exit_code = run_beside(backup_command, () => {
    wait(200ms)
    io.rename("data", "last")
    wait(2s)
    expect signals() == ""
    io.rename("next", "data")
    obey_pauses()
  })

  expect exit_code == 0 and backed_up() == "2 2"
}

type StandIn = nothing | file | link | closed_folder

test "whatever a save puts in place of any part of the data, and whenever, it's waited out" {
  set_time_limit(120s)
  start_tracker()
  Fs.write_file("data/hulls/old/7", "hull")
  (path, stand_in) = (each("data", "data/hulls", "data/jobs"), each(StandIn.all))
  match stand_in {
    :nothing => {}
    :file => put("stand-in", "")
    :link => file_details.make_symlink("nowhere", "stand-in")
    :closed_folder => io.Folder.open_to_edit(".").make_folders("stand-in", mode: 0o200)
  }

  delay = 10ms * each(0..25)
  exit_code = run_beside("{backup_command} --learn 1ms --quiet-for 100ms --max-pause 200ms", () => {
    _ = tasks.all(obey_pauses, () => {
      here = io.Folder.open_to_edit(".")
      while not io.exists("backup/unfinished") { wait(1ms) }
      wait(delay)
      here.rename(path, "away", durable: false)
      if stand_in != :nothing { here.rename("stand-in", path, durable: false) }
      wait(50ms)
      if stand_in != :nothing { here.rename(path, "stand-in", durable: false) }
      here.rename("away", path, durable: false)
    })
  })

  expect exit_code == 0 and backed_up() == "0 0"
  expect io.read_text("backup/current/hulls/old/7") == "hull"
}
