// A parent that was given is stopped first, resumed last, and then watched in case it stops again.
import clock
import exec
import sim
import system { FakeStdin }
import tasks
import unix
import ../fake_linux
import ../main { run_tool, tracker }
import ./fake_kernel { is_told_to_stop, obey_as_family, obey_pauses, obey_with_relapses }
import ./helpers {
  hasty_command, make_survey, run_beside, signals, start_helper, start_tracker, wait,
}

with main

test "no parent can see its child stopped, whatever their pids and however late a stop lands" {
  start_tracker()
  command = "{hasty_command} {start_helper(30)} {start_helper(5)} --max-pause 400ms"

  // They began in the same tick, and pids wrap around, so any of them may be the eldest.
  family = each([5, 10, 30], [5, 30, 10], [10, 5, 30], [10, 30, 5], [30, 5, 10], [30, 10, 5])
  for at in 1..family.size {
    fake_linux.place(family[at], parent: family[at - 1], group: family[at], session: family[0])
  }

  (slow, delay) = (family[each(0..3)], each(0ms, 50ms, 1h))
  exit_code = run_beside(command, () => obey_as_family(family, slow, delay))
  expect exit_code == if delay == 1h { 3 } else { 0 }
  expect signals().ends_with("cont {family[2]}, cont {family[1]}, cont {family[0]}")
  ids = family.map(pid => "{pid}:100")
  expect Exec.calls[0][3..] == ids + ["parents"] + ids[..2]  // The watchdog keeps that order.
}

// Gives the tracker the parent 5 and the grandparent 4, and returns a command that names all three.
fn start_family() -> Text {
  start_tracker()
  command = "{hasty_command} {start_helper(5)} {start_helper(4)}"
  fake_linux.place(5, parent: 4, group: 5, session: 5)
  fake_linux.place(tracker, parent: 5, group: 10, session: 10)
  command
}

type Ending = kept | abandoned | full_disk | interrupted | one_not_resumed

test "however an attempt ends, no given parent that stops again within a second stays stopped" {
  set_time_limit(120s)
  ending = each(Ending.all)
  command = "{start_family()} --max-pause {if ending == :abandoned { 100ms } else { 2s }}"
  if ending is :abandoned | :interrupted { make_survey("data/survey") }
  if ending == :interrupted { Signals.after(800ms, :term) }
  (restless, times) = (each(4, 5), each<List<Duration>>([0ms], [990ms], [5ms, 300ms, 600ms]))
  (exit_code, stopped) = tasks.all(
    () => run_tool(command),
    () => {
      while not is_told_to_stop() { wait(1ms) }
      match ending {
        :kept | :abandoned | :interrupted => {}
        :full_disk => Disk.copy_range.answer_next(:failed(:full))
        // The eldest is stopped, but the next two signals are refused.
        :one_not_resumed => for _ in 0..2 {
          ProcessControl.signal_exact.answer_next(:failed(:denied))
        }
      }

      obey_with_relapses(restless, times)
    },
  )

  expect stopped == [] and signals().starts_with("stop 4") and (exit_code == 0) == (ending == :kept)
}

test "the watchdog leaves no such parent stopped either, whether the tool dies or stalls"
    with Stdin = FakeStdin { input: [] } {
  command = start_family()
  expect run_beside("{command} --max-pause 500ms", () => obey_as_family([4, 5, 10], 4, 0s)) == 0
  Process.sent_signals.clear()

  Stdin.after(10ms, "stopped\n")
  if each(false, true) { Stdin.after(1h, "\n") }
  (restless, times) = (each(4, 5), each<List<Duration>>([0ms], [990ms], [5ms, 300ms, 600ms]))
  arguments = Exec.calls[0][1..].join(" ")
  expect tasks.all(() => run_tool(arguments), () => obey_with_relapses(restless, times)) == (0, [])
}

test "a process that's no parent, or stops after that second, is left stopped" {
  command = start_family()
  (restless, time) = each((tracker, 100ms), (5, 1200ms))
  expect tasks.all(() => run_tool(command), () => obey_with_relapses(restless, [time]))
    == (0, [restless])
}

test "a run with no given parent doesn't wait for one" {
  sim.set_max_delay(0ms)
  start_tracker()
  fake_linux.place(tracker, parent: fake_linux.spawn(5).pid, group: 10, session: 10)
  start = Clock.monotonic()
  expect run_beside("{hasty_command} {start_helper(30)}", obey_pauses) == 0
  expect clock.since(start) < 100ms
}
