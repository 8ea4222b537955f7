// The command line. The tests of whole runs are in runs/, by subject.
import ./fake_linux
import ./runs/fake_kernel { show_state }
import ./runs/helpers { logged, run_beside, signals, start_tracker, wait }

with main

pub fn run_tool(arguments: Str) -> u8 {
  Env.arguments = arguments.words().map(word => "{word}")
  main()
}

test "a wrong command line exits with 2" {
  wrong = each("", "-p 1", "-p 10 --quiet-for 0s", "-p 10 --temp ./x", "-p 10 --exclude logs/")
  expect run_tool("watch data {wrong}") == 2
}

test "a process that's missing, or exits, ends the run" {
  start_tracker()
  expect run_tool("watch data -p 11") == 1 and logged("there's no process 11")
  exit_code = run_beside("watch data -p 10", () => {
    wait(1s)
    fake_linux.exit(tracker)
  })

  expect exit_code == 1 and logged("process 10 has exited")
}

test "the watchdog is no command, unless its arguments are just those that the tool gives it" {
  start_tracker()
  show_state(tracker, "T")
  arguments = each("", "1000", "soon 10:100", "1000 10", "1000 10:100 parents x")
  expect run_tool("watchdog {arguments}") == 2 and logged("unknown command watchdog")
  expect signals() == ""
}
