#!/usr/bin/env python3
"""Tests that whatever started a real application, and waits for it, survives a backup."""
import os
import signal
import sys
import time
from concurrent.futures import ThreadPoolExecutor

from harness import back_up, case, expect_end, launch, start_backup, state, wait_until, write

SCRIPTS = ["set -m; sleep 300 & wait $!", "set -m; sleep 300 & fg %1", "set -m; sleep 300; true"]

# Like su, it takes the name that it's given, and stops itself when its child stops. It stands in
# for the real ones, which need root.
IMITATION = """
import os, pathlib, signal, sys
pathlib.Path("/proc/self/comm").write_text(sys.argv[1])
child = os.posix_spawnp("sleep", ["sleep", "300"], os.environ, setsid=sys.argv[1] == "su")
while os.WIFSTOPPED(os.waitpid(child, os.WUNTRACED)[1]):
    os.kill(os.getpid(), signal.SIGSTOP)
"""

# It ignores its child's stops, and ends at SIGCONT, which follows any stop of its own.
INDIFFERENT_PARENT = """
import os, signal
signal.signal(signal.SIGCONT, lambda *_: os._exit(1))
os.waitpid(os.posix_spawnp("sleep", ["sleep", "300"], os.environ, setpgroup=0), 0)
"""

# Like that parent, a wrapper ends if it's resumed.
WRAPPER = "trap 'exit 1' CONT; $* & wait"


def launch_wrapped(depth, setting="set -m"):
    write("wrapper", WRAPPER)
    return launch("bash", "-c", f"{setting}; {'sh wrapper ' * depth} sleep 300 & wait")


def launchers():
    for script in SCRIPTS:
        yield launch("bash", "-c", script)
    for name in ["su", "runuser", "sudo"]:
        yield launch(sys.executable, "-c", IMITATION, name)


def side_by_side(test, families):
    """A run that's given a parent watches it for a second, so these don't wait for each other."""
    with ThreadPoolExecutor(len(families)) as pool:
        list(pool.map(lambda family: test(*family), families))


def expect_running(*family):
    def are_waiting():
        return all(state(process) == "S" for process in family)

    wait_until(are_waiting, seconds=5)
    time.sleep(0.02)  # A launcher that has seen a stop may not have acted on it yet.
    wait_until(are_waiting, seconds=5)


@case
def a_launcher_that_was_not_given_is_refused():
    for launcher, app in launchers():
        message = expect_end(start_backup(app), 1, f"--pid {launcher.pid}")
        assert "--allow-launcher" in message and not os.path.exists("backup")
        expect_running(launcher, app)


@case
def a_script_without_job_control_is_no_launcher():
    script, app = launch("bash", "-c", "sleep 300 & wait $!")
    back_up(app)
    expect_running(script, app)


@case
def a_launcher_that_is_allowed_gets_no_signal():
    parent, app = launch(sys.executable, "-c", INDIFFERENT_PARENT)
    expect_end(start_backup(app), 1, "--allow-launcher")
    back_up(app, "--allow-launcher")
    expect_running(parent, app)


@case
def a_launcher_that_was_given_carries_on_in_either_order():
    def try_orders(launcher, app):
        for first, second in [(launcher, app), (app, launcher)] * 5:
            options = f"--pid {second.pid} --learn 1ms --quiet-for 1ms"
            expect_end(start_backup(first, options, f"backup{app.pid}"))
            expect_running(launcher, app)

    side_by_side(try_orders, [family for _ in range(4) for family in launchers()])


@case
def a_launcher_that_was_given_outlives_a_pause_that_is_cut_short():
    for number in range(5000):
        write(f"data/hull{number}", "x" * 4096)

    def cut_short(launcher, app):
        options = f"--pid {launcher.pid} --learn 1ms --quiet-for 1ms --copy-in-pause *"
        to = f"backup{app.pid}"
        expect_end(start_backup(app, f"{options} --max-pause 20ms --attempts 3", to), 3, "abandoned")
        expect_running(launcher, app)
        for how in [signal.SIGTERM, signal.SIGKILL]:
            tool = start_backup(app, f"{options} --max-pause 1m", to)
            wait_until(lambda: state(app) == "T")
            tool.send_signal(how)
            expect_end(tool, -how, "")
            expect_running(launcher, app)

    side_by_side(cut_short, list(launchers()))


@case
def a_shell_behind_wrappers_is_a_launcher():
    for depth in [1, 2]:
        shell, *_, app = family = launch_wrapped(depth)
        message = expect_end(start_backup(app, to="refused"), 1, f"--pid {shell.pid}")
        assert "--allow-launcher" in message and not os.path.exists("refused")
        for option in [f"--pid {shell.pid}", "--allow-launcher"]:
            back_up(app, option)
            expect_running(*family)


@case
def a_wrapper_has_no_launcher_without_job_control_or_once_its_shell_has_gone():
    back_up(launch_wrapped(1, "set +m")[-1])
    shell, wrapper, app = launch_wrapped(1)
    shell.kill()
    shell.wait()
    back_up(app)
    expect_running(wrapper, app)
