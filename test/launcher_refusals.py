#!/usr/bin/env python3
"""Tests which real parents count as launchers, and are refused unless they're given or allowed."""
import os
import sys

from harness import (
    KEPT, application, back_up, case, describe, end, expect_end, launch, read, start_backup, write,
)
from launcher_helpers import expect_running, launchers

# It ignores its child's stops, and ends at SIGCONT, which follows any stop of its own.
INDIFFERENT_PARENT = """
import os, signal
signal.signal(signal.SIGCONT, lambda *_: os._exit(1))
os.waitpid(os.posix_spawnp("sleep", ["sleep", "300"], os.environ, setpgroup=0), 0)
"""

# Like that parent, a wrapper ends if it's resumed.
WRAPPER = "trap 'exit 1' CONT; $* & wait"


def launch_wrapped(depth, setting="set -m"):
    write("wrapper", WRAPPER)
    return launch("bash", "-c", f"{setting}; {'sh wrapper ' * depth} sleep 300 & wait")


@case
def a_launcher_that_was_not_given_is_refused():
    for launcher, app in launchers():
        message = expect_end(start_backup(app), 1, f"--pid {launcher.pid}")
        assert "--allow-launcher" in message and not os.path.exists("backup")
        expect_running(launcher, app)


@case
def a_script_without_job_control_is_no_launcher():
    script, app = launch("bash", "-c", "sleep 300 & wait $!")
    back_up(app)
    expect_running(script, app)


@case
def a_launcher_that_is_allowed_gets_no_signal():
    parent, app = launch(sys.executable, "-c", INDIFFERENT_PARENT)
    expect_end(start_backup(app), 1, "--allow-launcher")
    back_up(app, "--allow-launcher")
    expect_running(parent, app)


@case
def a_shell_behind_wrappers_is_a_launcher():
    for depth in [1, 2]:
        shell, *_, app = family = launch_wrapped(depth)
        message = expect_end(start_backup(app, to="refused"), 1, f"--pid {shell.pid}")
        assert "--allow-launcher" in message and not os.path.exists("refused")
        for option in [f"--pid {shell.pid}", "--allow-launcher"]:
            back_up(app, option)
            expect_running(*family)


@case
def a_wrapper_has_no_launcher_without_job_control_or_once_its_shell_has_gone():
    back_up(launch_wrapped(1, "set +m")[-1])
    shell, wrapper, app = launch_wrapped(1)
    end(shell)
    back_up(app)
    expect_running(wrapper, app)


@case
def a_launcher_is_refused_after_folders_that_overlap_and_before_missing_or_empty_data():
    write("data/index", "0")
    back_up(application())
    kept = describe("backup/current", KEPT)
    for name in ["jobs", "index"]:
        os.remove(f"data/{name}")
    shell, job = launch("bash", "-c", "set -m; sleep 60 & wait")

    def switches():
        """A signal to stop would wake the job, and so add to these."""
        return [line for line in read(f"/proc/{job.pid}/status").splitlines() if "ctxt" in line]

    before = switches()
    for options, folders, says in [
        ("", dict(to="data/backup"), "inside the other"),
        ("", {}, f"process {shell.pid} launched"),
        ("", dict(data="nowhere"), f"process {shell.pid} launched"),
        ("--allow-launcher", {}, "DATA has no files to copy"),
    ]:
        expect_end(start_backup(job, f"--wait 1s {options}", **folders), 1, says)
        assert switches() == before and describe("backup/current", KEPT) == kept
        assert read("backup/current/jobs") == read("backup/current/index") == "0"
