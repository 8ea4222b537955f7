#!/usr/bin/env python3
"""Tests that a real launcher that was given carries on after a pause that's abandoned or killed."""
import signal

from harness import case, expect_end, start_backup, state, wait_until, write
from launcher_helpers import expect_running, launchers


@case
def a_launcher_that_was_given_outlives_a_pause_that_is_cut_short():
    for number in range(5000):
        write(f"data/hull{number}", "x" * 4096)
    for launcher, app in launchers():
        options = f"--pid {launcher.pid} --learn 1ms --quiet-for 1ms --copy-in-pause *"
        expect_end(start_backup(app, f"{options} --max-pause 20ms --attempts 3"), 3, "abandoned")
        expect_running(launcher, app)
        for how in [signal.SIGTERM, signal.SIGKILL]:
            tool = start_backup(app, f"{options} --max-pause 1m")
            wait_until(lambda: state(app) == "T")
            tool.send_signal(how)
            expect_end(tool, -how, "")
            expect_running(launcher, app)
