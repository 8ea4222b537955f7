#!/usr/bin/env python3
"""Tests that the quiet starts again when a real writer that wasn't given exits."""
import os
import re
import time

from harness import (
    PROGRAM, application, case, expect_end, read, start, start_backup, wait_until, write,
)

SAVE = "sh -c 'touch begun; echo 1 > data/jobs; sleep {}'"
SCRIPTS = [
    (f"flock data/jobs.lock {SAVE.format(4)}", ""),
    (f"flock data/jobs.lock {SAVE.format(4)}", "--exclude *.lock"),
    (f"{SAVE.format(4)} 3>> data/jobs", ""),
    (f"touch begun; sleep 1; flock data/jobs.lock {SAVE.format(2.5)}", ""),
]


@case
def a_save_that_goes_on_after_its_hold_is_not_split():
    tools = {}
    for number, (script, options) in enumerate(SCRIPTS):
        folder = str(number)
        os.makedirs(f"{folder}/data")
        for name in ["jobs", "index"]:
            write(f"{folder}/data/{name}", "0")
        start(["sh", "-c", f"{script}; sleep 1; echo 1 > data/index"], cwd=folder)
        wait_until(lambda: os.path.exists(f"{folder}/begun"))

        # Each run has an application of its own, so that none sees another's pause.
        tools[folder] = start_backup(application(), f"--quiet-for 3s {options}", cwd=folder)

    for folder, tool in tools.items():
        expect_end(tool)
        for name in ["jobs", "index"]:
            assert read(f"{folder}/backup/current/{name}") == "1\n", (folder, name)


@case
def watch_counts_the_quiet_from_the_exit():
    app = application()
    writer = application("file = open('data/jobs'); fcntl.flock(file, fcntl.LOCK_EX); ready()")
    tool = start([PROGRAM, "watch", "data", "--pid", str(app.pid), "--learn", "5s"])
    time.sleep(3)
    exited = time.monotonic()
    writer.kill()
    report = expect_end(tool, 0, "quiet now for")
    quiet_for = int(re.search(r"quiet now for: (\d+)", report)[1]) / 1000
    assert 0 < quiet_for <= time.monotonic() - exited, report
