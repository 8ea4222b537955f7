#!/usr/bin/env python3
"""Tests that the real `script`, which stops itself when its child stops, isn't left stopped."""
import os
import signal
import subprocess
import sys
import time

from harness import (
    Child, case, children, expect_end, make_huge_file, read, start, start_backup, state, wait_until,
    write,
)

# More would slow the searches of the scripts beside this one, so slow/crowded.py makes those.
RUNS = int(os.environ.get("RUNS", 2))

APP = """
import time
for number in range(1, 240):
    with open("data/jobs", "w") as file:
        file.write(str(number))
    print("x" * 20_000, flush=True)
    time.sleep(0.5)
"""


class Family:
    """An application under `script`, in a folder of its own."""

    def __init__(self, number, is_huge):
        self.folder = str(number)
        os.makedirs(f"{self.folder}/data")
        write(f"{self.folder}/data/survey", "")
        if is_huge:
            make_huge_file(f"{self.folder}/data/survey")
        write(f"{self.folder}/app.py", APP)
        line = f"exec script -qc 'exec {sys.executable} app.py' /dev/null > /dev/null"
        self.script = start(["sh", "-c", line], cwd=self.folder, stdin=subprocess.DEVNULL)
        wait_until(lambda: os.path.exists(f"{self.folder}/data/jobs"))
        self.app = Child(next(children(self.script)))

    def start_backup(self, options):
        options = f"--pid {self.script.pid} --copy-in-pause * {options}"
        return start_backup(self.app, options, cwd=self.folder)

    def saves(self):
        return int(read(f"{self.folder}/data/jobs") or 0)


def run_each(options, code, says, is_huge=True, meanwhile=lambda *_: time.sleep(0.15)):
    families, tools = [Family(number, is_huge) for number in range(RUNS)], []
    for family in families:
        tools.append(family.start_backup(options))
        meanwhile(family, tools[-1])
    for tool in tools:
        expect_end(tool, code, says)

    time.sleep(3)
    for family, saves in [(family, family.saves()) for family in families]:
        assert "T" not in [state(family.script), state(family.app)], family.folder
        wait_until(lambda: family.saves() > saves)


@case
def the_tool_is_killed_in_a_pause():
    def kill_in_pause(family, tool):
        wait_until(lambda: state(family.app) == "T")
        tool.kill()

    run_each("--max-pause 1m", -signal.SIGKILL, "", meanwhile=kill_in_pause)


@case
def the_run_goes_to_its_end():
    run_each("", 0, "backed up", is_huge=False)


@case
def every_attempt_is_abandoned():
    run_each("--max-pause 20ms --attempts 2", 3, "every attempt was abandoned")
