#!/usr/bin/env python3
"""Runs two of the scripts in test/ at full size, at which they'd upset any that ran beside them.

Run it in an empty folder, with the built program's path in PROGRAM.
"""
import os
import pathlib
import subprocess

tests = pathlib.Path(__file__).resolve().parent.parent / "test"
sizes = {"launcher_that_stops_again.py": {"RUNS": "20"}, "removed.py": {"OTHER_LOCKS": "2400"}}
for script, size in sizes.items():
    subprocess.run([tests / script], env={**os.environ, **size}, check=True)
