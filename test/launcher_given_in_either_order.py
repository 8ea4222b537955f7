#!/usr/bin/env python3
"""Tests that a real launcher that was given carries on, whichever of the two is named first."""
import time
from concurrent.futures import ThreadPoolExecutor

from harness import case, expect_end, start_backup
from launcher_helpers import expect_running, launchers


def try_orders(launcher, app):
    for first, second in [(launcher, app), (app, launcher)] * 20:
        options = f"--pid {second.pid} --learn 1ms --quiet-for 1ms"
        expect_end(start_backup(first, options, to=f"backup{app.pid}"))
        expect_running(launcher, app)


@case
def a_launcher_that_was_given_carries_on_in_either_order():
    # Each run only waits for most of its second, so the launchers take turns within that.
    with ThreadPoolExecutor(6) as pool:
        runs = []
        for family in launchers():
            runs.append(pool.submit(try_orders, *family))
            time.sleep(0.15)
        for run in runs:
            run.result()
