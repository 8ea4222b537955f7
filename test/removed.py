#!/usr/bin/env python3
"""Tests real locks on files that have been replaced or removed."""
import os
import shutil

from harness import application, back_up, case, expect_end, start_backup, write

REPLACE = "open('new', 'w').close(); os.rename('new', path)"
REMOVE = "os.remove(path)"


def locker(path, change, lock="fcntl.flock(file, fcntl.LOCK_EX)"):
    write(path, "0")
    return application(f"path = {path!r}; file = open(path, 'a'); {lock}; {change}; ready()")


def expect_held_up(app, says, options=""):
    shutil.rmtree("backup", ignore_errors=True)
    expect_end(start_backup(app, f"--wait 300ms {options}"), 3, says)
    assert not os.path.exists("backup/current")


def end(process):
    process.kill()
    process.wait()


@case
def a_lock_counts_whoever_holds_it_unless_it_is_allowed():
    bystander = application()
    for change in [REPLACE, REMOVE]:
        for lock in ["flock", "lockf"]:
            holder = locker("data/jobs", change, f"fcntl.{lock}(file, fcntl.LOCK_EX)")
            expect_held_up(holder, "has jobs locked")
            expect_held_up(bystander, f"process {holder.pid} is a writer")
            for app in [holder, bystander]:
                back_up(app, "--allow-lock jobs")
            end(holder)


@case
def a_file_that_is_only_open_counts_for_nothing():
    bystander = application()
    for change in [REPLACE, REMOVE]:
        back_up(locker("data/jobs", f"{change}; fcntl.flock(file, fcntl.LOCK_UN)"))
        back_up(bystander)


@case
def a_lock_in_an_excluded_folder_or_beside_the_data_does_not_count():
    for folder in ["data/cache", "data2"]:
        os.mkdir(folder)
    back_up(locker("data2/jobs", REMOVE))
    holder = locker("data/cache/x", REMOVE)
    back_up(holder, "--exclude cache")
    expect_held_up(holder, "has cache/x locked")
