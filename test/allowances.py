#!/usr/bin/env python3
"""Tests which name --allow-open and --allow-lock know a file by, when that isn't plain."""
import os

from harness import application, case, expect_end, read, start_backup, write


def expect_answer(app, options, code, says):
    expect_end(start_backup(app, f"--wait 1s {options}"), code, says)


@case
def the_data_folder_is_allowed_by_the_empty_pattern():
    write("data/index", "0")
    app = application("fcntl.flock(os.open('data', os.O_RDONLY), fcntl.LOCK_EX); ready()")
    expect_answer(app, "--allow-lock data", 3, "has the data folder locked")
    expect_answer(app, "--allow-lock ''", 0, "backed up")


@case
def a_file_with_two_names_goes_by_the_deepest_that_is_not_excluded():
    write("data/index", "0")
    os.mkdir("data/hulls")
    os.link("data/jobs", "data/hulls/twin")
    app = application("file = open('data/jobs', 'a'); ready()")
    expect_answer(app, "--allow-open jobs", 3, "has hulls/twin open for writing")
    expect_answer(app, "--allow-open twin", 0, "backed up 3 files")
    expect_answer(app, "--allow-open jobs --exclude twin", 0, "backed up 2 files")


@case
def a_replaced_file_goes_by_the_name_that_it_still_has():
    write("data/index", "0")
    os.link("data/jobs", "data/twin")
    write("new", "0")
    app = application("""
        file = open("data/jobs")
        fcntl.flock(file, fcntl.LOCK_EX)
        os.rename("new", "data/jobs")
        ready()
    """)
    expect_answer(app, "--allow-lock jobs", 3, "has twin locked")
    expect_answer(app, "--allow-lock twin", 0, "backed up")


@case
def a_file_that_never_had_a_name_goes_by_its_inode():
    write("data/index", "0")
    app = application("""
        import pathlib
        file = os.open("data", os.O_TMPFILE | os.O_RDWR)
        fcntl.flock(file, fcntl.LOCK_EX)
        pathlib.Path("inode").write_text(str(os.fstat(file).st_ino))
        ready()
    """)
    expect_answer(app, "", 3, f"#{read('inode')}")
    expect_answer(app, "--allow-lock '#*'", 0, "backed up 2 files")
