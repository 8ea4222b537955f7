#!/usr/bin/env python3
"""Tests --skip-unreadable against the kernel's own permission checks."""
import os
import signal
import subprocess
import time

from harness import application, case, finish, start_backup, state, write

# Without these two rights, root is held to a file's mode as any other owner is.
ORDINARY = ["setpriv", "--bounding-set=-dac_override,-dac_read_search", "--inh-caps=-all"]


def write_unreadable(path):
    write(path, "private")
    os.chmod(path, 0)


def start_skipping(app, options=""):
    through = ORDINARY if os.geteuid() == 0 else []
    options += " --skip-unreadable"
    return start_backup(app, options, through=through, stderr=subprocess.PIPE)


def error_lines(tool, code=0):
    return finish(tool, code)[1].splitlines()


def skip_line(shown):
    return f"quiet-moment: the file {shown} isn't readable, and wasn't backed up"


@case
def each_name_is_skipped_and_all_else_is_kept():
    for name in ["notes.bak", "Z", "two\nlines"]:
        write_unreadable(f"data/{name}")
    os.mkdir("data/hulls")
    os.link("data/notes.bak", "data/hulls/twin")
    os.symlink("notes.bak", "data/l")
    os.symlink("/", "data/out")
    time.sleep(2.1)

    summary, errors = finish(start_skipping(application()))
    lines = errors.splitlines()
    assert "backed up 1 file " in summary and "copied 0 files (0 bytes)" in summary
    assert lines[:-1] == list(map(skip_line, ["Z", "hulls/twin", "notes.bak", r'"two\x0alines"']))
    assert "the link out leads outside DATA" in lines[-1]
    assert sorted(os.listdir("backup/current")) == ["hulls", "jobs", "l", "out"]
    assert os.listdir("backup/current/hulls") == []
    assert os.stat("data/notes.bak").st_mode & 0o7777 == 0


@case
def an_unreadable_file_that_is_open_holds_the_backup_up():
    app = application("file = open('data/ledger', 'w'); os.chmod('data/ledger', 0); ready()")
    [line] = error_lines(start_skipping(app, "--wait 1s"), 3)
    assert "has ledger open for writing" in line
    assert error_lines(start_skipping(app, "--allow-open ledger")) == [skip_line("ledger")]


@case
def the_files_in_a_closed_folder_are_not_skipped():
    os.mkdir("data/hulls")
    write("data/hulls/7", "hull")
    for mode in [0, 0o400, 0o100]:
        os.chmod("data/hulls", mode)
        [line] = error_lines(start_skipping(application()), 1)
        assert "access is denied" in line and not os.path.exists("backup/current")


@case
def every_line_is_printed_though_the_reader_is_slow_and_the_run_interrupted():
    names = [f"{number:05}" for number in range(10_000)]
    for name in names:
        write_unreadable(f"data/{name}")
    app = application()
    tool = start_skipping(app, "--max-pause 1m")
    assert "backed up 1 file " in tool.stdout.readline() and state(app) == "S"
    tool.send_signal(signal.SIGTERM)
    time.sleep(0.5)
    assert error_lines(tool, -signal.SIGTERM) == list(map(skip_line, names))


@case
def files_that_are_all_unreadable_are_not_called_missing():
    app = application()
    write("data/index", "0")
    finish(start_skipping(app))
    for name in ["jobs", "index"]:
        os.chmod(f"data/{name}", 0)

    [line] = error_lines(start_skipping(app), 1)
    assert "no file to copy is readable" in line and "index" in line, line
    assert "has no files" not in line and "--allow-empty" not in line, line
    assert sorted(os.listdir("backup/current")) == ["index", "jobs"]

    lines = error_lines(start_skipping(app, "--allow-empty"))
    assert lines == [skip_line("index"), skip_line("jobs")] and os.listdir("backup/current") == []
