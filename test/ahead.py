#!/usr/bin/env python3
"""Tests copying ahead on a real disk, with real mappings and a file too large for the pause."""
import glob
import os
import signal
import time

from harness import (
    application, back_up, case, end, expect_end, expect_exact_backup, make_huge_file, read,
    start_backup, state, wait_until, write,
)

NOTHING = "copied 0 files (0 bytes) in the pause"


def let_data_age():
    time.sleep(2.1)


def wait_for_early_copies(count):
    wait_until(lambda: len(glob.glob("backup/copied-ahead/*")) == count)


def hold_off(app, early_copies, options=""):
    write("data/save.tmp", "")
    tool = start_backup(app, options)
    wait_for_early_copies(early_copies)
    return tool


def let_finish(tool, says):
    os.remove("data/save.tmp")
    expect_end(tool, 0, says)
    expect_exact_backup()


@case
def a_write_is_noticed_though_its_time_is_put_back():
    write("data/photo", "hull")
    let_data_age()
    before = os.stat("data/jobs")
    tool = hold_off(application(), 2)
    with open("data/jobs", "r+") as file:
        file.write("1")
    os.utime("data/jobs", ns=(before.st_atime_ns, before.st_mtime_ns))
    let_finish(tool, "copied 1 file (1 byte)")


@case
def a_second_write_to_a_mapped_page_is_kept():
    for ending in ["", "ledger.close(); file.close()", "os._exit(0)"]:
        write("data/ledger", "0" * 4096)
        writer = application(f"""
            file = open("data/ledger", "r+b")
            ledger = mmap.mmap(file.fileno(), 0)
            ledger[:1] = b"1"
            signal.pthread_sigmask(signal.SIG_BLOCK, [signal.SIGUSR1])
            ready()
            signal.sigwait([signal.SIGUSR1])
            ledger[:1] = b"2"
            ready()
            {ending}
        """)
        app = application() if "exit" in ending else writer
        let_data_age()
        tool = hold_off(app, 1, "" if ending else "--allow-open ledger")
        writer.send_signal(signal.SIGUSR1)
        writer.stdout.readline()
        let_finish(tool, "copied 1 file (4,096 bytes)")
        assert read("backup/current/ledger")[0] == "2"
        end(writer)


@case
def a_large_file_only_has_to_fit_the_pause_if_it_is_open():
    make_huge_file("data/survey.mp4")
    let_data_age()
    options = "--max-pause 100ms --attempts 1"
    expect_end(start_backup(application(), options), 0, NOTHING)

    app = application("file = open('data/survey.mp4', 'a'); ready()")
    tool = start_backup(app, f"{options} --allow-open survey.mp4")
    line = expect_end(tool, 3, "abandoned").splitlines()[0]
    assert "the pause allowance ran out" in line and "survey.mp4 (1,000,000,000 bytes)" in line
    expect_exact_backup()


@case
def a_large_file_that_is_moved_in_is_caught_up_with():
    make_huge_file("survey.mp4")
    let_data_age()
    tool = hold_off(application(), 1, "--max-pause 100ms --attempts 2")
    os.rename("survey.mp4", "data/survey.mp4")
    let_data_age()
    let_finish(tool, NOTHING)


@case
def the_tool_is_killed_as_it_copies_ahead():
    back_up(application())
    write("data/jobs", "1")
    make_huge_file("data/survey.mp4")
    let_data_age()

    # Any pause would end with the signal that ends this application.
    app = application("signal.signal(signal.SIGCONT, lambda *_: os._exit(1)); ready()")
    for how in [signal.SIGTERM, signal.SIGKILL]:
        tool = start_backup(app)
        wait_for_early_copies(2)
        tool.send_signal(how)
        assert expect_end(tool, -how, "") == ""
        assert os.path.exists("backup/copied-ahead") == (how == signal.SIGKILL)
        assert state(app) == "S"
        assert os.listdir("backup/current") == ["jobs"] and read("backup/current/jobs") == "0"

    os.remove("data/survey.mp4")
    write("data/jobs", "2")
    back_up(application())
    expect_exact_backup()


@case
def a_folder_that_keeps_becoming_something_else_is_no_error():
    os.mkdir("data/hulls")
    for number in range(2000):
        write(f"data/hulls/{number}", str(number))
    os.symlink("/", "link")
    os.mkfifo("pipe")
    write("file", "")
    write("data/save.tmp", "")
    let_data_age()
    app = application("""
        ready()
        while not (os.path.exists("backup/copied-ahead") and os.listdir("backup/copied-ahead")):
            time.sleep(0.001)
        end = time.monotonic() + 2
        while time.monotonic() < end:
            for other in ["link", "pipe", "file"]:
                for away, back in [("folder", other), (other, "folder")]:
                    os.rename("data/hulls", away)
                    os.rename(back, "data/hulls")
        os.remove("data/save.tmp")
    """)
    back_up(app, "--attempts 1 --max-pause 1m")
    expect_exact_backup()
