#!/usr/bin/env python3
"""Tests that the built program reads real descriptors, locks, mappings and counters rightly."""
import os
import sqlite3

from harness import (
    application, back_up, case, end, expect_end, expect_never_quiet, read, start, start_backup,
    write,
)


@case
def a_save_of_two_files_is_never_split():
    # It stalls in mid-save for longer than --quiet-for, so only its lock gives it away.
    app = application("""
        lock = os.open("data", os.O_RDONLY)
        for number in range(1000):
            fcntl.flock(lock, fcntl.LOCK_EX)
            for name in ["jobs", "index"]:
                with open("data/new.tmp", "w") as file:
                    file.write(str(number))
                os.rename("data/new.tmp", f"data/{name}")
                time.sleep(0.15)
            fcntl.flock(lock, fcntl.LOCK_UN)
            ready()
            time.sleep(0.3)
    """)
    for learn in ["100ms", "350ms", "1500ms"]:
        back_up(app, f"--learn {learn} --attempts 50")
        assert sorted(os.listdir("backup/current")) == ["index", "jobs"]
        assert read("backup/current/jobs") == read("backup/current/index")


@case
def sqlite_is_copied_between_transactions():
    for mode in ["delete", "wal"]:
        app = application(f"""
            db = sqlite3.connect("data/{mode}.db")
            db.executescript("pragma journal_mode={mode}; create table hours(n)")
            while True:
                with db:
                    db.execute("insert into hours values (8)")
                    time.sleep(0.15)
                    db.execute("insert into hours values (-8)")
                ready()
                time.sleep(0.3)
        """)
        back_up(app, "--allow-open *.db* --attempts 50")
        end(app)
        copy = sqlite3.connect(f"backup/current/{mode}.db")
        assert copy.execute("pragma integrity_check").fetchone() == ("ok",)
        assert copy.execute("select sum(n) from hours").fetchone() == (0,)
        copy.close()


@case
def a_descriptor_and_its_lock_are_allowed_separately():
    app = application("file = open('data/jobs', 'a'); fcntl.lockf(file, fcntl.LOCK_EX); ready()")
    expect_never_quiet(app, "has jobs open for writing")
    expect_never_quiet(app, "has jobs locked", "--allow-open jobs")
    back_up(app, "--allow-open jobs --allow-lock jobs")


@case
def a_lock_on_an_excluded_file_counts_whoever_holds_it():
    opening, options = "file = open('data/jobs.lock', 'a'); ", "--exclude *.lock"
    back_up(application(f"{opening}ready()"), options)

    holder = application(f"{opening}fcntl.lockf(file, fcntl.LOCK_EX); ready()")
    bystander = application()
    expect_never_quiet(holder, "has jobs.lock locked", options)
    expect_never_quiet(bystander, f"process {holder.pid} is a writer", options)
    for app in [holder, bystander]:
        back_up(app, f"{options} --allow-lock jobs.lock")
        assert os.listdir("backup/current") == ["jobs"]


@case
def a_mapping_counts_after_its_descriptor_is_closed():
    app = application("m = mmap.mmap(os.open('data/jobs', os.O_RDWR), 1); os.closerange(3, 9); ready()")
    expect_never_quiet(app, "has jobs mapped for writing")


@case
def writes_elsewhere_can_be_ignored():
    app = application("""
        log = os.open("/dev/null", os.O_WRONLY)
        ready()
        while os.write(log, b"."):
            time.sleep(0.002)
    """)
    expect_never_quiet(app, "the write counters moved", "--quiet-for 1s --wait 1500ms")
    back_up(app, "--ignore-counters")


@case
def a_temporary_file_holds_the_backup_up():
    write("data/jobs.new", "")
    expect_never_quiet(application(), "the temporary file jobs.new exists", "--temp *.new")


@case
def another_writer_is_found_whatever_name_it_used():
    os.link("data/jobs", "alias")
    app, other = application(), application("file = open('alias', 'a'); ready()")
    expect_never_quiet(app, f"process {other.pid} is a writer", "--allow-open jobs")
    back_up(app, f"--allow-open jobs --pid {other.pid}")


@case
def a_second_given_process_in_mid_save_holds_the_backup_up():
    app, second = application(), application("file = open('data/jobs', 'a'); ready()")
    expect_never_quiet(app, f"process {second.pid} has jobs open", f"--pid {second.pid}")


@case
def a_real_foreground_job_is_refused_unless_allowed():
    # The job ends with its shell, by the terminal's hangup.
    shell = application("""
        import pathlib, subprocess, termios
        _, terminal = os.openpty()
        fcntl.ioctl(terminal, termios.TIOCSCTTY, 0)
        job = subprocess.Popen(["sleep", "300"], preexec_fn=os.setpgrp)
        os.tcsetpgrp(terminal, job.pid)
        pathlib.Path("job").write_text(str(job.pid))
        ready()
    """)
    job = read("job")
    expect_end(start_backup(shell, f"--pid {job}"), 1, f"process {job} is a shell's foreground job")
    back_up(shell, f"--pid {job} --allow-foreground")


@case
def processes_and_threads_that_come_and_go_are_no_trouble():
    start(["timeout", "60", "sh", "-c", "while :; do cat data/jobs > /dev/null; done"])
    app = application("""
        ready()
        while True:
            threading.Thread(target=time.sleep, args=[0.002]).start()
            time.sleep(0.0005)
    """)
    for _ in range(10):
        back_up(app)


@case
def a_save_that_puts_a_link_in_place_of_a_folder_is_waited_out():
    os.makedirs("data/hulls/old")
    os.symlink("/", "link")
    app = application("""
        ready()
        while not os.path.exists("backup/unfinished"):
            time.sleep(0.001)
        end = time.monotonic() + 2
        while time.monotonic() < end:
            for away, back in [("folder", "link"), ("link", "folder")]:
                os.rename("data/hulls", away)
                os.rename(back, "data/hulls")
        os.remove("data/save.tmp")
    """)
    write("data/save.tmp", "")
    back_up(app)
    assert os.listdir("backup/current/hulls") == ["old"]
