#!/usr/bin/env python3
"""Tests real locks on files that have been replaced or removed."""
import os
import shutil

from harness import application, back_up, case, end, expect_never_quiet, write

# More would slow the searches of the scripts beside this one, so slow/crowded.py takes those.
OTHER_LOCKS = int(os.environ.get("OTHER_LOCKS", 10))

REPLACE = "open('new', 'w').close(); os.rename('new', path)"
REMOVE = "os.remove(path)"


def locker(path, change, lock="fcntl.flock(file, fcntl.LOCK_EX)"):
    for name in [path, "data/index"]:
        write(name, "0")
    return application(f"path = {path!r}; file = open(path, 'a'); {lock}; {change}; ready()")


@case
def a_lock_counts_whoever_holds_it_unless_it_is_allowed():
    bystander = application()
    for change in [REPLACE, REMOVE]:
        for lock in ["flock", "lockf"]:
            holder = locker("data/jobs", change, f"fcntl.{lock}(file, fcntl.LOCK_EX)")
            expect_never_quiet(holder, "has jobs locked")
            expect_never_quiet(bystander, f"process {holder.pid} is a writer")
            for app in [holder, bystander]:
                back_up(app, "--allow-lock jobs")
            end(holder)


@case
def a_file_that_is_only_open_counts_for_nothing():
    bystander = application()
    for change in [REPLACE, REMOVE]:
        back_up(locker("data/jobs", f"{change}; fcntl.flock(file, fcntl.LOCK_UN)"))
        back_up(bystander)


@case
def a_lock_in_an_excluded_folder_or_beside_the_data_does_not_count():
    for folder in ["data/cache", "data2"]:
        os.mkdir(folder)
    back_up(locker("data2/jobs", REMOVE))
    holder = locker("data/cache/x", REMOVE)
    back_up(holder, "--exclude cache")
    expect_never_quiet(holder, "has cache/x locked")


@case
def a_lock_on_a_removed_folder_counts_unless_that_is_excluded():
    holder = application("""
        os.mkdir("data/cache")
        fcntl.flock(os.open("data/cache", os.O_RDONLY), fcntl.LOCK_EX)
        os.rmdir("data/cache")
        ready()
    """)
    expect_never_quiet(holder, "has cache locked")
    back_up(holder, "--exclude cache")
    expect_never_quiet(locker("data/cache", REMOVE), "has cache locked", "--exclude cache")


@case
def the_old_name_is_found_whatever_its_bytes_and_after_its_folder_has_gone():
    os.makedirs("big \udcff/hulls")
    shutil.rmtree("data")
    os.symlink("big \udcff", "data")
    holder = locker("data/hulls/7 \udcfe.db", f"{REMOVE}; os.rmdir('data/hulls')")
    expect_never_quiet(holder, "hulls/7")
    back_up(holder, "--allow-lock hulls/7*.db")


@case
def a_lock_counts_though_its_file_has_another_name_elsewhere():
    holder = locker("data/jobs", f"os.link(path, 'snapshot'); {REPLACE}")
    expect_never_quiet(holder, "has jobs locked")


@case
def one_lock_is_found_among_many_on_removed_files_elsewhere_and_the_pause_still_fits():
    holder = application(f"""
        import resource
        resource.setrlimit(resource.RLIMIT_NOFILE, (4096, 4096))
        files = []
        for path in ["scratch"] * {OTHER_LOCKS // 2} + ["data/lock"] + ["scratch"] * {OTHER_LOCKS // 2}:
            files.append(open(path, "w"))
            fcntl.flock(files[-1], fcntl.LOCK_EX)
            os.remove(path)
        ready()
    """)
    expect_never_quiet(holder, "has lock locked")
    back_up(holder, "--allow-lock lock --max-pause 5s")


@case
def a_lock_elsewhere_whose_path_is_too_long_to_show_is_no_trouble():
    holder = application("""
        for _ in range(30):
            os.mkdir("x" * 200)
            os.chdir("x" * 200)
        file = open("jobs", "w")
        fcntl.flock(file, fcntl.LOCK_EX)
        ready()
    """)
    back_up(holder)
