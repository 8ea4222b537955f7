#!/usr/bin/env python3
"""Tests whole runs: that a real application is resumed and the old backup kept, whatever befalls
the tool, and what a run that succeeds copies and prints.
"""
import os
import signal
import subprocess

from harness import (
    KEPT, PROGRAM, application, back_up, case, children, describe, expect_end, expect_exact_backup,
    finish, read, start, start_backup, state, wait_until, write,
)


def application_with_backup():
    """After the backup, its data grows so that a pause lasts long enough to interrupt."""
    app = application()
    back_up(app)
    write("data/jobs", "1")
    for number in range(5000):
        write(f"data/hull{number}", "x" * 4096)
    return app


def interrupt_pause(app, how, options="--max-pause 1m"):
    tool = start_backup(app, f"{options} --copy-in-pause *")
    wait_until(lambda: state(app) == "T")
    os.killpg(tool.pid, how)
    return tool


def expect_resumed_with_old_backup(app):
    wait_until(lambda: state(app) == "S")
    assert os.listdir("backup/current") == ["jobs"] and read("backup/current/jobs") == "0"


@case
def the_tool_is_killed_during_the_pause():
    app = application_with_backup()
    for how in [signal.SIGTERM, signal.SIGKILL]:
        expect_end(interrupt_pause(app, how), -how, "")
        expect_resumed_with_old_backup(app)

    back_up(app, "--max-pause 1m")
    assert sorted(os.listdir("backup")) == ["backup-of", "current"]


@case
def the_watchdog_outlasts_a_service_stop_and_resumes_every_process():
    app, second = application_with_backup(), application()
    tool = start_backup(app, f"--pid {second.pid} --max-pause 1m --copy-in-pause *")
    wait_until(lambda: state(app) == state(second) == "T")
    tool.send_signal(signal.SIGSTOP)
    [watchdog] = children(tool)
    for how in [signal.SIGTERM, signal.SIGINT, signal.SIGHUP, signal.SIGQUIT]:
        os.kill(watchdog, how)
    tool.kill()
    expect_end(tool, -signal.SIGKILL, "")
    expect_resumed_with_old_backup(app)
    wait_until(lambda: state(second) == "S")


@case
def the_tool_is_suspended_during_the_pause():
    app = application_with_backup()
    tool = interrupt_pause(app, signal.SIGSTOP, "--max-pause 1s --attempts 1")
    expect_resumed_with_old_backup(app)
    tool.send_signal(signal.SIGCONT)
    expect_end(tool, 3, "the pause allowance ran out")
    expect_resumed_with_old_backup(app)


@case
def the_data_is_too_much_for_the_allowance():
    app = application_with_backup()
    tool = start_backup(app, "--max-pause 10ms --attempts 2 --copy-in-pause *")
    expect_end(tool, 3, "attempt 2 abandoned: the pause allowance ran out")
    expect_resumed_with_old_backup(app)


def dead_streams():
    """Gives a full disk, and then a pipe that has no reader."""
    reader, closed_pipe = os.pipe()
    os.close(reader)
    for stream in [os.open("/dev/full", os.O_WRONLY), closed_pipe]:
        yield stream
        os.close(stream)


@case
def output_that_is_lost_only_fails_watch():
    app = application()
    watch = [PROGRAM, *f"watch data --pid {app.pid} --learn 100ms --quiet-for 50ms".split()]
    for output in dead_streams():
        streams = dict(stdout=output, stderr=subprocess.PIPE)
        assert "standard output" in finish(start_backup(app, **streams), 0)[1]
        assert "standard output" in finish(start(watch, **streams), 1)[1]
    assert read("backup/current/jobs") == "0"


def warnings_of_backup(app, options="", stderr=subprocess.PIPE):
    return finish(start_backup(app, f"--wait 2s {options}", stderr=stderr, text=False))[1]


@case
def links_that_lead_out_of_the_data_are_reported():
    app = application()
    os.makedirs("big/db")
    links = dict(db="../big/db", again="db", here=os.path.abspath("data/jobs"), gone="../nowhere")
    for name, target in links.items():
        os.symlink(target, f"data/{name}")

    warnings = warnings_of_backup(app)
    assert warnings.decode().splitlines() == [
        f"quiet-moment: the link {name} leads outside DATA, and what it leads to isn't backed up"
        for name in ["again", "db"]
    ], warnings
    assert {name: os.readlink(f"backup/current/{name}") for name in links} == links
    assert warnings_of_backup(app, "--exclude db --exclude again") == b""


@case
def a_link_is_reported_in_one_line_whatever_its_name_and_even_if_that_is_lost():
    app = application()
    os.mkdir(b"big \xff")
    os.mkfifo("pipe")
    os.symlink(b"../big \xff", b"data/two\nlines \xff")
    for target in ["/dev/null", "../pipe"]:
        os.symlink(target, f"data/{os.path.basename(target)}")
    warnings = warnings_of_backup(app)
    assert warnings.count(b"\n") == 1 and b"two" in warnings, warnings
    for output in dead_streams():
        warnings_of_backup(app, stderr=output)


@case
def the_copy_is_exact_and_the_data_unchanged():
    os.makedirs("data/hulls/empty")
    os.symlink("/nowhere", "data/hulls/link")
    for name in [b"not utf-8 \xff", b"two\nlines", b"-", b"back\\slash"]:
        with open(b"data/hulls/" + name, "wb") as file:
            file.write(os.urandom(3_000_001))
    os.link("data/jobs", "data/hulls/twin")
    os.symlink(os.path.abspath("data/jobs"), "data/link back")
    for link in ["hulls/link", "link back"]:
        os.link(f"data/{link}", f"data/hulls/{os.path.basename(link)} 2", follow_symlinks=False)
    for number, path in enumerate(["data/jobs", "data/link back", "data/hulls", "data"]):
        if os.getuid() == 0:
            os.lchown(path, 7 + number, 80 + number)
        os.utime(path, ns=(0, 1_234_567_891 * number), follow_symlinks=False)
    os.chmod("data/jobs", 0o4750)
    os.chmod("data/hulls", 0o3775)

    before = describe("data", [*KEPT, "st_ctime_ns"])
    back_up(application(), "--max-pause 1m")
    expect_exact_backup()
    assert describe("data", [*KEPT, "st_ctime_ns"]) == before


@case
def several_runs_pause_the_same_application():
    app = application()
    for number in range(300):
        write(f"data/hull{number}", str(number))
    tools = {to: start_backup(app, "--attempts 50 --max-pause 1s", to=to) for to in "abc"}
    for to, tool in tools.items():
        expect_end(tool)
        subprocess.run(["diff", "-r", "data", f"{to}/current"], check=True)
    wait_until(lambda: state(app) == "S")
