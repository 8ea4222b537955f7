"""Helpers for the scripts that run the built program beside real processes."""
import contextlib
import os
import pathlib
import shlex
import shutil
import signal
import subprocess
import sys
import tempfile
import textwrap
import time

PROGRAM = os.path.abspath(os.environ["PROGRAM"])
PRELUDE = "import fcntl, mmap, os, sqlite3, threading, time\nready = lambda: print(flush=True)\n"
started, launched = [], []


def start(command, **settings):
    """`settings` are Popen's, such as `cwd` or a stream."""
    usual = dict(stdout=subprocess.PIPE, text=True, start_new_session=True)
    process = subprocess.Popen(command, **{**usual, **settings})
    started.append(process)
    return process


def end(process):
    process.kill()
    process.wait()


def application(code="ready()"):
    """Runs Python code until it calls ready(). It then lives for at most five minutes."""
    body = f"import signal; signal.alarm(300)\n{PRELUDE}{textwrap.dedent(code)}\ntime.sleep(300)"
    process = start([sys.executable, "-c", body])
    assert process.stdout.readline() == "\n"
    return process


class Child:
    """A process that one of ours started. A pidfd finds it even after its parent has gone."""

    def __init__(self, pid):
        self.pid, self.handle = pid, os.pidfd_open(pid)
        launched.append(self)


def launch(*command):
    """Runs a command that starts `sleep`, and returns it and its descendants, once that's idle."""
    family = [start(command, stdin=subprocess.DEVNULL, stderr=subprocess.DEVNULL)]
    while True:
        wait_until(lambda: is_idle_sleep(family[-1]) or list(children(family[-1])))
        if is_idle_sleep(family[-1]):
            return family
        family.append(Child(next(children(family[-1]))))


def is_idle_sleep(process):
    return read(f"/proc/{process.pid}/comm") == "sleep\n" and state(process) == "S"


def start_backup(app, options="", data="data", to="backup", through=(), **settings):
    """`options` override the usual ones, and `through` is a command that launches the tool."""
    usual = f"--pid {app.pid} --learn 100ms --quiet-for 50ms --wait 30s"
    command = [*through, PROGRAM, "backup", data, to, *shlex.split(f"{usual} {options}")]
    return start(command, **{"stderr": subprocess.STDOUT, **settings})


def finish(tool, code=0):
    """Returns what it printed to each stream that's a pipe."""
    output, errors = tool.communicate(timeout=120)
    assert tool.returncode == code, (tool.returncode, output, errors and errors[-1000:])
    return output, errors


def expect_end(tool, code=0, says="backed up"):
    output, _ = finish(tool, code)
    assert says in output, output
    return output


def back_up(app, options=""):
    return expect_end(start_backup(app, options))


def expect_never_quiet(app, says, options=""):
    shutil.rmtree("backup", ignore_errors=True)
    expect_end(start_backup(app, f"--wait 300ms {options}"), 3, says)
    assert not os.path.exists("backup/current")


KEPT = ["st_mode", "st_uid", "st_gid", "st_nlink", "st_mtime_ns"]


def describe(folder, fields):
    top = pathlib.Path(folder)
    return {
        path.relative_to(top): [getattr(path.lstat(), field) for field in fields]
        for path in [top, *top.rglob("*")]
    }


def expect_exact_backup():
    subprocess.run(["diff", "-r", "--no-dereference", "data", "backup/current"], check=True)
    assert describe("backup/current", KEPT) == describe("data", KEPT)
    assert sorted(os.listdir("backup")) == ["backup-of", "current"]


def state(process):
    return read(f"/proc/{process.pid}/stat").rpartition(")")[2].split()[0]


def children(process):
    for pid in filter(str.isdigit, os.listdir("/proc")):
        with contextlib.suppress(FileNotFoundError, ProcessLookupError):
            stat = pathlib.Path(f"/proc/{pid}/stat").read_bytes()
            if int(stat.rpartition(b")")[2].split()[1]) == process.pid:
                yield int(pid)


def wait_until(condition, seconds=20):
    deadline = time.monotonic() + seconds
    while not condition():
        assert time.monotonic() < deadline, "it didn't happen in time"
        time.sleep(0.0005)


def read(path):
    return pathlib.Path(path).read_text()


def write(path, text):
    pathlib.Path(path).write_text(text)


def make_huge_file(path):
    """It takes no room, but is too much to copy in a short pause."""
    with open(path, "wb") as file:
        file.truncate(1_000_000_000)


def case(test):
    """Runs a test at once, in a new folder that has data/jobs, and ends what it started."""
    home = os.getcwd()
    with tempfile.TemporaryDirectory(dir=home) as folder:
        os.chdir(folder)
        os.mkdir("data")
        write("data/jobs", "0")
        try:
            test()
        finally:
            while launched:
                child = launched.pop()
                with contextlib.suppress(ProcessLookupError):
                    signal.pidfd_send_signal(child.handle, signal.SIGKILL)
                os.close(child.handle)
            while started:
                process = started.pop()
                if process.poll() is None:
                    with contextlib.suppress(ProcessLookupError):
                        os.killpg(process.pid, signal.SIGKILL)
                    process.wait()
            os.chdir(home)
    print("passed:", test.__name__, flush=True)
