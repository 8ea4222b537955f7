"""No tests, but helpers that start an idle application under each kind of launcher."""
import sys
import time

from harness import launch, state, wait_until

SCRIPTS = ["set -m; sleep 300 & wait $!", "set -m; sleep 300 & fg %1", "set -m; sleep 300; true"]

# Like su, it takes the name that it's given, and stops itself when its child stops. It stands in
# for the real ones, which need root.
IMITATION = """
import os, pathlib, signal, sys
pathlib.Path("/proc/self/comm").write_text(sys.argv[1])
child = os.posix_spawnp("sleep", ["sleep", "300"], os.environ, setsid=sys.argv[1] == "su")
while os.WIFSTOPPED(os.waitpid(child, os.WUNTRACED)[1]):
    os.kill(os.getpid(), signal.SIGSTOP)
"""


def launchers():
    for script in SCRIPTS:
        yield launch("bash", "-c", script)
    for name in ["su", "runuser", "sudo"]:
        yield launch(sys.executable, "-c", IMITATION, name)


def expect_running(*family):
    def are_waiting():
        return all(state(process) == "S" for process in family)

    wait_until(are_waiting, seconds=5)
    time.sleep(0.02)  # A launcher that has seen a stop may not have acted on it yet.
    wait_until(are_waiting, seconds=5)
