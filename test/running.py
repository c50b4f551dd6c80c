"""Runs the built program: its daemon, its commands and their steps."""
import contextlib
import os
import resource
import subprocess
import tempfile
import time
from pathlib import Path

from helpers import uptime

PROGRAM = os.environ["PROGRAM"]
os.environ["HOLDS_SOCKET"] = "holds.sock"

# At SIGTERM, `./charge N` takes N seconds to make things safe. A second SIGTERM would kill it.
CHARGE = """#!/bin/sh
trap 'trap - TERM; sleep $1; echo safe; exit' TERM; sleep 500 & wait
"""

# `./stubborn` prints its arguments and its process ID. At each SIGTERM, it says so and carries on.
STUBBORN = """#!/bin/sh
trap 'echo TERM $$' TERM; echo "$@" $$; while :; do sleep 200 & wait; done
"""


def report(name, value, lifetime="10m"):
    subprocess.run([PROGRAM, "report", name, value, lifetime], check=True, timeout=60)


@contextlib.contextmanager
def holds(*arguments, **options):
    streams = {"stdin": subprocess.PIPE, "stdout": subprocess.PIPE, "stderr": subprocess.PIPE}
    with subprocess.Popen([PROGRAM, *arguments], **(streams | options)) as process:
        try:
            yield process
        finally:
            process.kill()


@contextlib.contextmanager
def running_daemon(data="data", max_files=None, **options):
    """Gives a daemon that's ready, and kills it afterward. It logs to the script's standard error."""
    if max_files:
        options["preexec_fn"] = lambda: resource.setrlimit(resource.RLIMIT_NOFILE, (max_files, max_files))
    with holds("--socket", "holds.sock", "serve", "--data", data, stderr=None, **options) as daemon:
        assert daemon.stdout.readline() == b"ready\n"
        yield daemon


@contextlib.contextmanager
def fresh_daemon():
    """Moves to a new folder with `./charge` and `./stubborn`, and starts a daemon there that knows `a` to be true."""
    with contextlib.chdir(tempfile.mkdtemp(dir=".")), running_daemon() as daemon:
        for name, script in [("charge", CHARGE), ("stubborn", STUBBORN)]:
            Path(name).write_text(script)
            Path(name).chmod(0o755)
        report("a", "true")
        yield daemon


def ending(process, given=None):
    output, errors = process.communicate(given, timeout=60)
    return process.returncode, output, errors


def read_pids(runner):
    return [int(word) for word in runner.stdout.readline().split()]


def sigterm_line(pid):
    """What `./stubborn` prints at a SIGTERM."""
    return b"TERM %d\n" % pid


def are_gone(pids, within=0):
    assert pids
    deadline = uptime() + within
    while any(os.path.exists(f"/proc/{pid}") for pid in pids):
        if uptime() >= deadline:
            return False
        time.sleep(0.01)
    return True


def fill(writer):
    os.set_blocking(writer, False)
    with contextlib.suppress(BlockingIOError):
        while True:
            os.write(writer, b"." * 1024)
    os.set_blocking(writer, True)
