#!/usr/bin/env python3
"""Checks that the built daemon keeps up with a burst of reports under large conditions."""
import contextlib
import os
import socket
import subprocess
import tempfile
import time
from concurrent.futures import ThreadPoolExecutor

from helpers import stamped, uptime

NAMES = [f"f{number}" for number in range(1998)]
LIST = ",".join(NAMES)
WAITERS = 20


def send(requests):
    connection = socket.socket(socket.AF_UNIX)
    connection.connect("holds.sock")
    connection.settimeout(60)
    connection.sendall(stamped(requests))
    return connection.makefile()


def reports(value, names=NAMES):
    return [f"report {name} {value} 10m SENT\n" for name in names]


def burst(lines):
    """Returns when it was sent."""
    began = uptime()
    replies = send("".join(lines))
    failures = sum(replies.readline() != "ok\n" for _ in lines)
    took = uptime() - began
    assert failures == 0 and took < 2, f"{failures} reports failed, in {took:.1f} s"
    return began


def release_time(lines):
    return next((uptime() for line in lines if line.startswith("released ")), None)


@contextlib.contextmanager
def launch(condition, known):
    """Starts a daemon and its waiters. Gives when they began, and when each will be released."""
    data = tempfile.mkdtemp(dir=".")
    command = [os.environ["PROGRAM"], "--socket", "holds.sock", "serve", "--data", data]
    with ThreadPoolExecutor(WAITERS) as pool, subprocess.Popen(command, stdout=subprocess.PIPE) as daemon:
        try:
            assert daemon.stdout.readline() == b"ready\n"
            burst(known)
            began = uptime()
            waiters = [send(f"wait {condition}\n") for _ in range(WAITERS)]
            assert all(lines.readline().startswith("waiting ") for lines in waiters)
            yield began, [pool.submit(release_time, lines) for lines in waiters]
        finally:
            daemon.kill()


def renewals_cost_no_time():
    with launch(f"all({LIST}) held for 6s", reports("true")) as (began, releases):
        time.sleep(3)
        burst(reports("true"))
        waits = [release.result() - began for release in releases]
        assert all(6 <= wait < 8 for wait in waits), waits


def a_lapse_still_counts():
    with launch(f"all({LIST}) held for 6s", reports("true")) as (_, releases):
        time.sleep(3)
        sent = burst(reports("true", NAMES[:7]) + reports("false", ["f7"]) + reports("true", NAMES[7:]))
        waits = [release.result() - sent for release in releases]
        assert all(6 <= wait < 9 for wait in waits), waits


renewals_cost_no_time()
a_lapse_still_counts()
