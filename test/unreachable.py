#!/usr/bin/env python3
"""Checks that time in which reports can't reach the built daemon counts as downtime."""
import contextlib
import os
import socket
import subprocess
import time

from helpers import uptime
from running import PROGRAM, running_daemon
from talking import send

PERIOD = 2
OUTAGE = 1.5


@contextlib.contextmanager
def socket_moved():
    os.rename("holds.sock", "moved.sock")
    yield
    os.rename("moved.sock", "holds.sock")


@contextlib.contextmanager
def another_daemon():
    with socket_moved(), running_daemon("other-data"):
        yield


@contextlib.contextmanager
def silent_listener():
    with socket_moved(), socket.socket(socket.AF_UNIX) as listener:
        listener.bind("holds.sock")
        listener.listen()
        yield


@contextlib.contextmanager
def full_of_reporters():
    reporters = []
    with contextlib.suppress(ConnectionError):
        while (lines := send("report b true 1h SENT\n")).readline() == "ok\n":
            reporters.append(lines)

    # The daemon's connection to itself may have had the last place, for a moment.
    for _ in range(3):
        time.sleep(0.05)
        with contextlib.suppress(ConnectionError):
            reporters.append(send("report b true 1h SENT\n"))
    yield


def restarts_holding_period(outage):
    # `over` keeps the waiter waiting, however long this machine takes to begin the outage.
    over = outage.__name__
    lines = send(f"wait all(a held for {PERIOD}s, {over})\n")
    assert "holding" in lines.readline()
    with outage():
        time.sleep(OUTAGE)
        ended = uptime()
    command = [PROGRAM, "--socket", "holds.sock", "report", over, "true", "1h"]
    assert any(subprocess.run(command).returncode == 0 for _ in range(20))
    assert any(line.startswith("released ") for line in lines)
    assert uptime() - ended >= PERIOD, f"released early after {over}"


def ends_guard(outage, is_round_slow):
    lines = send("guard a\n")
    assert lines.readline().startswith("released ")
    others = []
    if is_round_slow:
        for request in ["facts\n" * 30_000, "wait a\n"]:
            others.append(send(request))
            time.sleep(0.2)
    with outage():
        began = uptime()
        assert lines.readline() == "lapsed daemon down\n"
        assert uptime() - began < 3, f"a guard was told late of {outage.__name__}"


with running_daemon(max_files=128):
    assert send("report a true 1h SENT\n").readline() == "ok\n"
    for outage in [socket_moved, another_daemon, silent_listener, full_of_reporters]:
        restarts_holding_period(outage)
    ends_guard(socket_moved, is_round_slow=False)
    ends_guard(another_daemon, is_round_slow=False)
    for outage in [socket_moved, silent_listener, full_of_reporters]:
        ends_guard(outage, is_round_slow=True)
