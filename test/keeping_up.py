#!/usr/bin/env python3
"""Checks that the built daemon accepts reports in time while a burst arrives or expires."""
import contextlib
import threading
import time

from bursting import burst, check_time
from helpers import allow_many_connections, sleep_until, uptime, wait_for_other_loads
from running import ending, fresh_daemon, holds, report
from talking import connect, reports

NAMES = [f"sat{number}/battery" for number in range(1998)]
TOGETHER = f"all({', '.join(NAMES)}) held for 5m"
EACH = f"all({', '.join(name + ' held for 5m' for name in NAMES)})"


class Waiter(threading.Thread):
    """Keeps reading, and remembers the last that it was told."""

    def __init__(self, condition):
        super().__init__(daemon=True)
        self.lines = connect(f"wait {condition}\n").makefile("rb", buffering=1 << 16)
        self.told = self.lines.readline()
        assert self.told.startswith(b"waiting "), self.told
        self.start()

    def run(self):
        with contextlib.suppress(OSError):
            for self.told in self.lines:
                pass


@contextlib.contextmanager
def crowd(condition, count):
    """Gives that many waiters. An unrelated step runs beside them, and mustn't be stopped."""
    with holds("run", "a", "--", "cat") as runner:
        assert runner.stderr.readline() == b"released\n"
        yield [Waiter(condition) for _ in range(count)]
        assert ending(runner) == (0, b"", b"")


def in_one_write(lifetime, spacing):
    """Reports every fact true, the last one first. Returns the latest SENT."""
    return burst(reports(reversed(NAMES), "true", lifetime), spacing=spacing)


def over_a_connection_each(value, lifetime):
    burst(reports(NAMES, value, lifetime), teams=len(NAMES), spacing=None)


def report_at(moment, name):
    sleep_until(moment)
    began = uptime()
    report(name, "true")
    check_time(f"a report of {name}", began)


def a_burst_expires(condition, count, spacing):
    with fresh_daemon(), crowd(condition, count) as waiters:
        report_at(in_one_write("4s", spacing) + 4.05, "a")
        time.sleep(1)
        assert all(waiter.told.count(b"=unknown") == len(NAMES) for waiter in waiters)


def a_burst_is_renewed_over_a_connection_each():
    with fresh_daemon():
        in_one_write("10m", 0)
        with crowd(TOGETHER, 20):
            over_a_connection_each("true", "10m")


def every_stage_of_a_burst(condition):
    """Each fact arrives, changes, ends its holding period and expires at a moment of its own."""
    print(f"under {condition[:40]}…")
    with fresh_daemon(), crowd(condition, 20):
        for value, lifetime in [("true", "10m"), ("true", "10m"), ("false", "10m"), ("true", "1500ms")]:
            over_a_connection_each(value, lifetime)
        ends = uptime() + 1.6
        while uptime() < ends:
            for name in ["a", NAMES[7]]:
                report_at(uptime() + 0.1, name)


allow_many_connections()
wait_for_other_loads()
a_burst_is_renewed_over_a_connection_each()
a_burst_expires(EACH, 60, 2e-6)
a_burst_expires(TOGETHER, 100, 65e-6)
every_stage_of_a_burst(TOGETHER)
every_stage_of_a_burst(EACH)
every_stage_of_a_burst(f"any({', '.join(name + ' held for 1s' for name in NAMES)}) held for 5m")
groups = [f"any({', '.join(NAMES[first:first + 6])}) held for 1s" for first in range(0, 1704, 6)]
every_stage_of_a_burst(f"at least 100 of ({', '.join(groups)}) held for 5m")
