#!/usr/bin/env python3
"""Checks that large listings neither keep reports out of the built daemon nor fill its memory."""
import subprocess

from bursting import check_time
from helpers import uptime, wait_for_other_loads
from running import PROGRAM, ending, holds, report, running_daemon
from talking import report_all, send

NAMES = [str(number).rjust(200, "0") for number in range(99_000)]


def report_in_time(name):
    began = uptime()
    report(name, "false")
    check_time(f"a report of {name}", began)


def check_memory():
    with open(f"/proc/{daemon.pid}/status") as status:
        peak = next(int(line.split()[1]) * 1024 for line in status if line.startswith("VmHWM:"))
    assert peak < 10**9, f"the daemon grew to {peak // 10**6} MB"


def check_output(lister):
    words = lister.communicate()[0].decode().split()
    assert lister.returncode == 0
    assert words[::3] == NAMES + ["a"]


def many_at_once(doomed, spared):
    assert doomed.stderr.readline() == spared.stderr.readline() == b"released\n"
    unread = send("facts\n")

    # They give way to the other scripts, which run beside this one and keep time.
    listers = [subprocess.Popen(["nice", "-n", "19", PROGRAM, "facts"], stdout=subprocess.PIPE) for _ in range(120)]
    try:
        began = uptime()
        report_in_time("a")
        assert ending(doomed) == (4, b"", b"lapsed a=false\n") and uptime() - began < 2
        for lister in listers:
            check_output(lister)
    finally:
        for lister in listers:
            lister.kill()
    check_memory()
    unread.close()
    assert ending(spared) == (0, b"", b"")


def each_of_its_own_moment():
    """Listings are left unread while facts come, go and change, so no two of them are the same."""
    changing = NAMES[::500]
    listings = []
    for moment in range(120):
        value = ["true", "false"][moment % 2]
        report_all(changing, value)
        assert send(f"report {NAMES[moment + 1]} true 0s SENT\n").readline() == "ok\n"
        report_in_time(f"new-{moment:03}")
        lines = send("facts\n")
        listings.append((moment, value, lines.readline(), lines))
        check_memory()

    for moment, value, first_line, lines in listings[::-17]:
        expected = dict.fromkeys(NAMES[:1] + NAMES[moment + 2:], "true") | dict.fromkeys(changing, value)
        expected |= dict.fromkeys(["a"] + [f"new-{each:03}" for each in range(moment + 1)], "false")
        listed = [first_line] + [lines.readline() for _ in range(len(expected) - 1)]
        assert [tuple(line.split()[1:3]) for line in listed] == list(expected.items())
        assert lines.readline() == "ok\n"


wait_for_other_loads()
with running_daemon() as daemon:
    report_all(NAMES, "true")
    report_all(["a"], "true")
    with holds("run", "a", "--", "sleep", "60") as doomed, holds("run", NAMES[0], "--", "cat") as spared:
        many_at_once(doomed, spared)
    each_of_its_own_moment()
