#!/usr/bin/env python3
"""Checks that the built daemon keeps up with a burst of reports under large conditions."""
import contextlib
import tempfile
import time
from concurrent.futures import ThreadPoolExecutor

from bursting import burst
from helpers import uptime, wait_for_other_loads
from running import fresh_daemon, holds, running_daemon
from talking import reports, send, stamp

NAMES = [f"f{number}" for number in range(1998)]
LIST = ",".join(NAMES)
WAITERS = 20


def release_time(lines):
    return next((uptime() for line in lines if line.startswith("released ")), None)


@contextlib.contextmanager
def launch(condition, known):
    """Starts a daemon and its waiters. Gives when they began, and when each will be released."""
    with ThreadPoolExecutor(WAITERS) as pool, running_daemon(tempfile.mkdtemp(dir=".")):
        burst(known)
        began = uptime()
        waiters = [send(f"wait {condition}\n") for _ in range(WAITERS)]
        assert all(lines.readline().startswith("waiting ") for lines in waiters)
        yield began, [pool.submit(release_time, lines) for lines in waiters]


def renewals_cost_no_time():
    with launch(f"all({LIST}) held for 6s", reports(NAMES, "true")) as (began, releases):
        time.sleep(3)
        burst(reports(NAMES, "true"))
        waits = [release.result() - began for release in releases]
        assert all(6 <= wait < 8 for wait in waits), waits


def a_lapse_still_counts():
    with launch(f"all({LIST}) held for 6s", reports(NAMES, "true")) as (_, releases):
        time.sleep(3)
        sent = burst(reports(NAMES[:7], "true") + reports(["f7"], "false") + reports(NAMES[7:], "true"))
        waits = [release.result() - sent for release in releases]
        assert all(6 <= wait < 9 for wait in waits), waits


def periods_end_while_it_is_on_its_way():
    inner = ",".join(f"{name} held for 500ms" for name in NAMES)
    with launch(f"any({inner}) held for 5m", []):
        burst(reports(NAMES, "true"))
        sent = stamp(uptime())
        time.sleep(0.7)
        burst([line.replace("SENT", sent) for line in (reports(["f7"], "false") + reports(["f7"], "true")) * 999])


def only_a_lapse_stops_steps(guard):
    with fresh_daemon(), contextlib.ExitStack() as stack:
        burst(reports(NAMES, "true"))
        command = ["run", "--while", guard, f"all({LIST})", "--", "sleep", "60"]
        runners = [stack.enter_context(holds(*command)) for _ in range(WAITERS)]
        assert all(b"released\n" in runner.stderr for runner in runners)
        for options in [{}, {"is_in_order": False}, {"teams": 100}]:
            time.sleep(0.3)
            burst(reports(NAMES, "true"), **options)
        time.sleep(0.3)
        sent = burst(reports(NAMES, "true") + reports(["f7"], "false") + reports(["f7"], "true"))
        assert all(runner.wait(10) == 4 for runner in runners) and uptime() - sent < 2
        assert all(runner.stderr.read() == b"lapsed f7=false\n" for runner in runners)


def every_kind_of_burst(condition):
    evens, odds = NAMES[::2], NAMES[1::2]
    handover = [line for pair in zip(reports(odds, "true"), reports(evens, "false")) for line in pair]
    for options in [{}, {"is_in_order": False}, {"teams": 100}]:
        with launch(condition, []):
            for kind, lines in [
                ("new", reports(NAMES, "true")),
                ("renewals", reports(NAMES, "true")),
                ("bad news", reports(odds, "false")),
                ("a handover", handover),
                ("good news", reports(evens, "true")),
            ]:
                print(f"{kind} under {condition[:30]}… {options}", end="")
                burst(lines, **options)
                time.sleep(0.01)  # so that the next burst's SENTs all come after this one's


wait_for_other_loads()
renewals_cost_no_time()
a_lapse_still_counts()
periods_end_while_it_is_on_its_way()
only_a_lapse_stops_steps(f"all({LIST}) held for 100ms")
only_a_lapse_stops_steps(f"all({','.join(name + ' held for 1ms' for name in NAMES)})")
every_kind_of_burst(f"all({LIST}) held for 5m")
every_kind_of_burst(f"at least 999 of ({LIST}) held for 5m")
every_kind_of_burst(f"at least 999 of ({','.join(name + ' held for 1ms' for name in NAMES)}) held for 5m")
groups = [f"any({','.join(NAMES[first:first + 6])}) held for 5m" for first in range(0, 1704, 6)]
every_kind_of_burst(f"all({','.join(groups)})")
