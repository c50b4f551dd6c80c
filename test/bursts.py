#!/usr/bin/env python3
"""Checks that the built daemon keeps up with a burst of reports under large conditions."""
import contextlib
import random
import tempfile
import time
from concurrent.futures import ThreadPoolExecutor

from helpers import uptime, wait_for_other_loads
from running import fresh_daemon, holds, running_daemon
from talking import send, stamp

NAMES = [f"f{number}" for number in range(1998)]
LIST = ",".join(NAMES)
WAITERS = 20


def reports(value, names=NAMES):
    return [f"report {name} {value} 10m SENT\n" for name in names]


def burst(lines, teams=1, is_in_order=True):
    """Sends the reports over one connection for each team, and returns when that was."""
    began = uptime()
    stamps = [stamp(began - age * 2e-6) for age in reversed(range(len(lines)))]
    if not is_in_order:
        random.Random(1).shuffle(stamps)
    lines = [line.replace("SENT", sent) for line, sent in zip(lines, stamps)]
    shares = [lines[team::teams] for team in range(teams)]
    replies = [send("".join(share)) for share in shares]
    failures = sum(each.readline() != "ok\n" for each, share in zip(replies, shares) for _ in share)
    took = uptime() - began
    print(f"  answered in {took:.2f} s", flush=True)
    assert failures == 0 and took < 2, f"{failures} reports failed, in {took:.1f} s"
    return began


def release_time(lines):
    return next((uptime() for line in lines if line.startswith("released ")), None)


@contextlib.contextmanager
def launch(condition, known):
    """Starts a daemon and its waiters. Gives when they began, and when each will be released."""
    with ThreadPoolExecutor(WAITERS) as pool, running_daemon(tempfile.mkdtemp(dir=".")):
        burst(known)
        began = uptime()
        waiters = [send(f"wait {condition}\n") for _ in range(WAITERS)]
        assert all(lines.readline().startswith("waiting ") for lines in waiters)
        yield began, [pool.submit(release_time, lines) for lines in waiters]


def renewals_cost_no_time():
    with launch(f"all({LIST}) held for 6s", reports("true")) as (began, releases):
        time.sleep(3)
        burst(reports("true"))
        waits = [release.result() - began for release in releases]
        assert all(6 <= wait < 8 for wait in waits), waits


def a_lapse_still_counts():
    with launch(f"all({LIST}) held for 6s", reports("true")) as (_, releases):
        time.sleep(3)
        sent = burst(reports("true", NAMES[:7]) + reports("false", ["f7"]) + reports("true", NAMES[7:]))
        waits = [release.result() - sent for release in releases]
        assert all(6 <= wait < 9 for wait in waits), waits


def periods_end_while_it_is_on_its_way():
    inner = ",".join(f"{name} held for 500ms" for name in NAMES)
    with launch(f"any({inner}) held for 5m", []):
        burst(reports("true"))
        sent = stamp(uptime())
        time.sleep(0.7)
        burst([line.replace("SENT", sent) for line in (reports("false", ["f7"]) + reports("true", ["f7"])) * 999])


def only_a_lapse_stops_steps(guard):
    with fresh_daemon(), contextlib.ExitStack() as stack:
        burst(reports("true"))
        command = ["run", "--while", guard, f"all({LIST})", "--", "sleep", "60"]
        runners = [stack.enter_context(holds(*command)) for _ in range(WAITERS)]
        assert all(b"released\n" in runner.stderr for runner in runners)
        for options in [{}, {"is_in_order": False}, {"teams": 100}]:
            time.sleep(0.3)
            burst(reports("true"), **options)
        time.sleep(0.3)
        sent = burst(reports("true") + reports("false", ["f7"]) + reports("true", ["f7"]))
        assert all(runner.wait(10) == 4 for runner in runners) and uptime() - sent < 2
        assert all(runner.stderr.read() == b"lapsed f7=false\n" for runner in runners)


def every_kind_of_burst(condition):
    evens, odds = NAMES[::2], NAMES[1::2]
    handover = [line for pair in zip(reports("true", odds), reports("false", evens)) for line in pair]
    for options in [{}, {"is_in_order": False}, {"teams": 100}]:
        with launch(condition, []):
            for kind, lines in [
                ("new", reports("true")),
                ("renewals", reports("true")),
                ("bad news", reports("false", odds)),
                ("a handover", handover),
                ("good news", reports("true", evens)),
            ]:
                print(f"{kind} under {condition[:30]}… {options}", end="")
                burst(lines, **options)
                time.sleep(0.01)  # so that the next burst's SENTs all come after this one's


wait_for_other_loads()
renewals_cost_no_time()
a_lapse_still_counts()
periods_end_while_it_is_on_its_way()
only_a_lapse_stops_steps(f"all({LIST}) held for 100ms")
only_a_lapse_stops_steps(f"all({','.join(name + ' held for 1ms' for name in NAMES)})")
every_kind_of_burst(f"all({LIST}) held for 5m")
every_kind_of_burst(f"at least 999 of ({LIST}) held for 5m")
every_kind_of_burst(f"at least 999 of ({','.join(name + ' held for 1ms' for name in NAMES)}) held for 5m")
groups = [f"any({','.join(NAMES[first:first + 6])}) held for 5m" for first in range(0, 1704, 6)]
every_kind_of_burst(f"all({','.join(groups)})")
