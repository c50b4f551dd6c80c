#!/usr/bin/env python3
"""Withdraws the most facts that the built daemon can hold, while others wait, guard and list."""
import contextlib
import time

from helpers import uptime, wait_for_other_loads
from running import ending, fresh_daemon, holds, report, running_daemon
from talking import report_all, send, stamp

ROOM = 100_000 - 1  # A fresh daemon already knows `a`.


def count_facts(listing):
    return sum(1 for _ in iter(listing.__next__, "ok\n"))


def the_longest_names_go_at_once_and_stay_gone():
    with fresh_daemon() as daemon:
        report_all([f"s/{number:0198}" for number in range(ROOM)], "true")
        with holds("withdraw", "s/") as withdrawal:
            listings = []
            for _ in range(10):
                listings.append(send("facts\n"))
                time.sleep(0.02)
            assert ending(withdrawal) == (0, f"withdrew {ROOM}\n".encode(), b"")
        assert {count_facts(listing) for listing in listings} <= {ROOM + 1, 1}

        daemon.kill()
        daemon.wait()
        with running_daemon():
            assert count_facts(send("facts\n")) == 1


def other_satellites_carry_on():
    """The withdrawal is overtaken by renewals of all that twenty large waiters rest on."""
    names = [f"sat1/cell{number}" for number in range(ROOM)]
    renewed = names[:1997]
    with fresh_daemon(), contextlib.ExitStack() as stack:
        report_all(names, "true")
        small = {name: send(f"wait {name} held for 1h\n") for name in names[-500:]}
        large = [send(f"wait any({','.join(renewed)}, not a) held for 1h\n") for _ in range(20)]
        assert all("holding" in lines.readline() for lines in [*small.values(), *large])
        doomed = stack.enter_context(holds("run", names[-1], "--", "sleep", "60"))
        spared = stack.enter_context(holds("run", "a", "--", "cat"))
        assert doomed.stderr.readline() == spared.stderr.readline() == b"released\n"

        sent = stamp(uptime())
        time.sleep(0.02)
        report_all(renewed, "true")
        began = uptime()
        withdrawal = send(f"withdraw sat1/ {sent}\n")
        assert ending(doomed) == (4, b"", f"lapsed {names[-1]}=unknown\n".encode())
        took = uptime() - began
        print(f"the step was stopped in {took:.2f} s")
        assert took < 2
        assert withdrawal.readline() == f"withdrew {ROOM - len(renewed)}\n"
        assert all(lines.readline() == f"waiting {name}=unknown\n" for name, lines in small.items())
        assert all("holding" in lines.readline() for lines in large)  # Their periods began again.

        time.sleep(13)  # until the sweep has made room
        report("b", "true")
        assert ending(spared) == (0, b"", b"")


wait_for_other_loads()
the_longest_names_go_at_once_and_stay_gone()
other_satellites_carry_on()
