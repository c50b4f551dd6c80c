#!/usr/bin/env python3
"""Runs the built daemon at its limits: many waiters, the largest condition and the most facts."""
import subprocess

from running import PROGRAM, running_daemon
from talking import report_all, send

MAX_FACTS = 100_000


def stop(daemon):
    daemon.terminate()
    assert daemon.wait(30) == 0


def run(*arguments):
    return subprocess.run([PROGRAM, *arguments], capture_output=True, text=True, timeout=60)


def many_waiters():
    waiters = [send("wait go held for 1s\n") for _ in range(900)]
    assert all(lines.readline() == "waiting go=unknown\n" for lines in waiters)
    report_all(["go"], "true")
    assert all(any(line.startswith("released ") for line in lines) for lines in waiters)


def largest_condition(names):
    condition = f"all({','.join(names)})"
    result = run("wait", "--timeout", "2s", condition)
    assert result.returncode == 1
    assert result.stdout == "waiting " + " ".join(f"{name}=unknown" for name in names) + "\n"

    waiter = subprocess.Popen([PROGRAM, "wait", "--timeout", "60s", condition], stdout=subprocess.DEVNULL)
    report_all(names, "true", teams=500)
    assert waiter.wait() == 0
    assert run("run", "--while", condition, condition, "--", "true").returncode == 0

    too_long = f"all({','.join(name * 2 for name in names)})"
    result = run("wait", "--timeout", "30s", too_long)
    assert (result.returncode, result.stderr) == (2, "holds: the request is too long\n"), result


def most_facts(already):
    report_all([str(number).zfill(200) for number in range(MAX_FACTS - already)], "true", teams=500)
    assert run("report", "one-more", "true", "1h").returncode == 2
    assert run("report", "go", "false", "1h").returncode == 0

    # A report that there's no room for ends its batch, and doesn't undo those ahead of it.
    batch = "report go true 1h SENT\nreport one-more true 1h SENT\nreport go false 1h SENT\n"
    assert send(batch).read() == f"ok\nrefused there are already {MAX_FACTS} facts\n"
    assert run("wait", "--timeout", "30s", "go").returncode == 0
    assert run("report", "go", "false", "1h").returncode == 0


with running_daemon() as daemon:
    many_waiters()
    checks = [f"satellite-{number:04}/battery-test-ok" for number in range(1999)]
    largest_condition(checks)
    most_facts(already=1 + len(checks))
    stop(daemon)

with running_daemon() as daemon:
    facts = run("facts").stdout.splitlines()
    assert len(facts) == MAX_FACTS and any(fact.startswith("go false ") for fact in facts)
    stop(daemon)
