#!/usr/bin/env python3
"""Checks that waiters can't take up the room that the built daemon needs to hear reports."""
import os

from running import report, running_daemon
from talking import send


def crowd():
    report("a", "true")
    holding = send("wait a held for 1h\n")
    assert holding.readline() == "waiting a=holding:1h0m0s\n"
    guards = []
    for _ in range(10):
        guards.append(send("guard a\n"))
        assert guards[-1].readline().startswith("released ")
    waiters = []
    while (reply := (lines := send("wait go\n")).readline()) == "waiting go=unknown\n":
        waiters.append(lines)
    assert len(waiters) >= 20 and reply == "failed the daemon has too many clients\n", reply

    assert send("guard a\n").readline() == reply

    # Those that are turned away take no room either, even if they never hang up.
    turned_away = []
    for _ in range(len(waiters) // 2):
        turned_away.append(send("wait go\n"))
        assert turned_away[-1].readline() == reply

    report("a", "false")
    assert holding.readline() == "waiting a=false\n"
    assert all(lines.readline() == "lapsed a=false\n" for lines in guards)

    # A guard had a waiter's place until now.
    waiters.append(send("wait go\n"))
    assert waiters[-1].readline() == "waiting go=unknown\n"
    report("go", "true")
    assert all(lines.readline().startswith("released ") for lines in waiters)


# The daemon's room is set by its files or its memory, whichever runs out first.
for files, memory in [(128, "1G"), (256, "1G"), (800, "1G"), (1000, "24M")]:
    with running_daemon(f"data-{files}", max_files=files, env=os.environ | {"STET_MEMORY": memory}):
        crowd()
