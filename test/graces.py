#!/usr/bin/env python3
"""Checks that a step of the built `holds run` has its whole grace, and no longer."""
import signal
import time

from helpers import uptime, wait_for_other_loads
from running import are_gone, fresh_daemon, holds, read_pids, report, sigterm_line
from stopping import each_gets_one_sigterm_and_its_grace


def a_cleanup_outlasts_the_run(number):
    with fresh_daemon(), holds("run", "--grace", "10s", "a", "--", "./charge", "3") as runner:
        time.sleep(1)
        began = uptime()
        report("a", "false")
        time.sleep(1)
        runner.send_signal(number)
        assert runner.stdout.readline() == b"safe\n" and 3 <= uptime() - began < 3.7


def the_grace_ends_when_it_was_due_to():
    with fresh_daemon(), holds("run", "--grace", "3s", "a", "--", "./stubborn") as runner:
        pids = read_pids(runner)
        report("a", "false")
        time.sleep(2)
        runner.kill()
        assert not are_gone(pids, within=0.7) and are_gone(pids, within=1)
        assert runner.stdout.read() == sigterm_line(*pids)


wait_for_other_loads()
each_gets_one_sigterm_and_its_grace(grace=3)
a_cleanup_outlasts_the_run(signal.SIGHUP)
a_cleanup_outlasts_the_run(signal.SIGKILL)
the_grace_ends_when_it_was_due_to()
