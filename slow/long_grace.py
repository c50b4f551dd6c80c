#!/usr/bin/env python3
"""Checks that the built `holds run` gives a grace of over a minute in full. Name it in PROGRAM."""
import os
import sys
import time

sys.path.insert(0, os.path.join(os.path.dirname(os.path.abspath(__file__)), "../test"))

from helpers import uptime
from running import PROGRAM, fresh_daemon, holds, report
from stopping import each_gets_one_sigterm_and_its_grace

WRAPPED = ["--", "sh", "-c", "./charge 65; echo done"]

each_gets_one_sigterm_and_its_grace(grace=65)

with fresh_daemon():
    report("b", "true")
    with holds("run", "--grace", "2m", "a", *WRAPPED) as lapsed, holds("run", "--grace", "2m", "b", *WRAPPED) as ended:
        time.sleep(1)
        began = uptime()
        report("a", "false")
        ended.terminate()
        assert [lapsed.stderr.readline() for _ in range(2)] == [b"released\n", b"lapsed a=false\n"]
        assert uptime() - began < 0.5
        for runner, code in [(lapsed, 4), (ended, 143)]:
            assert runner.stdout.readline() == b"safe\n" and 65 <= uptime() - began < 66, uptime() - began
            assert runner.wait(1) == code

with fresh_daemon(), holds("run", "--grace", "2m", "a", "--", PROGRAM, "run", "--grace", "2m", "a", *WRAPPED) as outer:
    time.sleep(1)
    began = uptime()
    report("a", "false")
    assert outer.stdout.readline() == b"safe\n" and 65 <= uptime() - began < 66, uptime() - began
    assert outer.wait(1) == 4
