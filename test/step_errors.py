#!/usr/bin/env python3
"""Checks that no standard error keeps the built `holds run` from stopping its step."""
import os
import socket

from helpers import wait_for_other_loads
from running import are_gone, fill, fresh_daemon, holds, read_pids, report

DEAF_RUN = ["run", "--grace", "200ms", "a", "--", "sh", "-c", "trap '' TERM; sleep 30 & echo $$ $!; wait"]


def socket_pair():
    return [end.detach() for end in socket.socketpair()]


def lapse(runner):
    pids = read_pids(runner)
    report("a", "false")
    assert are_gone(pids, within=0.7)


def unread(make_stream, is_read_in_the_end):
    reader, writer = make_stream()
    fill(writer)
    with fresh_daemon(), holds(*DEAF_RUN, stderr=writer) as runner:
        lapse(runner)
        assert os.get_blocking(writer), "the step's standard error was changed"
        os.close(writer)
        if is_read_in_the_end:
            assert open(reader, "rb").read().lstrip(b".") == b"released\nlapsed a=false\n"
        assert runner.wait(10) == 4


def broken(**options):
    with fresh_daemon():
        with holds("run", "a held for 100ms", "--", "true", **options) as runner:
            assert runner.wait(10) == 0
        with holds(*DEAF_RUN, **options) as runner:
            lapse(runner)
            assert runner.wait(10) == 4


wait_for_other_loads()
for kind in [os.pipe, socket_pair]:
    unread(kind, is_read_in_the_end=True)
for kind in [os.pipe, socket_pair, os.openpty]:
    unread(kind, is_read_in_the_end=False)
    closed, abandoned = kind()
    os.close(closed)
    broken(stderr=abandoned)
broken(preexec_fn=lambda: os.close(2))
broken(stderr=open("/dev/full", "w"))
