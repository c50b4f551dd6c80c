#!/usr/bin/env python3
"""Checks that Ctrl-C ends a script that's in the built `holds run`, at whatever stage."""
import contextlib
import os
import pty
import signal
import time

from helpers import uptime, wait_for_other_loads
from running import fill, fresh_daemon, holds, report


def press_ctrl_c(arguments):
    """Presses it after a second. Returns how the script ended, when, and the words that it printed."""
    began = uptime()
    pid, terminal = pty.fork()
    if pid == 0:
        signal.signal(signal.SIGINT, signal.SIG_DFL)
        os.execvp("bash", ["bash", "-c", f'for i in 1 2; do "$PROGRAM" run {arguments}; echo next; done'])
    time.sleep(1)
    os.write(terminal, b"\x03")
    output = b""
    with contextlib.suppress(OSError):
        while b"next" not in output:
            output += os.read(terminal, 4096)
    assert b"next" not in output, output
    code = os.waitstatus_to_exitcode(os.waitpid(pid, 0)[1])
    return code, uptime() - began, output.replace(b"^C", b"").decode().split()


def interrupt(arguments, first=lambda runner: None, **options):
    """Returns how `holds run` ends. A script goes on unless that's by the SIGINT itself."""
    with holds("run", "--grace", "1s", *arguments, **options) as runner:
        time.sleep(0.4)
        first(runner)
        time.sleep(0.2)
        runner.send_signal(signal.SIGINT)
        return runner.wait(10)


def at_every_stage():
    stubborn = ["a", "--", "sh", "-c", "trap '' TERM; sleep 30"]
    _, unread = os.pipe()
    fill(unread)
    endings = {
        "with no daemon": interrupt(["--socket", "missing.sock", *stubborn]),
        "waiting": interrupt(["b", "--", "true"]),
        "running": interrupt(stubborn),
        "in the background": interrupt(stubborn, preexec_fn=lambda: signal.signal(signal.SIGINT, signal.SIG_IGN)),
        "stopping at SIGTERM": interrupt(stubborn, lambda runner: runner.terminate()),
        "stopping what's left": interrupt(["a", "--", "sh", "-c", "trap '' TERM; sleep 30 &"]),
        "writing its last lines": interrupt(["a", "--", "true"], stderr=unread),
    }
    assert set(endings.values()) == {-signal.SIGINT}, endings
    assert interrupt(stubborn, lambda _: report("a", "false")) == 4


wait_for_other_loads()
with fresh_daemon():
    at_every_stage()
with fresh_daemon():
    code, took, words = press_ctrl_c("a -- ./charge 2")
    assert (code, words) == (-signal.SIGINT, ["released", "safe"]) and 3 <= took < 3.7, (code, took, words)

    code, took, words = press_ctrl_c("b -- ./charge 2")
    assert (code, words) == (-signal.SIGINT, ["waiting", "b=unknown"]) and took < 1.7, (code, took, words)
