#!/usr/bin/env python3
"""Presses Ctrl-C in a bash script that's in the built `holds run`, on a terminal."""
import contextlib
import os
import pty
import signal
import time

from helpers import uptime, wait_for_other_loads
from running import fresh_daemon


def press_ctrl_c(arguments):
    """Presses it after a second. Returns how the script ended, when, and the words that it printed."""
    began = uptime()
    pid, terminal = pty.fork()
    if pid == 0:
        signal.signal(signal.SIGINT, signal.SIG_DFL)
        os.execvp("bash", ["bash", "-c", f'for i in 1 2; do "$PROGRAM" run {arguments}; echo next; done'])
    time.sleep(1)
    os.write(terminal, b"\x03")
    output = b""
    with contextlib.suppress(OSError):
        while b"next" not in output:
            output += os.read(terminal, 4096)
    assert b"next" not in output, output
    code = os.waitstatus_to_exitcode(os.waitpid(pid, 0)[1])
    return code, uptime() - began, output.replace(b"^C", b"").decode().split()


wait_for_other_loads()
with fresh_daemon():
    code, took, words = press_ctrl_c("a -- ./charge 2")
    assert (code, words) == (-signal.SIGINT, ["released", "safe"]) and 3 <= took < 3.7, (code, took, words)

    code, took, words = press_ctrl_c("b -- ./charge 2")
    assert (code, words) == (-signal.SIGINT, ["waiting", "b=unknown"]) and took < 1.7, (code, took, words)
