#!/usr/bin/env python3
"""Checks how the built `holds facts` ends when it can't write its output, or has no socket."""
import os
import subprocess

from running import fresh_daemon


def in_shell(line, **options):
    """Returns the command's code as a shell gives it, and its standard error."""
    result = subprocess.run(f"{line}; exit $?", shell=True, stderr=subprocess.PIPE, timeout=60, **options)
    return result.returncode, result.stderr


with fresh_daemon():
    assert in_shell('"$PROGRAM" facts >/dev/full')[0] == 101

    closed, abandoned = os.pipe()
    os.close(closed)
    assert in_shell('"$PROGRAM" facts', stdout=abandoned)[0] == 141

    code, errors = in_shell('unset HOLDS_SOCKET; "$PROGRAM" facts')
    assert code == 2 and b"give --socket PATH, or set HOLDS_SOCKET" in errors, (code, errors)
