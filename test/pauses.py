#!/usr/bin/env python3
"""Pauses the built daemon briefly while facts expire, with their renewals in its sockets."""
import signal

from helpers import allow_many_connections, sleep_until, uptime, wait_for_other_loads
from running import ending, fresh_daemon, holds
from talking import connect, stamp, write

NAMES = [f"f{number}" for number in range(1998)]


def renew(name, connection):
    write(connection, f"report {name} true 1h SENT\n")
    return connection


def pause_across_an_expiry(names, late_name=None):
    """The facts expire at 2 s. The daemon is paused from 1.6 s to 2.2 s, and `late_name` is renewed at 2.1 s."""
    condition = f"all({','.join(names)})"
    with fresh_daemon() as daemon:
        began, kept = uptime(), connect()
        write(kept, "".join(f"report {name} true 2s {stamp(began)}\n" for name in names))
        replies = kept.makefile()
        assert all(replies.readline() == "ok\n" for _ in names)
        with holds("run", condition, "--", "sleep", "3") as runner, connect() as waiter:
            write(waiter, f"wait {condition} held for 3s\n")
            sleep_until(began + 1.6)
            daemon.send_signal(signal.SIGSTOP)
            renewals = [renew(name, connect() if at else kept) for at, name in enumerate(names) if name != late_name]
            assert uptime() - began < 2, "this machine was too slow to renew them in time"
            sleep_until(began + 2.1)
            renewals += [renew(late_name, connect())] if late_name else []
            sleep_until(began + 2.2)
            daemon.send_signal(signal.SIGCONT)
            if late_name:
                assert ending(runner) == (4, b"", f"released\nlapsed {late_name}=unknown\n".encode())
                assert uptime() - began < 2.7
            assert all(connection.recv(100) == b"ok\n" for connection in renewals)
            assert any(line.startswith("released ") for line in waiter.makefile())
            took = uptime() - began
            assert 5.1 <= took < 5.7 if late_name else 3 <= took < 3.7, took
            assert late_name or ending(runner) == (0, b"", b"released\n")


allow_many_connections()
wait_for_other_loads()
for names in [NAMES[:1], NAMES]:
    pause_across_an_expiry(names)
    pause_across_an_expiry(names, late_name=names[-1])
