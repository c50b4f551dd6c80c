#!/usr/bin/env python3
"""Checks that the built daemon reads what's in its sockets before it releases anyone."""
import os
import select
import signal
import socket
import threading
import time

from running import running_daemon
from talking import connect, report_all, send, write

PERIOD = 0.5


def brief_pause(names, is_connected, ahead):
    """Has each fact reported false while the daemon is stopped, behind `ahead` other reports.

    Returns false if this machine was too slow to send the reports before the periods ended."""
    report_all(names, "true")
    reporters = [connect() if is_connected else None for _ in names]
    began = time.monotonic()
    waiters = [send(f"wait {name} held for {PERIOD}s\n") for name in names]
    for lines in waiters:
        assert "holding" in lines.readline()

    time.sleep(0.1)
    daemon.send_signal(signal.SIGSTOP)
    os.waitpid(daemon.pid, os.WUNTRACED)
    reporters = [reporter or connect() for reporter in reporters]
    for name, reporter in zip(names, reporters):
        write(reporter, "report other true 1h SENT\n" * ahead + f"report {name} false 1h SENT\n")
    was_in_time = time.monotonic() - began < PERIOD
    time.sleep(0.45)
    daemon.send_signal(signal.SIGCONT)

    if was_in_time:
        replies = [lines.readline() for lines in waiters]
        assert replies == [f"waiting {name}=false\n" for name in names], replies
    return was_in_time


def endless_reporter():
    """A client whose socket is never empty doesn't keep a waiter from being released."""
    reporter = connect()
    is_over = threading.Event()

    def keep_reporting():
        while not is_over.is_set():
            write(reporter, "report busy true 1h SENT\n" * 1000)
        reporter.shutdown(socket.SHUT_WR)

    threads = [threading.Thread(target=job, daemon=True) for job in [keep_reporting, reporter.makefile().read]]
    for thread in threads:
        thread.start()
    lines = send("wait busy held for 200ms\n")
    assert any(line.startswith("released ") for line in lines)
    is_over.set()
    for thread in threads:
        thread.join()


def half_closed_client():
    """A client that has closed its sending side, as `nc` does, still gets all of its replies."""
    connection = connect("report x true 1h SENT\nreport y true 1h SENT\nwait all(x, y)\n")
    connection.shutdown(socket.SHUT_WR)
    assert connection.makefile().read().startswith("ok\nok\nreleased ")


def hung_up_client():
    """Bad news isn't lost because the replies to the requests ahead of it can't be sent."""
    report_all(["gone"], "true")
    reporter = connect()
    reporter.shutdown(socket.SHUT_RD)
    write(reporter, "report other true 1h SENT\nfacts\n" * 2 + "report gone false 1h SENT\n")
    reporter.close()
    reply = send("wait gone\n").readline()
    assert reply == "waiting gone=unknown\n", reply


def full_daemon():
    """A daemon that has no room for another waiter still releases its waiters."""
    reporter = connect("report go false 1h SENT\n")
    assert reporter.makefile().readline() == "ok\n"
    waiters = []
    while (reply := (lines := send("wait go\n")).readline()) == "waiting go=false\n":
        waiters.append(lines)
    assert reply == "failed the daemon has too many clients\n", reply
    write(reporter, "report go true 1h SENT\n")
    assert all(lines.readline().startswith("released ") for lines in waiters)


def missing_socket():
    """Nobody is released while bad news has no way to reach the daemon."""
    report_all(["z"], "true")
    waiter = connect()
    os.rename("holds.sock", "moved.sock")
    write(waiter, "wait z\n")
    assert select.select([waiter], [], [], 1)[0] == []
    os.rename("moved.sock", "holds.sock")
    assert waiter.makefile().readline().startswith("released ")


with running_daemon(max_files=800) as daemon:
    for count, is_connected, ahead in [(10, False, 0), (100, False, 0), (10, True, 0), (10, True, 2000)]:
        names = [f"fact-{number}" for number in range(count)]
        assert any(brief_pause(names, is_connected, ahead) for _ in range(20)), "never in time"
    endless_reporter()
    half_closed_client()
    hung_up_client()
    missing_socket()
    full_daemon()
