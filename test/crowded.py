#!/usr/bin/env python3
"""Checks that waiters can't take up the room that the built daemon needs to hear reports."""
import os
import resource
import socket
import subprocess

HOLDS = [os.environ["PROGRAM"], "--socket", "holds.sock"]


def send(request):
    connection = socket.socket(socket.AF_UNIX)
    connection.connect("holds.sock")
    connection.settimeout(60)
    connection.sendall(request.encode())
    return connection.makefile()


def report(name, value):
    subprocess.run([*HOLDS, "report", name, value, "1h"], check=True, timeout=60)


def crowd():
    report("a", "true")
    holding = send("wait a held for 1h\n")
    assert holding.readline() == "waiting a=holding:1h0m0s\n"
    waiters = []
    while (reply := (lines := send("wait go\n")).readline()) == "waiting go=unknown\n":
        waiters.append(lines)
    assert len(waiters) >= 20 and reply == "failed the daemon has too many clients\n", reply

    report("a", "false")
    assert holding.readline() == "waiting a=false\n"
    report("go", "true")
    assert all(lines.readline().startswith("released ") for lines in waiters)


def run(files):
    daemon = subprocess.Popen(
        [*HOLDS, "serve", "--data", f"data-{files}"],
        stdout=subprocess.PIPE,
        preexec_fn=lambda: resource.setrlimit(resource.RLIMIT_NOFILE, (files, files)),
    )
    try:
        assert daemon.stdout.readline() == b"ready\n"
        crowd()
    finally:
        daemon.kill()
        daemon.wait()


run(256)
