"""Talks to the daemon as a client of one's own would."""
import socket

from helpers import uptime


def stamp(moment):
    return f"{int(moment * 1e6)}us"


def write(connection, requests):
    """Puts the time in place of each SENT."""
    connection.sendall(requests.replace("SENT", stamp(uptime())).encode())


def connect(requests=""):
    connection = socket.socket(socket.AF_UNIX)
    connection.connect("holds.sock")
    connection.settimeout(60)
    if requests:
        write(connection, requests)
    return connection


def send(requests):
    """Returns the replies, as a file."""
    return connect(requests).makefile()


def reports(names, value, lifetime="1h"):
    return [f"report {name} {value} {lifetime} SENT\n" for name in names]


def report_at_once(lines, teams=1):
    """Shares these reports among a connection for each team, and then expects `ok` for every one."""
    shares = [lines[team::teams] for team in range(min(teams, len(lines)))]
    replies = [send("".join(share)) for share in shares]
    failures = [reply for each, share in zip(replies, shares) for _ in share if (reply := each.readline()) != "ok\n"]
    assert not failures, f"{len(failures)} reports failed, the first with {failures[0]!r}"


def report_all(names, value, teams=1):
    """Each team sends 1,000 at a time, so that its socket has room for the replies."""
    for first in range(0, len(names), 1000 * teams):
        report_at_once(reports(names[first:first + 1000 * teams], value), teams)
