#!/usr/bin/env python3
"""Checks that a step keeps its cleanup when it's inside more than one of the built `holds run`."""
import contextlib
import multiprocessing
import os
import shlex
import signal
import sys
import time
from concurrent.futures import ProcessPoolExecutor
from pathlib import Path

from helpers import uptime, wait_for_other_loads
from running import PROGRAM, are_gone, ending, fresh_daemon, holds, read_pids, report, sigterm_line


@contextlib.contextmanager
def a_second_into(command):
    """Gives the outer run, the daemon, and a clock that now reads 1."""
    with fresh_daemon() as daemon:
        report("b", "true")
        with holds(*shlex.split(command)[1:], bufsize=0) as runner:
            time.sleep(1)
            began = uptime() - 1
            yield runner, daemon, lambda: uptime() - began


def expect_safe(runner, clock, at):
    line = runner.stdout.readline()
    assert line == b"safe\n" and at <= clock() < at + 0.7, (line, clock())


def expect_end(runner, code):
    assert runner.wait(0.7) == code and runner.stdout.read() == b""


def the_outer_guard_lapses(command):
    with a_second_into(command) as (runner, _, clock):
        report("a", "false")
        assert [runner.stderr.readline() for _ in range(3)] == [b"released\n", b"released\n", b"lapsed a=false\n"]
        assert clock() < 1.5
        expect_safe(runner, clock, at=3)
        expect_end(runner, 4)
        assert runner.stderr.read() == b""


def the_outer_run_is_signaled(command, number, code):
    with a_second_into(command) as (runner, _, clock):
        runner.send_signal(number)
        expect_safe(runner, clock, at=3)
        expect_end(runner, code)
        assert runner.stderr.read() == b"released\nreleased\n"


def a_cleanup_has_begun():
    with a_second_into("holds run a -- sh -c 'holds run b -- ./charge 3; echo next'") as (runner, _, clock):
        report("b", "false")
        time.sleep(1)
        report("a", "false")
        expect_safe(runner, clock, at=4)
        expect_end(runner, 4)


def both_guards_lapse(kills_daemon):
    with a_second_into("holds run a -- sh -c 'holds run a -- ./charge 2; echo next'") as (runner, daemon, clock):
        if kills_daemon:
            daemon.kill()
        else:
            report("a", "false")
        expect_safe(runner, clock, at=3)
        expect_end(runner, 4)


def three_runs_deep():
    command = "holds run a -- sh -c './charge 1 & holds run b -- holds run b -- ./charge 2 & wait'"
    with a_second_into(command) as (runner, _, clock):
        report("a", "false")
        expect_safe(runner, clock, at=2)
        expect_safe(runner, clock, at=3)
        expect_end(runner, 4)


def the_shorter_grace_wins(outer, inner):
    command = f"holds run --grace {outer} a -- holds run --grace {inner} b -- ./stubborn"
    with a_second_into(command) as (runner, _, clock):
        pids = read_pids(runner)
        report("a", "false")
        assert not are_gone(pids, within=2.7 - clock())
        assert runner.wait(3.7 - clock()) == 4 and are_gone(pids)
        assert ending(runner) == (4, sigterm_line(*pids), b"released\nreleased\nlapsed a=false\n")


def only_the_inner_guard_lapses():
    with a_second_into("holds run a -- holds run b -- ./charge 1") as (runner, _, clock):
        report("b", "false")
        expect_safe(runner, clock, at=2)
        assert ending(runner) == (5, b"", b"released\nreleased\nlapsed b=false\nstep failed 4\n")


def parent_of(pid):
    return int(Path(f"/proc/{pid}/stat").read_text().rpartition(")")[2].split()[1])


def the_inner_keeper_is_signaled(number, safe_at):
    """If it's killed, its helper stops the step then. If it's frozen, the outer run wakes it."""
    with a_second_into("holds run a -- holds run b -- sh -c 'echo $PPID; exec ./charge 2'") as (runner, _, clock):
        os.kill(parent_of(*read_pids(runner)), number)
        time.sleep(1)
        runner.terminate()
        expect_safe(runner, clock, at=safe_at)
        expect_end(runner, 143)


def a_thread_starts_the_inner_run():
    script = """
import subprocess, threading
command = "holds run b -- ./charge 1".split()
threading.Thread(target=lambda: subprocess.run(command, start_new_session=True)).start()
"""
    with a_second_into(f"holds run a -- {shlex.join([sys.executable, '-c', script])}") as (runner, _, clock):
        report("a", "false")
        expect_safe(runner, clock, at=2)
        expect_end(runner, 4)


def a_cleanup_has_a_run_of_its_own():
    script = "trap 'holds run b -- sleep 1 && echo safe; exit' TERM; sleep 30 & wait"
    with a_second_into(f"holds run a -- holds run a -- sh -c {shlex.quote(script)}") as (runner, _, clock):
        report("a", "false")
        expect_safe(runner, clock, at=2)
        expect_end(runner, 4)


def fifty_runs_deep():
    inner = ["holds", "run", "a", "--"] * 49
    with fresh_daemon(), holds("run", "--grace", "1s", "a", "--", *inner, "./stubborn") as runner:
        pids = read_pids(runner)
        began = uptime()
        runner.terminate()
        assert runner.stdout.readline() == sigterm_line(*pids) and uptime() - began < 0.5
        assert runner.wait(5) == 143 and are_gone(pids) and 1 <= uptime() - began < 1.7
        assert runner.stdout.read() == b""


def inner_runs_are_just_starting():
    """Whatever was missed would last until the end of the grace."""
    inner = ["holds", "run", "a", "--"] * 2
    with fresh_daemon():
        for delay in range(100):
            with holds("run", "--grace", "10s", "a", "--", *inner, "sleep", "30") as runner:
                assert runner.stderr.readline() == b"released\n"
                time.sleep(delay / 5000)
                runner.terminate()
                assert runner.wait(5) == 143


def cases():
    for command in [
        "holds run a -- sh -c 'holds run b -- ./charge 2; echo next'",
        "holds run a -- holds run b -- ./charge 2",
    ]:
        yield the_outer_guard_lapses, command
        yield the_outer_run_is_signaled, command, signal.SIGTERM, 143
        yield the_outer_run_is_signaled, command, signal.SIGINT, -signal.SIGINT
    yield (a_cleanup_has_begun,)
    for kills_daemon in [False, True] * 10:
        yield both_guards_lapse, kills_daemon
    yield (three_runs_deep,)
    yield the_shorter_grace_wins, "2s", "10s"
    yield the_shorter_grace_wins, "10s", "2s"
    yield (only_the_inner_guard_lapses,)
    yield the_inner_keeper_is_signaled, signal.SIGKILL, 3
    yield the_inner_keeper_is_signaled, signal.SIGSTOP, 4
    yield (a_thread_starts_the_inner_run,)
    yield (a_cleanup_has_a_run_of_its_own,)


def side_by_side(cases):
    """Each case has a process, since `fresh_daemon` changes the working folder."""
    with ProcessPoolExecutor(8, multiprocessing.get_context("fork")) as pool:
        runs = [(case, pool.submit(*case)) for case in cases]
    faults = [(case[0].__name__, *case[1:], run.exception()) for case, run in runs if run.exception()]
    if faults:
        raise AssertionError(f"{len(faults)} of {len(runs)}: {faults}") from faults[0][-1]


os.symlink(PROGRAM, "holds")
os.environ["PATH"] = f"{os.getcwd()}:{os.environ['PATH']}"
wait_for_other_loads()
side_by_side(cases())
fifty_runs_deep()
inner_runs_are_just_starting()
