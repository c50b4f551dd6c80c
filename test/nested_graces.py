#!/usr/bin/env python3
"""Draws nests of the built `holds run` and ways to stop them, and checks each process against the rules."""
import math
import os
import random
import select
import shlex
import signal
import time
from collections import defaultdict, namedtuple
from concurrent.futures import ThreadPoolExecutor

from helpers import sleep_until, uptime, wait_for_other_loads
from running import PROGRAM, are_gone, fresh_daemon, holds, report

CAUSES = ["a lapse", "its own end", "SIGTERM", "SIGINT", "SIGHUP", "SIGKILL"]

# Runs are listed from the outermost, at depth 0. `prefix` may take one out of its caller's group.
Run = namedtuple("Run", "fact grace prefix")
Event = namedtuple("Event", "time depth what")


def draw(number):
    dice = random.Random(number)
    count = dice.choice([2, 3, 4])
    runs = [Run(f"f{number}/{n}", dice.choice([1.5, 2, 3]), dice.choice(["", "setsid"])) for n in range(count)]
    events = [Event(dice.choice([0, 1]), 0, dice.choice(CAUSES))]
    for depth in range(1, count):
        what = dice.choice([*CAUSES, "nothing", "SIGSTOP"])
        events.append(Event(0 if what == "SIGSTOP" else dice.choice([0, 1]), depth, what))
    dice.shuffle(events)
    return runs, sorted(events, key=lambda event: event.time)


def sigterm_time(events, depth):
    """When the first run around it has cause to stop it."""
    return min(event.time for event in events if event.depth <= depth and event.what in CAUSES)


def kill_time(runs, events, depth):
    """When the first of the graces that have begun around it ends."""
    return min(sigterm_time(events, outer) + runs[outer].grace for outer in range(depth + 1))


def arguments(runs, depth=0):
    """Each step starts two processes that carry on after SIGTERM, one outside its group, and the next run."""
    script = f"echo step {depth} $$; ./stubborn child {depth} & setsid ./stubborn child {depth} & "
    if depth + 1 < len(runs):
        inner = shlex.join([PROGRAM, *arguments(runs, depth + 1)])
        script += f"{runs[depth + 1].prefix} {inner} & echo run {depth + 1} $!; "
    return ["run", "--grace", f"{int(runs[depth].grace * 1000)}ms", runs[depth].fact, "--", "sh", "-c", script + "wait"]


def inflict(event, runs, pids):
    if event.what == "a lapse":
        report(runs[event.depth].fact, "false")
    elif event.what == "its own end":
        try:
            os.kill(*pids["step", event.depth], signal.SIGUSR1)
        except ProcessLookupError:
            pass  # An outer run has stopped it already.
    elif event.what != "nothing":
        os.kill(*pids["run", event.depth], signal.Signals[event.what])


def observe(runner, watched, began):
    """Returns when each process had a SIGTERM, and when it was gone."""
    sigterms, ends = defaultdict(list), {}
    while len(ends) < len(watched) and uptime() < began + 6:
        time.sleep(0.02)
        ends |= {pid: uptime() - began for pid in watched if pid not in ends and are_gone([pid])}
        while select.select([runner.stdout], [], [], 0)[0] and (line := runner.stdout.readline()):
            sigterms[int(line.removeprefix(b"TERM "))].append(uptime() - began)
    return sigterms, ends


def fault_in(number):
    time.sleep(number % 15 * 0.05)
    runs, events = draw(number)
    for run in runs:
        report(run.fact, "true")
    with holds(*arguments(runs), bufsize=0) as runner, ThreadPoolExecutor(1) as pool:
        pids = defaultdict(list, {("run", 0): [runner.pid]})
        for _ in range(4 * len(runs) - 1):
            kind, depth, pid = runner.stdout.readline().decode().split()
            pids[kind, int(depth)].append(int(pid))
        depths = {pid: depth for depth in range(len(runs)) for pid in pids["child", depth]}
        began = uptime()
        observed = pool.submit(observe, runner, depths, began)
        happened = []
        for event in events:
            sleep_until(began + event.time)
            happened.append(event._replace(time=uptime() - began))
            inflict(event, runs, pids)
        if runner.wait(10) not in [-signal.SIGHUP, -signal.SIGKILL] and not are_gone(sum(pids.values(), [])):
            return "the outer run returned too soon"
        sigterms, ends = observed.result()

    for pid, depth in depths.items():
        if len(sigterms[pid]) != 1:
            return f"{len(sigterms[pid])} SIGTERMs at depth {depth}"
        if not 0 <= sigterms[pid][0] - sigterm_time(happened, depth) < 0.5:
            return f"SIGTERM at {sigterms[pid][0]:.2f} s at depth {depth}"
        if not 0 <= ends.get(pid, math.inf) - kill_time(runs, happened, depth) < 0.7:
            return f"gone at {ends.get(pid, math.inf):.2f} s at depth {depth}"


wait_for_other_loads()
signal.signal(signal.SIGHUP, signal.SIG_DFL)  # Under nohup, the runs would ignore it.
with fresh_daemon(), ThreadPoolExecutor(15) as nests:
    results = list(nests.map(fault_in, range(60)))
faults = [f"{fault}: {draw(number)}" for number, fault in enumerate(results) if fault]
assert not faults, "\n".join([f"{len(faults)} of {len(results)}", *faults])
