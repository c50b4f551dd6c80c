"""Stops steps in every way, and disturbs each grace in every way."""
import itertools
import os
import signal
import time
from concurrent.futures import ThreadPoolExecutor

from helpers import sleep_until, uptime
from running import are_gone, fresh_daemon, holds, report, sigterm_line

# The step's own process ends at SIGTERM or at the end of its input. One child leaves its group.
STEP = "./stubborn & setsid ./stubborn & read _"

SIGNALS = ["SIGTERM", "SIGINT", "SIGHUP", "SIGKILL"]
CAUSES = ["a lapse", "its own end", *SIGNALS]
DISTURBANCES = ["nothing", "a lapse", "SIGSTOP", *SIGNALS]


def inflict(event, runner, fact):
    if event == "a lapse":
        report(fact, "false")
    elif event == "its own end":
        runner.stdin.close()
    elif event != "nothing":
        os.killpg(runner.pid, signal.Signals[event])


def fault_in(number, cause, disturbance, grace):
    time.sleep(number * 0.05)
    fact = f"f{number}"
    report(fact, "true")
    with holds("run", "--grace", f"{grace}s", fact, "--", "sh", "-c", STEP, start_new_session=True) as runner:
        pids = [int(runner.stdout.readline()) for _ in range(2)]
        began = uptime()
        inflict(cause, runner, fact)
        time.sleep(1)
        inflict(disturbance, runner, fact)
        sleep_until(began + grace - 0.4)
        if any(are_gone([pid]) for pid in pids):
            return "cut short"
        if not are_gone(pids, within=1.1):
            return "outlasted it"
        runner.kill()
        if sorted(runner.stdout) != sorted(map(sigterm_line, pids)):
            return "not one SIGTERM each"


def each_gets_one_sigterm_and_its_grace(grace):
    cases = list(itertools.product(CAUSES, DISTURBANCES))
    with fresh_daemon(), ThreadPoolExecutor(len(cases)) as pool:
        runs = {case: pool.submit(fault_in, number, *case, grace) for number, case in enumerate(cases)}
        faults = {case: run.result() for case, run in runs.items() if run.result()}
    assert not faults, f"{len(faults)} of {len(cases)}: {faults}"
