#!/usr/bin/env python3
"""Runs real steps under the built `holds run`."""
import os
import signal
import subprocess
import sys
import time
from pathlib import Path

from helpers import uptime, wait_for_other_loads
from running import are_gone, ending, fresh_daemon, holds, read_pids, report

SLEEPS = "sleep 30 & echo $$ $!; wait"
ESCAPES = "trap '' TERM; setsid sleep 30 & echo $$ $!"
REPORTS_AND_EXITS = """
import os, socket, time
connection = socket.socket(socket.AF_UNIX)
connection.connect("holds.sock")
connection.send(b"report a false 10m %dus\\n" % (time.clock_gettime_ns(time.CLOCK_BOOTTIME) // 1000))
os._exit(0)
"""


def run(*arguments, **options):
    with holds("run", *arguments, **options) as runner:
        return ending(runner)


def shell(script, *arguments, **options):
    return holds("run", *arguments, "--", "sh", "-c", script, **options)


def has_the_callers_streams_and_variables(_):
    command = ["sh", "-c", 'cat; echo "$1 $X"; sleep 2', "sh", "--grace b"]
    with holds("run", "--timeout", "2s", "a held for 1s", "--", *command, env=os.environ | {"X": "7"}) as runner:
        runner.stdin.write(b"hi\n")
        runner.stdin.close()
        time.sleep(2)
        report("a", "true")
        assert runner.stdout.read() == b"hi\n--grace b 7\n"
        assert runner.stderr.read() == b"waiting a=holding:1s\nreleased\n" and runner.wait() == 0


def passes_everything_on_exactly(_):
    variables = {b"PATH": b"/usr/bin:/bin", b"STET_EXAMPLE": b"1", b"RAW": b"\xff", b"EMPTY": b""}
    code, output, _ = run("--socket", "holds.sock", "a", "--", "env", env=variables)
    assert code == 0 and dict(line.split(b"=") for line in output.splitlines()) == variables, output

    words = [b"", b"--", b"--help", b"--socket", b"other.sock", b"\xff"]
    for options in [[], ["--socket", "holds.sock"]]:
        assert run(*options, "a", "--", "printf", "%s\n", *words) == (0, b"\n".join(words) + b"\n", b"released\n")
    assert run("a", "--", "pwd")[1].decode() == os.getcwd() + "\n"


def has_the_callers_other_descriptors(_):
    script = """"$PROGRAM" run a -- sh -c 'echo hi >&3' 3>out"""
    result = subprocess.run(script, shell=True, capture_output=True, timeout=60)
    assert (result.returncode, result.stdout, result.stderr) == (0, b"", b"released\n")
    assert Path("out").read_text() == "hi\n"


def refusals_and_failures(_):
    assert run("--timeout", "1s", "b", "--", "touch", "started")[0] == 1 and not os.path.exists("started")
    for arguments in [["no-such-program"], ["./no-such-program"], [""], []]:
        assert run("b", "--", *arguments)[0] == 2
    assert run("--while", "all(", "b", "--", "true")[0] == 2
    assert run("a", "--", "sh", "-c", "exit 1") == (5, b"", b"released\nstep failed 1\n")
    assert run("a", "--", "sh", "-c", "kill -9 $$") == (5, b"", b"released\nstep failed 137\n")
    Path("notes").touch()
    assert run("a", "--", "./notes") == (5, b"", b"released\nstep failed access is denied\n")


def a_lapse_lets_the_step_make_safe(_):
    report("storm", "false")
    with shell(f'trap "echo safe; exit 0" TERM; {SLEEPS}', "all(a, not storm)") as runner:
        pids = read_pids(runner)
        report("storm", "true")
        assert are_gone(pids, within=0.5) and runner.wait(1) == 4
        assert ending(runner) == (4, b"safe\n", b"released\nlapsed storm=true\n")


def an_expiry_kills_what_escaped(_):
    began = uptime()
    report("a", "true", "2s")
    with shell(f"{ESCAPES}; wait", "--grace", "1s", "a") as runner:
        pids = read_pids(runner)
        assert runner.wait(10) == 4 and are_gone(pids) and 3 <= uptime() - began < 3.5
        assert runner.stderr.read() == b"released\nlapsed a=unknown\n"


def a_frozen_process_does_not_sit_out_the_grace(_):
    with shell("setsid sleep 30 & sleep 0.2; kill -STOP $!; wait", "--grace", "10s", "a") as runner:
        time.sleep(1)
        began = uptime()
        report("a", "false")
        assert ending(runner) == (4, b"", b"released\nlapsed a=false\n") and uptime() - began < 1


def leftovers_are_stopped_and_a_later_lapse_is_ignored(_):
    began = uptime()
    with shell(ESCAPES, "--grace", "2s", "a") as runner:
        pids = read_pids(runner)
        time.sleep(1)
        report("a", "false")
        assert runner.wait(10) == 0 and are_gone(pids) and 2 <= uptime() - began < 3


def a_step_runs_until_its_last_thread_ends(_):
    script = "import ctypes, threading, time; threading.Thread(target=time.sleep, args=[30]).start()\n"
    with holds("run", "a", "--", sys.executable, "-c", script + "ctypes.CDLL(None).pthread_exit(0)") as runner:
        assert runner.stderr.readline() == b"released\n"
        time.sleep(1)
        report("a", "false")
        assert runner.wait(1) == 4


def expect_downtime(begin):
    with shell(SLEEPS, "a") as runner:
        pids = read_pids(runner)
        begin()
        assert are_gone(pids, within=3)
        assert ending(runner) == (4, b"", b"released\nlapsed daemon down\n")


def the_daemon_is_killed(daemon):
    expect_downtime(daemon.kill)


def the_daemon_is_frozen(daemon):
    expect_downtime(lambda: daemon.send_signal(signal.SIGSTOP))


def the_socket_is_removed(_):
    expect_downtime(lambda: os.remove("holds.sock"))


def a_report_at_the_very_end_counts(_):
    for _ in range(20):
        report("a", "true")
        assert run("a", "--", sys.executable, "-c", REPORTS_AND_EXITS) == (4, b"", b"released\nlapsed a=false\n")


def signals_end_the_step(_):
    for script in [SLEEPS, f"{ESCAPES}; wait"]:
        for number, code in [(signal.SIGTERM, 143), (signal.SIGINT, -2), (signal.SIGKILL, -9)]:
            with shell(script, "--grace", "300ms", "a", start_new_session=True) as runner:
                pids = read_pids(runner)
                os.killpg(runner.pid, number)
                assert runner.wait(2) == code and are_gone(pids, within=2 if code == -9 else 0)


def a_frozen_run_catches_up(_):
    with shell(SLEEPS, "b") as runner:
        assert runner.stderr.readline() == b"waiting b=unknown\n"
        runner.send_signal(signal.SIGSTOP)
        for value in ["true", "false"]:
            report("b", value)
            time.sleep(0.2)
        runner.send_signal(signal.SIGCONT)
        assert next(line for line in runner.stderr if not line.startswith(b"holds: ")) == b"waiting b=false\n"

        report("b", "true")
        pids = read_pids(runner)
        runner.send_signal(signal.SIGSTOP)
        time.sleep(3)
        runner.send_signal(signal.SIGCONT)
        assert not are_gone(pids, within=0.5)

        runner.send_signal(signal.SIGSTOP)
        for value in ["false", "true"]:
            report("b", value)
        runner.send_signal(signal.SIGCONT)
        assert ending(runner) == (4, b"", b"released\nlapsed b=false\n") and are_gone(pids)


wait_for_other_loads()
for case in [
    has_the_callers_streams_and_variables,
    passes_everything_on_exactly,
    has_the_callers_other_descriptors,
    refusals_and_failures,
    a_lapse_lets_the_step_make_safe,
    an_expiry_kills_what_escaped,
    a_frozen_process_does_not_sit_out_the_grace,
    leftovers_are_stopped_and_a_later_lapse_is_ignored,
    a_step_runs_until_its_last_thread_ends,
    the_daemon_is_killed,
    the_daemon_is_frozen,
    the_socket_is_removed,
    a_report_at_the_very_end_counts,
    signals_end_the_step,
    a_frozen_run_catches_up,
]:
    with fresh_daemon() as daemon:
        case(daemon)
