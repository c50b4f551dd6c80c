"""Sends bursts of reports, and checks that they're accepted in time."""
import random

from helpers import uptime
from talking import report_at_once, stamp


def check_time(what, began):
    """A report has to be accepted within 2 s, whatever the load."""
    took = uptime() - began
    print(f"  {what} took {took:.2f} s", flush=True)
    assert took < 2, f"{what} took {took:.1f} s"


def burst(lines, teams=1, spacing=2e-6, is_in_order=True):
    """Sends the reports over one connection for each team, and returns when that was.

    Their SENTs are `spacing` apart, and end then. If that's None, each is the time of its write."""
    began = uptime()
    if spacing is not None:
        stamps = [stamp(began - age * spacing) for age in reversed(range(len(lines)))]
        if not is_in_order:
            random.Random(1).shuffle(stamps)
        lines = [line.replace("SENT", sent) for line, sent in zip(lines, stamps)]
    report_at_once(lines, teams)
    check_time("the burst", began)
    return began
