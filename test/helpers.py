"""What the scripts share."""
import fcntl
import os
import time


def uptime():
    return time.clock_gettime(time.CLOCK_BOOTTIME)


def stamp(moment):
    return f"{int(moment * 1e6)}us"


def stamped(requests):
    """Puts the time in place of each SENT."""
    return requests.replace("SENT", stamp(uptime())).encode()


def wait_for_other_loads():
    """Scripts run side by side. Those that call this take turns, so that none times another's load."""
    fcntl.flock(os.open(__file__, os.O_RDONLY), fcntl.LOCK_EX)
