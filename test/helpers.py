"""The clock that the scripts go by, and how they share the machine."""
import fcntl
import os
import resource
import time


def uptime():
    return time.clock_gettime(time.CLOCK_BOOTTIME)


def sleep_until(moment):
    time.sleep(max(moment - uptime(), 0))


def wait_for_other_loads():
    """Scripts run side by side. Those that call this take turns, so that none times another's load."""
    fcntl.flock(os.open(__file__, os.O_RDONLY), fcntl.LOCK_EX)


def allow_many_connections():
    _, most = resource.getrlimit(resource.RLIMIT_NOFILE)
    resource.setrlimit(resource.RLIMIT_NOFILE, (most, most))
