"""What the scripts share."""
import time


def uptime():
    return time.clock_gettime(time.CLOCK_BOOTTIME)


def stamp(moment):
    return f"{int(moment * 1e6)}us"


def stamped(requests):
    """Puts the time in place of each SENT."""
    return requests.replace("SENT", stamp(uptime())).encode()
