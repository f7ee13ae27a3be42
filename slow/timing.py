"""What the scripts in this folder use to time a run."""
import math
import os
import subprocess
import time


def measure(arguments, runs=5, enough_seconds=math.inf):
    """Returns the best time and the most bytes of several runs, with the output thrown away.

    It makes fewer runs if they've already taken `enough_seconds` between them.
    """
    times, peaks = [], []
    while len(times) < runs and sum(times) < enough_seconds:
        start = time.monotonic()
        child = subprocess.Popen(arguments, stdout=subprocess.DEVNULL)
        _, status, usage = os.wait4(child.pid, 0)
        assert os.waitstatus_to_exitcode(status) in (0, 1), (arguments, status)
        times.append(time.monotonic() - start)
        peaks.append(usage.ru_maxrss * 1024)
    return min(times), max(peaks)
