"""Runs a command several times, and prints its times and its peak memory, with Python's.

Usage: python3 measure.py RUNS PROGRAM [ARGUMENT ...]
"""

import pathlib
import statistics
import subprocess
import sys
import tempfile
import time


def start(command):
    with tempfile.TemporaryFile() as output:
        return subprocess.Popen(command, stdout=output, stderr=subprocess.DEVNULL)


def seconds(command):
    began = time.perf_counter()
    if start(command).wait() != 0:
        sys.exit("the command failed")
    return time.perf_counter() - began


def kilobytes(pid):
    """Returns the memory of a process and all below it, counting shared pages once."""
    folder = pathlib.Path("/proc", str(pid))
    try:
        own = sum(int(line.split()[1]) for line in (folder / "smaps_rollup").open() if line.startswith("Pss:"))
        children = [child for file in folder.glob("task/*/children") for child in file.read_text().split()]
    except (FileNotFoundError, ProcessLookupError):  # It has just ended.
        return 0
    return own + sum(map(kilobytes, children))


def peak_megabytes(command):
    """This takes a run of its own, since looking at the memory slows the program."""
    process, peak = start(command), 0
    while process.poll() is None:
        peak = max(peak, kilobytes(process.pid))
        time.sleep(0.003)
    return peak / 1024


if __name__ == "__main__":
    runs, *command = sys.argv[1:]
    times = [seconds(command) for _ in range(int(runs))]
    print(f"median {statistics.median(times):.3f} s, best {min(times):.3f} s, peak {peak_megabytes(command):.0f} MB")
