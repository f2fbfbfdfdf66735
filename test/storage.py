#!/usr/bin/env python3
"""Checks that pacing saves trips to a real disk, and that the report's measurements are right."""
import os
import re
import resource
import sys

from harness import Convoy, Detector, scenario

MIB = 1 << 20
SIZE_MIB, CACHE_MIB = 160, 16

with open("strip", "wb") as strip:
    for _ in range(SIZE_MIB):
        strip.write(os.urandom(MIB))
    strip.flush()
    os.fsync(strip.fileno())


def scan(allowance):
    """Runs three detectors over a cold file, and returns the MiB that they read from storage."""
    with open("strip", "rb") as strip:
        os.posix_fadvise(strip.fileno(), 0, 0, os.POSIX_FADV_DONTNEED)
    blocks_before = resource.getrusage(resource.RUSAGE_CHILDREN).ru_inblock

    convoy = Convoy(f"strip --lead 4M --reach 32M --allowance {allowance} --status 1s --until-done")
    pace = {"crop": 30, "water": 24, "cloud": 18}
    detectors = [Detector(name, "strip", 512, sleep, CACHE_MIB) for name, sleep in pace.items()]
    for detector in detectors:
        assert detector.process.wait(90) == 0
    actual = (resource.getrusage(resource.RUSAGE_CHILDREN).ru_inblock - blocks_before) * 512 / MIB
    assert convoy.process.wait(10) == 0

    if actual < SIZE_MIB:
        with open(os.environ["SKIP_FILE"], "w") as skip:
            skip.write("reads in this folder don't reach a disk")
        sys.exit(0)

    # Convoy misses what's read before it finds a reader.
    total = re.search(r"total: 3 readers, .* ([\d.]+) MiB read, ([\d.]+) MiB from storage", convoy.report())
    assert 0.8 * 3 * SIZE_MIB < float(total[1]) <= 3 * SIZE_MIB
    assert 0.8 * actual < float(total[2]) <= actual + 0.1, actual
    assert re.search(r"group \d+ on strip: \w+\[\d+\] at .*\n.* so far: 3 readers", convoy.report())
    return actual


@scenario
def pacing_shares_one_trip_through_the_cache():
    unpaced, paced = scan(allowance="0s"), scan(allowance="60s")
    print(f"from storage: {unpaced:.0f} MiB unpaced, {paced:.0f} MiB paced")
    assert paced < 1.2 * SIZE_MIB and unpaced > 1.5 * SIZE_MIB
