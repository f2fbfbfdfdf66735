#!/usr/bin/env python3
"""Checks the warning that a pause can damage a detector's work, and the remedy that it gives."""
import os
import subprocess
import sys
import time

from harness import Convoy, Detector, scenario, sparse_file, start

MIB = 1 << 20
sparse_file("strip")

# It doesn't finish a write that's cut short.
COPIER = """
import os
with open("/proc/self/comm", "w") as comm:
    comm.write("cloud")
strip = os.open("strip", os.O_RDONLY)
os.lseek(strip, 600 << 20, os.SEEK_SET)
for _ in range(300):
    os.write(1, os.read(strip, 1 << 20))
"""


@scenario
def the_readme_warns_before_its_first_example():
    with open(os.path.join(os.path.dirname(__file__), "..", "README.md")) as file:
        readme = file.read()
    assert "need no changes" not in readme
    opening = readme.partition("\n    ")[0]
    for words in ["cut a write short", "make a wait fail", "lost silently", "--allowance NAME=0s"]:
        assert words in opening, words


@scenario
def a_spared_detector_loses_none_of_its_output():
    convoy = Convoy("strip --allowance cloud=0s")
    crop = Detector("crop", "strip", 246)
    crop.tell(f"seek {340 * MIB}")
    cloud = start([sys.executable, "-c", COPIER], stdout=subprocess.PIPE, start_new_session=True)
    total = 0
    while block := cloud.stdout.read(MIB // 4):
        total += len(block)
        time.sleep(0.015)
    assert total == 314_572_800 and cloud.wait() == 0
    assert f"cloud[{cloud.pid}] joins group" in convoy.report() and "is paused" not in convoy.report()
