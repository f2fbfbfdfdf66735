#!/usr/bin/env python3
"""Checks that only one convoy at a time watches a file."""
import itertools
import os
import re
import subprocess

from harness import Convoy, Detector, scenario, sparse_file, wait_until

for name in ["strip", "other"]:
    sparse_file(name)
os.link("strip", "alias")
numbers = itertools.count()


def rival(arguments):
    return Convoy(f"{arguments} --status 20ms", f"report{next(numbers)}", stderr=subprocess.PIPE, text=True)


def goes_on(convoy):
    wait_until(lambda: convoy.process.poll() is not None or "so far" in convoy.report(), "a start or a refusal")
    return convoy.process.poll() is None


def check_refusal(convoy, name):
    assert not goes_on(convoy), f"a second convoy is watching {name}"
    assert convoy.process.stderr.read() == f"convoy: {name} is already watched by another convoy\n"
    assert convoy.process.returncode == 1 and convoy.report() == ""


@scenario
def a_second_convoy_is_refused_and_the_first_carries_on():
    cloud, crop = Detector("cloud", "strip", 410), Detector("crop", "strip", 246)
    first = Convoy("strip --lead 8M --reach 32M --allowance 1s --until-done")
    first.wait_for_group(cloud, crop)
    check_refusal(rival("other alias"), "alias")
    assert goes_on(rival("other"))

    first.wait_for(f"{cloud.label} has used up its allowance")
    for detector in [cloud, crop]:
        detector.process.stdin.close()
    assert first.process.wait(10) == 0
    assert float(re.search(r"total: 2 readers, \d+ pauses \((.*?)s\)", first.report())[1]) <= 1
    # The margin is for this script's own clock, which is read late on a busy machine.
    assert cloud.held < 1.1, cloud.held
