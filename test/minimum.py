#!/usr/bin/env python3
"""Checks --min-pause on real processes."""
import re

from harness import Convoy, Detector, scenario, sparse_file, wait_until

MIB = 1 << 20
sparse_file("strip")


def pauses(convoy, detector):
    """The length of each pause that has ended, and why it did."""
    found = re.findall(re.escape(detector.label) + r" resumes after ([\d.]+)s: (.*)\n", convoy.report())
    return [(float(length), why) for length, why in found]


@scenario
def pauses_that_would_last_about_a_second_are_drawn_out():
    cloud, crop = Detector("cloud", "strip", 410), Detector("crop", "strip", 246)
    convoy = Convoy("strip --lead 24M --reach 96M --max-pause 2s --min-pause 1250ms")
    for count in [1, 2]:
        wait_until(lambda: len(pauses(convoy, cloud)) >= count, "a pause to end")
    for length, why in pauses(convoy, cloud):
        assert length >= 1.25 and why == "the rear caught up"
    convoy.stop()
    # The margin is for this script's own clock, which is read late on a busy machine.
    assert cloud.held > 2.4, cloud.held
    assert crop.stops == 0 and "leaves" not in convoy.report()


@scenario
def a_leader_that_is_overtaken_doesnt_wait_for_the_minimum():
    rear, leader = Detector("crop", "strip", 100), Detector("cloud", "strip", 100)
    leader.jump_ahead()
    convoy = Convoy("strip --min-pause 30s --max-pause 1m")
    convoy.wait_for(f"{leader.label} is paused")
    rear.tell(f"seek {leader.offset() + MIB}")
    wait_until(lambda: pauses(convoy, leader), "the pause to end")
    length, why = pauses(convoy, leader)[0]
    assert length < 30 and why == "the rear caught up"
