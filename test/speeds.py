#!/usr/bin/env python3
"""Checks the speeds of real readers that sleep. src/fleet.tests has the same cases at full length."""
import re
import time

from harness import Convoy, Detector, scenario, sparse_file

for name in ["strip", "twin"]:
    sparse_file(name)


def speeds(report, detector):
    """What each listing gives, in MiB/s."""
    return [float(speed) for speed in re.findall(rf"\[{detector.pid}\] at [^(]*\(([\d.]+) MiB/s", report)]


def in_batches(path):
    """It reads 19 MiB/s in all."""
    water = Detector("water", path, 1024, sleep_ms=5)
    water.tell("rest 32,1500")
    return water


@scenario
def a_reader_that_works_in_batches_is_grouped_by_its_whole_speed():
    convoy = Convoy("strip twin --status 200ms")
    outrun, cloud = in_batches("strip"), Detector("cloud", "strip", 1434)
    matched, crop = in_batches("twin"), Detector("crop", "twin", 389)
    time.sleep(10)
    settled = len(convoy.report())
    assert convoy.group_of(outrun) != convoy.group_of(cloud)
    assert convoy.group_of(matched) == convoy.group_of(crop)

    time.sleep(10)
    report = convoy.report()[settled:]
    assert "leaves" not in report and "joins" not in report
    for water in [outrun, matched]:
        assert 13 <= min(speeds(report, water)) and max(speeds(report, water)) <= 26
    assert cloud.held < 5, cloud.held


@scenario
def pausing_a_leader_that_sleeps_doesnt_make_it_seem_faster():
    crop, cloud = (Detector(name, "strip", 1229, sleep_ms=100) for name in ["crop", "cloud"])
    cloud.jump_ahead()
    cloud.tell("timer on")
    convoy = Convoy("strip --status 200ms")
    time.sleep(12)
    report = convoy.report()
    assert "leaves" not in report and cloud.held > 8
    for reader in [crop, cloud]:
        assert 9 <= min(speeds(report, reader)) and max(speeds(report, reader)) <= 16
