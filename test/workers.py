#!/usr/bin/env python3
"""Checks that a detector isn't held through workers that never read the strip."""
import re
import time

from harness import Convoy, Detector, Family, scenario, sparse_file

sparse_file("strip")


def pace(cloud, allowance):
    """Runs cloud to its end beside crop, and returns who was paused and how long for in all."""
    crop = Detector("crop", "strip", 100)
    convoy = Convoy(f"strip --lead 8M --reach 200M --slow 10 --allowance {allowance}")
    assert cloud.process.wait(40) == 0
    convoy.stop()
    assert convoy.pids_that("joins") == cloud.readers | {crop.pid}
    return convoy.pids_that("is paused"), float(re.search(r"total: .*\(([\d.]+)s\)", convoy.report())[1])


for shape in ["number", "tile"]:

    @scenario
    def only_the_reading_process_is_paused():
        cloud = Family(shape, tiles=400)
        paused, held = pace(cloud, "cloud=1s")
        # The margin is for pauses that end late on a busy machine.
        assert paused == cloud.readers and 0.9 < held < 1.1, (shape, paused, held)


@scenario
def it_is_only_slowed_by_what_it_earns():
    cloud = Family("number", tiles=300)
    paused, held = pace(cloud, "cloud=1s+20%")
    assert paused == cloud.readers and 1.1 < held < 1.1 + 0.2 * (time.monotonic() - cloud.started - held), held


@scenario
def sparing_the_reading_process_spares_the_detector():
    cloud = Family("tile", tiles=200, tiles_per_worker=200)
    assert pace(cloud, f"{cloud.process.pid}=0s") == (set(), 0)
