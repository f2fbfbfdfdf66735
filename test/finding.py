#!/usr/bin/env python3
"""Checks that readers are soon found on a busy machine, even with a long --interval."""
import os
import time

from harness import Convoy, Detector, scenario, sparse_file, start

sparse_file("strip")


@scenario
def readers_that_come_and_go_in_ten_looks_are_grouped():
    convoy = Convoy("strip --interval 1s --until-done")
    descriptors = [os.open(os.devnull, os.O_RDONLY) for _ in range(27)]
    for _ in range(100):
        start(["sleep", "60"], pass_fds=descriptors)
    time.sleep(3)

    started = time.monotonic()
    readers = [Detector("crop", "strip", 246), Detector("cloud", "strip", 410)]
    time.sleep(started + 5 - time.monotonic())
    assert all(convoy.group_of(reader) for reader in readers)

    time.sleep(5)
    for reader in readers:
        reader.process.kill()
    assert convoy.process.wait(4) == 0
    assert "total: 2 readers" in convoy.report()
