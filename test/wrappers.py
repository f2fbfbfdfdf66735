#!/usr/bin/env python3
"""Checks who's paced when a wrapper, or several readers, have one descriptor."""
import sys
import time

from harness import Convoy, Detector, Family, scenario, sparse_file, start_group

sparse_file("strip")

READ_INPUT = "import os, time\nwhile os.read(0, 410 << 10): time.sleep(0.02)"
SPLICE_INPUT = "import os, time\nr, w = os.pipe(); null = os.open(os.devnull, os.O_WRONLY)\n" + (
    "while os.splice(r, null, os.splice(0, w, 64 << 10)): time.sleep(0.003)"
)


def start_on_strip(command):
    with open("strip", "rb") as strip:
        return start_group(command, stdin=strip)


def wrapped_reader():
    return start_on_strip(["timeout", "100", sys.executable, "-c", READ_INPUT])


@scenario
def a_wrapper_isnt_paused_and_gets_nobody_split_off():
    convoy = Convoy("strip --lead 8M --reach 32M --allowance 1s+20% --allowance water=1m")
    Detector("crop", "strip", 246), Detector("water", "strip", 328)
    wrapper = wrapped_reader()
    convoy.wait_for("it's out of reach")
    convoy.stop()
    assert wrapper.pid not in convoy.pids_that("joins") | convoy.pids_that("is paused")
    assert f"timeout[{wrapper.pid}] in all: 0 pauses" in convoy.report()
    assert convoy.report().count("it only shared another process's descriptor") == 1
    assert "has used up" in convoy.report() and "persistently slow" not in convoy.report()


@scenario
def nor_is_one_that_is_listed_without_its_reader():
    crop, wrapper = Detector("crop", "strip", 246), wrapped_reader()
    convoy = Convoy(f"strip --lead 8M --pid {crop.pid} --pid {wrapper.pid}")
    time.sleep(3)
    assert convoy.pids_that("joins") == {crop.pid}


@scenario
def a_lone_reader_is_paced_though_linux_doesnt_count_its_reads():
    Detector("crop", "strip", 100)
    reader = start_on_strip([sys.executable, "-c", SPLICE_INPUT])
    Convoy("strip --lead 4M --slow 10").wait_for(f"[{reader.pid}] is paused")


for shape in ["shared", "apart"]:

    @scenario
    def processes_that_each_read_are_each_paced():
        convoy = Convoy("strip --lead 8M --reach 32M")
        crop, cloud = Detector("crop", "strip", 246), Family(shape, readers=2)
        time.sleep(8)
        assert convoy.pids_that("is paused") == cloud.readers, shape
        assert convoy.pids_that(f"joins group {convoy.group_of(crop)} ") == cloud.readers | {crop.pid}, shape
        assert "leaves" not in convoy.report()
