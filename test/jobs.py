#!/usr/bin/env python3
"""Checks that convoy doesn't get a real shell's jobs killed."""
import time

from harness import Convoy, Prompt, ShellDetector, is_stopped, scenario, sparse_file

sparse_file("strip")


def start_at_prompt(line, script=""):
    """Cloud reads at 20 MiB/s, and crop at 12."""
    cloud, crop = ShellDetector("cloud", "strip", 410), ShellDetector("crop", "strip", 246)
    with open("start.sh", "w") as file:
        file.write(script.format(cloud=cloud.command, crop=crop.command))
    prompt = Prompt()
    prompt.type(line.format(cloud=cloud.command, crop=crop.command))
    for detector in [cloud, crop]:
        detector.wait_for_start()
    return prompt, cloud, crop


def sees_a_stop(*detectors, seconds=3):
    deadline = time.monotonic() + seconds
    while time.monotonic() < deadline:
        if any(is_stopped(detector.pid) for detector in detectors):
            return True
        time.sleep(0.002)
    return False


@scenario
def detectors_outlive_the_script_that_started_them():
    prompt, cloud, crop = start_at_prompt("sh start.sh &", script="{cloud} & {crop} & wait")
    Convoy("strip --lead 8M --reach 32M")
    was_stopped = sees_a_stop(cloud, crop)
    prompt.type("kill $!")  # This ends the script alone.
    for detector in [cloud, crop]:
        detector.run_to_end()
    assert not was_stopped


@scenario
def detectors_under_nohup_outlive_their_terminal():
    prompt, cloud, crop = start_at_prompt("nohup {cloud} & nohup {crop} &")
    Convoy("strip --lead 8M --reach 32M")
    was_stopped = sees_a_stop(cloud, crop)
    prompt.close_terminal()
    for detector in [cloud, crop]:
        detector.run_to_end()
    assert not was_stopped
