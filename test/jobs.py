#!/usr/bin/env python3
"""Checks that convoy doesn't get a real shell's jobs killed."""
import time

from harness import Convoy, Prompt, ShellDetector, is_stopped, scenario, sparse_file

JOB_LINE = " is a shell's job, and won't be paused: start it with setsid, or give --pause-jobs\n"
JOB_MARK = ", a job that won't be paused)"
sparse_file("strip")


def start_at_prompt(line, script=""):
    """Cloud reads at 20 MiB/s, and crop at 12."""
    cloud, crop = ShellDetector("cloud", "strip", 410), ShellDetector("crop", "strip", 246)
    with open("start.sh", "w") as file:
        file.write(script.format(cloud=cloud.command, crop=crop.command))
    prompt = Prompt()
    prompt.type(line.format(cloud=cloud.command, crop=crop.command))
    for detector in [cloud, crop]:
        detector.wait_for_start()
    return prompt, cloud, crop


def sees_a_stop(*detectors, seconds=3):
    deadline = time.monotonic() + seconds
    while time.monotonic() < deadline:
        if any(is_stopped(detector.pid) for detector in detectors):
            return True
        time.sleep(0.002)
    return False


@scenario
def detectors_outlive_the_script_that_started_them():
    prompt, cloud, crop = start_at_prompt("sh start.sh &", script="{cloud} & {crop} & wait")
    convoy = Convoy("strip --lead 8M --reach 32M")
    was_stopped = sees_a_stop(cloud, crop)
    convoy.wait_for(cloud.label + JOB_LINE)
    prompt.type("kill $!")  # This ends the script alone.
    for detector in [cloud, crop]:
        detector.run_to_end()
    assert not was_stopped and convoy.report().count(JOB_LINE) == 1


@scenario
def a_job_is_paced_once_its_script_has_gone():
    # Cloud's own parent exits at once, so it's only tied through another member of its group.
    prompt, cloud, _ = start_at_prompt("sh start.sh &", script="({cloud} &); {crop} & wait")
    convoy = Convoy("strip --lead 8M --reach 256M")
    convoy.wait_for(cloud.label + JOB_LINE)
    assert "is paused" not in convoy.report()
    prompt.type("kill $!")
    assert sees_a_stop(cloud, seconds=5)
    cloud.run_to_end()


@scenario
def detectors_under_nohup_outlive_their_terminal():
    prompt, cloud, crop = start_at_prompt("nohup {cloud} & nohup {crop} &")
    Convoy("strip --lead 8M --reach 32M")
    was_stopped = sees_a_stop(cloud, crop)
    prompt.close_terminal()
    for detector in [cloud, crop]:
        detector.run_to_end()
    assert not was_stopped


@scenario
def a_leader_under_setsid_is_paused_for_a_job():
    prompt, cloud, crop = start_at_prompt("setsid {cloud} & {crop} &")
    convoy = Convoy("strip --lead 8M --reach 32M --status 200ms")
    convoy.wait_for_group(cloud, crop)
    convoy.wait_for(f"{JOB_MARK}, {cloud.label}")
    assert sees_a_stop(cloud, seconds=20) and JOB_LINE not in convoy.report()
    prompt.close_terminal()
    cloud.run_to_end()


for option in ["", "--pause-jobs"]:

    @scenario
    def a_foreground_job_keeps_its_own_mark_and_gets_no_line():
        _, cloud, crop = start_at_prompt("{crop} & {cloud}")
        convoy = Convoy(f"strip --lead 8M --reach 32M --status 200ms {option}")
        assert not sees_a_stop(cloud, crop)
        convoy.wait_for(", a foreground job that can't be paused)")
        assert JOB_LINE not in convoy.report()


@scenario
def a_job_is_paused_if_the_operator_says_so():
    _, cloud, _ = start_at_prompt("{cloud} & {crop} &")
    convoy = Convoy("strip --lead 8M --reach 32M --status 200ms --pause-jobs")
    assert sees_a_stop(cloud, seconds=20) and "won't be paused" not in convoy.report()


@scenario
def listing_a_job_isnt_saying_so():
    _, cloud, crop = start_at_prompt("{cloud} & {crop} &")
    convoy = Convoy(f"strip --lead 8M --reach 32M --pid {cloud.pid} --pid {crop.pid}")
    assert not sees_a_stop(cloud, crop)
    convoy.wait_for(cloud.label + JOB_LINE)
