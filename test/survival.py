#!/usr/bin/env python3
"""Checks that nobody is left paused, whatever happens to convoy or its guard."""
import os
import signal
import subprocess
import time

from harness import Convoy, Detector, is_stopped, scenario, sparse_file, wait_until

REQUESTS_TO_STOP = [signal.SIGINT, signal.SIGTERM, signal.SIGHUP, signal.SIGQUIT]
sparse_file("strip")


def hold_a_leader(max_pause, **options):
    """Returns once a leader is paused, so far ahead that the rear won't catch up."""
    rear, leader = Detector("crop", "strip", 100), Detector("cloud", "strip", 100)
    leader.jump_ahead()
    convoy = Convoy(f"strip --allowance 1h --max-pause {max_pause}", **options)
    wait_until(lambda: is_stopped(leader.pid), "a pause")
    return convoy, rear, leader


def guard_of(convoy):
    pid = convoy.process.pid
    with open(f"/proc/{pid}/task/{pid}/children") as children:
        return int(children.read())


def has_ended(pid):
    try:
        with open(f"/proc/{pid}/stat") as stat:
            return ") Z" in stat.read()
    except (FileNotFoundError, ProcessLookupError):
        return True


for request in REQUESTS_TO_STOP:

    @scenario
    def a_request_to_stop_releases_the_leader_and_prints_the_totals():
        convoy, _, leader = hold_a_leader("1h")
        for pid in [guard_of(convoy), convoy.process.pid]:
            os.kill(pid, request)
        assert convoy.process.wait(10) == 0 and not is_stopped(leader.pid)
        assert "convoy is stopping" in convoy.report()
        assert "total: 2 readers, 1 pause " in convoy.report()


@scenario
def the_guard_releases_the_leader_when_convoy_is_killed_and_then_ends():
    convoy, _, leader = hold_a_leader("1h")
    guard = guard_of(convoy)
    convoy.process.kill()
    wait_until(lambda: not is_stopped(leader.pid) and has_ended(guard), "the guard")


@scenario
def the_guard_outlasts_requests_to_stop_and_a_kill_of_convoys_whole_job():
    convoy, _, leader = hold_a_leader("1h", start_new_session=True)
    for request in REQUESTS_TO_STOP:
        os.kill(guard_of(convoy), request)
    os.killpg(convoy.process.pid, signal.SIGKILL)
    wait_until(lambda: not is_stopped(leader.pid), "the guard")


@scenario
def the_guard_forgets_a_pause_that_has_ended():
    convoy, rear, leader = hold_a_leader("1h")
    guard = guard_of(convoy)
    rear.process.kill()
    convoy.wait_for(f"{leader.label} resumes")
    leader.process.send_signal(signal.SIGSTOP)
    wait_until(lambda: is_stopped(leader.pid), "the stop")
    convoy.stop()
    wait_until(lambda: has_ended(guard), "the guard")
    assert is_stopped(leader.pid)


@scenario
def the_guard_ends_the_pause_on_time_when_convoy_is_frozen():
    convoy, _, leader = hold_a_leader("1s")
    convoy.process.send_signal(signal.SIGSTOP)
    time.sleep(3)
    assert not is_stopped(leader.pid) and 0.5 < leader.held < 1.2, leader.held
    convoy.process.send_signal(signal.SIGCONT)
    convoy.wait_for("resumes after 1.000s: time is up")


@scenario
def a_leader_that_ends_while_convoy_is_frozen_isnt_reported_as_held_all_that_time():
    convoy, _, leader = hold_a_leader("1s")
    convoy.process.send_signal(signal.SIGSTOP)
    wait_until(lambda: not is_stopped(leader.pid), "the guard")
    leader.process.kill()
    time.sleep(1)
    convoy.process.send_signal(signal.SIGCONT)
    convoy.wait_for(f"{leader.label} in all")
    assert f"{leader.label} in all: 1 pause (1.000s)" in convoy.report()


@scenario
def convoy_stops_pausing_when_its_guard_is_killed():
    convoy, _, leader = hold_a_leader("1s", stderr=subprocess.PIPE)
    os.kill(guard_of(convoy), signal.SIGKILL)
    assert convoy.process.wait(10) == 1 and not is_stopped(leader.pid)
    assert b"the guard process is gone" in convoy.process.stderr.read()
    assert "total: 2 readers, " in convoy.report()


@scenario
def the_leader_is_released_when_nobody_reads_the_report():
    convoy, _, leader = hold_a_leader("1h --status 100ms", stdout=subprocess.PIPE, stderr=subprocess.PIPE)
    convoy.process.stdout.close()
    assert convoy.process.wait(10) == 1 and not is_stopped(leader.pid)


@scenario
def a_paused_leader_goes_on_when_the_rear_dies():
    convoy, rear, leader = hold_a_leader("1h")
    rear.process.kill()
    wait_until(lambda: not is_stopped(leader.pid), "the release")


@scenario
def a_leader_that_someone_else_stopped_stays_stopped():
    rear, leader = Detector("crop", "strip", 100), Detector("cloud", "strip", 100)
    convoy = Convoy("strip --lead 100M")
    convoy.wait_for_group(rear, leader)
    convoy.process.send_signal(signal.SIGSTOP)  # So that it sees the lead and the stop together.
    leader.jump_ahead()
    leader.process.send_signal(signal.SIGSTOP)
    wait_until(lambda: is_stopped(leader.pid), "the stop")
    convoy.process.send_signal(signal.SIGCONT)
    convoy.wait_for(f"{leader.label} leaves group")
    convoy.stop()
    assert is_stopped(leader.pid) and "is paused" not in convoy.report()


@scenario
def a_terminals_foreground_job_is_grouped_but_not_paused():
    _, terminal = os.openpty()
    rear, leader = Detector("crop", "strip", 100), Detector("cloud", "strip", 100, terminal=terminal)
    leader.jump_ahead()
    convoy = Convoy("strip --status 200ms")
    convoy.wait_for_group(rear, leader)
    convoy.wait_for("a foreground job")
    convoy.stop()
    assert leader.stops == 0
