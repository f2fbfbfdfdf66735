#!/usr/bin/env python3
"""Checks that convoy keeps to the processes and files that the operator named."""
import contextlib
import glob
import os
import subprocess
import threading
import time

from harness import Convoy, Detector, scenario, sparse_file

sparse_file("strip")


@scenario
def a_leader_that_isnt_listed_is_left_alone():
    rear, listed, left_out = (Detector(name, "strip", 100) for name in ["crop", "cloud", "water"])
    for leader in [listed, left_out]:
        leader.jump_ahead()
    convoy = Convoy(f"strip --pid {rear.pid} --pid {listed.pid}")
    convoy.wait_for(f"{listed.label} resumes")
    convoy.stop()
    assert left_out.stops == 0 and left_out.label not in convoy.report()


@scenario
def a_threads_id_is_refused():
    thread = threading.Thread(target=time.sleep, args=[60], daemon=True)
    thread.start()
    for option in [f"--pid {thread.native_id}", f"--allowance {thread.native_id}=1s"]:
        convoy = Convoy(f"strip {option}", stderr=subprocess.PIPE)
        assert convoy.process.wait(10) == 2
        assert b"is a thread" in convoy.process.stderr.read()


def has_open(pid, file):
    for link in glob.glob(f"/proc/{pid}/fd/*"):
        with contextlib.suppress(FileNotFoundError):  # It was closed since the listing.
            if os.path.samestat(os.stat(link), file):
                return True
    return False


@scenario
def a_deleted_file_is_held_open_so_that_no_other_is_taken_for_it():
    sparse_file("passing")
    original = os.stat("passing")
    convoy = Convoy("passing strip --status 100ms")
    convoy.wait_for("so far")
    os.remove("passing")
    sparse_file("passing")

    # Whether a free inode is reused is up to the file system, so this looks at the cause too.
    assert has_open(convoy.process.pid, original)

    stranger, reader = Detector("cloud", "passing", 100), Detector("crop", "strip", 100)
    convoy.wait_for_group(reader)
    convoy.stop()
    assert stranger.label not in convoy.report()


@scenario
def convoy_waits_for_a_reader_that_starts_just_before_the_last_one_ends():
    first = Detector("crop", "strip", 100)
    convoy = Convoy("strip --until-done")
    convoy.wait_for_group(first)
    second = Detector("cloud", "strip", 100)
    first.process.kill()
    convoy.wait_for_group(second)
    second.process.kill()
    assert convoy.process.wait(10) == 0
