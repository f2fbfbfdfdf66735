#!/usr/bin/env python3
"""Checks that convoy keeps to the processes and files that the operator named."""
import subprocess
import threading
import time

from harness import Convoy, Detector, scenario, sparse_file

sparse_file("strip")


@scenario
def a_leader_that_isnt_listed_is_left_alone():
    rear, listed, left_out = (Detector(name, "strip", 100) for name in ["crop", "cloud", "water"])
    for leader in [listed, left_out]:
        leader.jump_ahead()
    convoy = Convoy(f"strip --pid {rear.pid} --pid {listed.pid}")
    convoy.wait_for(f"{listed.label} resumes")
    convoy.stop()
    assert left_out.stops == 0 and left_out.label not in convoy.report()


@scenario
def a_threads_id_is_refused():
    thread = threading.Thread(target=time.sleep, args=[60], daemon=True)
    thread.start()
    convoy = Convoy(f"strip --pid {thread.native_id}", stderr=subprocess.PIPE)
    assert convoy.process.wait(10) == 2
    assert b"is a thread" in convoy.process.stderr.read()
