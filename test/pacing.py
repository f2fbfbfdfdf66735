#!/usr/bin/env python3
"""Checks the spec's rules on real processes."""
import os
import time

from harness import Convoy, Detector, is_stopped, scenario, sparse_file, wait_until

MIB = 1 << 20
for name in ["strip", "twin"]:
    sparse_file(name)
os.link("strip", "alias")


@scenario
def leaders_are_held_and_only_readers_of_the_same_file_are_grouped():
    leader, stranger = Detector("cloud", "alias", 300), Detector("water", "twin", 300)
    rear = Detector("crop", "strip", 200)
    convoy = Convoy("strip twin --lead 4M --reach 64M")
    convoy.wait_for(f"{leader.label} resumes")
    time.sleep(4)  # Left alone, the leader would gain 20 MiB in this time.
    assert leader.offset() - rear.offset() < 8 * MIB
    assert convoy.group_of(rear) == convoy.group_of(leader) != convoy.group_of(stranger)
    convoy.stop()
    assert leader.stops > 0 and not is_stopped(leader.pid)
    assert rear.stops == 0 and stranger.stops == 0


@scenario
def a_leader_is_held_no_longer_than_its_allowance():
    rear, leader = Detector("crop", "strip", 200), Detector("cloud", "strip", 300)
    leader.tell(f"seek {100 * MIB}")
    convoy = Convoy("strip --lead 4M --reach 256M --allowance 1s --max-pause 300ms")
    convoy.wait_for(f"{leader.label} has used up its allowance")
    time.sleep(1)
    convoy.stop()
    # The margin is for this script's own clock, which is read late on a busy machine.
    assert 0.8 < leader.held < 1.1, leader.held
    assert rear.stops == 0


@scenario
def readers_leave_when_they_seek_backward_stall_or_change_files():
    steady, seeker, staller, mover = (Detector(name, "strip", 100) for name in "abcd")
    convoy = Convoy("strip twin --stall 1s")
    convoy.wait_for_group(steady, seeker, staller, mover)
    group = convoy.group_of(steady)
    seeker.tell("seek 0")
    staller.tell("sleep 60000")
    mover.tell("open twin")
    convoy.wait_for(f"{seeker.label} leaves group {group}: it sought backward")
    convoy.wait_for(f"{staller.label} leaves group {group}: it stalled")
    convoy.wait_for(f"{mover.label} leaves group {group}: it changed files")
    assert convoy.group_of(steady) == group


@scenario
def a_leader_isnt_held_for_a_reader_that_moved_on_and_left_the_file_open():
    rear, leader = Detector("crop", "strip", 100), Detector("cloud", "strip", 100)
    leader.jump_ahead()
    convoy = Convoy("strip twin --stall 1h --allowance 1h --max-pause 1h")
    convoy.wait_for(f"{leader.label} is paused")
    group = convoy.group_of(leader)
    rear.tell("also-open twin")
    convoy.wait_for(f"{rear.label} leaves group {group}: it changed files")
    assert not is_stopped(leader.pid)
    convoy.wait_for(" on twin")


@scenario
def slow_readers_form_another_group_and_convoy_ends_with_the_last_reader():
    fast, *slow = (Detector(name, "strip", 100) for name in "abc")
    convoy = Convoy("strip --patience 1s --until-done")
    convoy.wait_for_group(fast, *slow)
    for reader in slow:
        reader.tell("sleep 150")
    for reader in slow:
        convoy.wait_for(f"{reader.label} leaves group {convoy.group_of(fast)}: it's persistently slow")
    convoy.wait_for_group(*slow)
    assert convoy.group_of(fast) != convoy.group_of(slow[0])

    for reader in [fast, *slow]:
        assert convoy.process.poll() is None
        reader.process.stdin.close()
        time.sleep(0.2)
    assert convoy.process.wait(10) == 0


@scenario
def a_much_slower_reader_is_waited_for_if_the_operator_says_so():
    rear, leader = Detector("crop", "strip", 100), Detector("cloud", "strip", 1000)
    convoy = Convoy("strip --slow 1 --lead 4M")
    convoy.wait_for_group(rear, leader)
    convoy.wait_for(f"{leader.label} is paused")


@scenario
def a_reader_whose_offset_never_moves_is_measured_and_waited_for():
    with open("strip", "rb") as strip:
        convoy = Convoy(f"strip --pid {os.getpid()} --until-done --status 100ms")
        convoy.wait_for("from storage")
        os.pread(strip.fileno(), 64 * MIB, 0)
        convoy.wait_for(" MiB read")
        assert convoy.process.poll() is None
    assert convoy.process.wait(10) == 0
    assert "its offset was never seen to advance" in convoy.report()


@scenario
def a_leader_is_paced_after_its_main_thread_has_ended():
    rear, leader = Detector("crop", "strip", 100), Detector("cloud", "strip", 100)
    convoy = Convoy("strip")
    convoy.wait_for_group(rear, leader)
    leader.tell("hand over")
    wait_until(lambda: not os.path.exists(f"/proc/{leader.pid}/fd/3"), "the main thread to end")
    leader.tell(f"seek {900 * MIB}")
    convoy.wait_for(f"{leader.label} resumes")
    assert leader.stops > 0 and "it exited" not in convoy.report()
