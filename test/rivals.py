#!/usr/bin/env python3
"""Checks that only one convoy at a time watches a file."""
import ctypes
import fcntl
import itertools
import os
import re
import select
import shutil
import signal
import subprocess

from harness import Convoy, Detector, is_stopped, scenario, sparse_file, wait_until

for name in ["strip", "other"]:
    sparse_file(name)
os.link("strip", "alias")
os.symlink("strip", "shortcut")
numbers = itertools.count()


def rival(arguments):
    return Convoy(f"{arguments} --status 20ms", f"report{next(numbers)}", stderr=subprocess.PIPE, text=True)


def goes_on(convoy):
    wait_until(lambda: convoy.process.poll() is not None or "so far" in convoy.report(), "a start or a refusal")
    return convoy.process.poll() is None


def check_refusal(convoy, name):
    assert not goes_on(convoy), f"a second convoy is watching {name}"
    assert convoy.process.stderr.read() == f"convoy: {name} is already watched by another convoy\n"
    assert convoy.process.returncode == 1 and convoy.report() == ""


@scenario
def a_second_convoy_is_refused_and_the_first_carries_on():
    cloud, crop = Detector("cloud", "strip", 410), Detector("crop", "strip", 246)
    first = Convoy("strip --lead 8M --reach 32M --allowance 1s --until-done")
    first.wait_for_group(cloud, crop)
    check_refusal(rival("other alias"), "alias")
    assert goes_on(rival("other"))

    first.wait_for(f"{cloud.label} has used up its allowance")
    for detector in [cloud, crop]:
        detector.process.stdin.close()
    assert first.process.wait(10) == 0
    assert float(re.search(r"total: 2 readers, \d+ pauses \((.*?)s\)", first.report())[1]) <= 1
    # The margin is for this script's own clock, which is read late on a busy machine.
    assert cloud.held < 1.1, cloud.held


def sees_an_opening(path, action):
    libc, in_open = ctypes.CDLL(None), 0x20
    with open(libc.inotify_init(), "rb") as events:
        assert libc.inotify_add_watch(events.fileno(), path.encode(), in_open) > 0
        action()
        return bool(select.select([events], [], [], 0)[0])


@scenario
def under_any_name_and_options_a_second_convoy_never_even_opens_the_file():
    assert goes_on(rival("strip alias strip"))
    names = ["strip", "./alias", "shortcut", os.path.abspath("strip")]
    for name, options in itertools.product(names, ["", "--allowance 0s", f"--pid {os.getpid()} --pause-jobs"]):
        assert not sees_an_opening("strip", lambda: check_refusal(rival(f"{name} {options}"), name))


for commands in [["strip", "strip"], ["strip other", "other alias", "alias other"]] * 20:

    @scenario
    def of_those_that_start_together_exactly_one_goes_on():
        convoys = [rival(files) for files in commands]
        exit_codes = [convoy.process.returncode for convoy in convoys if not goes_on(convoy)]
        assert exit_codes == [1] * (len(convoys) - 1), exit_codes


for ending in [signal.SIGKILL, signal.SIGTERM]:

    @scenario
    def a_file_is_taken_until_its_convoy_ends_and_no_longer():
        cloud, _ = Detector("cloud", "strip", 410), Detector("crop", "strip", 246)
        first = Convoy("strip --lead 8M")
        wait_until(lambda: is_stopped(cloud.pid), "a pause")
        first.process.send_signal(ending)
        first.process.wait(10)
        second = rival("strip alias --lead 8M")
        wait_until(lambda: not is_stopped(cloud.pid), "the release")
        second.wait_for(f"{cloud.label} is paused")

        second.process.send_signal(signal.SIGSTOP)
        check_refusal(rival("strip"), "strip")


@scenario
def watching_a_file_leaves_its_locks_its_folder_and_its_copies_alone():
    os.mkdir("archive")
    sparse_file("archive/strip", size=100)
    shutil.copy("archive/strip", "copy")
    os.chmod("archive/strip", 0o444)
    with open("copy", "r+b") as copy:
        fcntl.flock(copy, fcntl.LOCK_EX)
        assert goes_on(rival("archive/strip")) and goes_on(rival("copy"))
        fcntl.lockf(copy, fcntl.LOCK_EX | fcntl.LOCK_NB)
    subprocess.run(["flock", "-n", "-x", "archive/strip", "true"], check=True)
    assert os.listdir("archive") == ["strip"]
