#!/usr/bin/env python3
"""Checks earned and per-detector allowances on real processes."""
import re
import signal
import time

from harness import Convoy, Detector, scenario, sparse_file, wait_until

MIB = 1 << 20
sparse_file("strip")


def start_detectors(leader="cloud"):
    """The leader reads at 20 MiB/s, and crop at 12."""
    return Detector(leader, "strip", 410), Detector("crop", "strip", 246)


def start_convoy(*allowances):
    options = " ".join(f"--allowance {allowance}" for allowance in allowances)
    return Convoy(f"strip --lead 8M --reach 32M --status 100ms {options}")


def in_hand(report, detector):
    """What each listing says that the detector has."""
    return [float(time) for time in re.findall(rf"\[{detector.pid}\] at [^)]*, ([\d.]+)s in hand", report)]


@scenario
def a_leader_earns_by_its_id_though_its_name_has_nothing():
    cloud, crop = start_detectors()
    convoy = start_convoy(f"{cloud.pid}=1s+100%", "cloud=0s", "0s")
    wait_until(lambda: cloud.held > 3, "three times what it started with")
    assert cloud.offset() - crop.offset() < 12 * MIB
    convoy.stop()
    report = convoy.report()
    assert f"{crop.label} in all: 0 pauses (0.000s, 0% of its scanning time)" in report
    assert "leaves" not in report and "no reader" not in report


@scenario
def a_leader_that_earns_too_little_is_reported_once_and_gets_away():
    cloud, _ = start_detectors()
    started = time.monotonic()
    convoy = start_convoy("1s+20%")
    convoy.wait_for("it's out of reach")
    assert 1 < cloud.held < 1 + 0.2 * (time.monotonic() - started - cloud.held), cloud.held
    line = f"{cloud.label} has used up its allowance for now: keeping with its group takes about "
    assert convoy.report().count(line) == 1


@scenario
def a_leader_that_someone_else_has_stopped_earns_nothing():
    cloud, _ = start_detectors()
    convoy = start_convoy("1s+20%")
    convoy.wait_for("has used up")
    cloud.process.send_signal(signal.SIGSTOP)
    convoy.wait_for("it stalled")
    listings = [line for line in convoy.report().splitlines() if ", stopped)" in line]
    amounts = in_hand("\n".join(listings[-5:]), cloud)
    assert len(amounts) == 5 and len(set(amounts)) == 1 and amounts[0] < 0.2, amounts


@scenario
def a_long_name_is_cut_as_linux_cuts_it_and_a_typo_shows():
    leader, _ = start_detectors("cloud_detector_v2")
    convoy = start_convoy("100ms+1000%", "cloud_detector_v2=0s", "a=b=1s", "clod=5s")
    convoy.wait_for("it's out of reach")
    convoy.stop()
    *_, first, second, total = (line.split("s  ", 1)[1] for line in convoy.report().splitlines())
    assert (first, second) == ("no reader was named a=b", "no reader was named clod")
    assert total.startswith("total: ") and convoy.report().count("no reader") == 2
    assert leader.stops == 0
