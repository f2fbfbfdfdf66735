"""Runs the built program beside real readers, and sees their pauses as their parent does."""
import contextlib
import fcntl
import os
import re
import shlex
import signal
import subprocess
import sys
import termios
import threading
import time

DETECTOR = os.path.join(os.path.dirname(os.path.abspath(__file__)), "detector.py")
FAMILY = os.path.join(os.path.dirname(DETECTOR), "family.py")
STRIP_SIZE = 1 << 32
NAME_SIZE = 15  # Linux cuts a process's name to this.
_cleanup = contextlib.ExitStack()


def sparse_file(path, size=STRIP_SIZE):
    with open(path, "wb") as file:
        file.truncate(size)


def wait_until(condition, what, seconds=20):
    deadline = time.monotonic() + seconds
    while not condition():
        assert time.monotonic() < deadline, f"gave up waiting for {what}"
        time.sleep(0.002)


def name_of(pid):
    with open(f"/proc/{pid}/comm") as comm:
        return comm.read().strip()


def is_stopped(pid):
    with open(f"/proc/{pid}/stat") as stat:
        return stat.read().rpartition(") ")[2].startswith("T")


def start(command, **options):
    """Starts a process that ends with the scenario."""
    process = subprocess.Popen(command, **options)
    _cleanup.callback(process.wait)
    _cleanup.callback(process.kill)
    return process


def start_group(command, **options):
    """Starts a process in a session of its own, which ends with the scenario, children and all."""
    process = start(command, start_new_session=True, **options)

    @_cleanup.callback
    def kill_group():
        with contextlib.suppress(ProcessLookupError):
            os.killpg(process.pid, signal.SIGKILL)

    return process


def take_terminal(terminal):
    os.setsid()
    fcntl.ioctl(terminal, termios.TIOCSCTTY, 0)


class Detector:
    """A detector in a session of its own, so that it isn't a job."""

    def __init__(self, name, path, tile_kib, sleep_ms=20, cache_mib=0, terminal=None):
        setup = os.setsid if terminal is None else lambda: take_terminal(terminal)
        command = [sys.executable, DETECTOR, name, path, str(tile_kib), str(sleep_ms), str(cache_mib)]
        self.process = start(command, stdin=subprocess.PIPE, bufsize=0, preexec_fn=setup)
        self.pid = self.process.pid
        self.label = f"{name[:NAME_SIZE]}[{self.pid}]"
        self.stops, self.held = 0, 0.0
        threading.Thread(target=self._note_pauses, daemon=True).start()
        wait_until(lambda: name_of(self.pid) == name[:NAME_SIZE], f"{name} to start")

    def _note_pauses(self):
        stopped_at = None
        with contextlib.suppress(ChildProcessError):
            while True:
                change = os.waitid(os.P_PID, self.pid, os.WSTOPPED | os.WCONTINUED)
                if change.si_code == os.CLD_STOPPED:
                    self.stops += 1
                    stopped_at = time.monotonic()
                elif stopped_at is not None:
                    self.held += time.monotonic() - stopped_at
                    stopped_at = None

    def tell(self, line):
        self.process.stdin.write(f"{line}\n".encode())

    def jump_ahead(self):
        """Gets so far ahead that nobody will catch up, though it's within the default reach."""
        self.tell(f"seek {900 << 20}")
        wait_until(lambda: self.offset() >= 900 << 20, "the seek")

    def offset(self):
        with open(f"/proc/{self.pid}/fdinfo/3") as info:
            return int(info.readline().split()[1])


class Family:
    """A detector with several processes, of which `readers` read the strip."""

    def __init__(self, shape, readers=1, tiles=10_000, tiles_per_worker=100):
        command = [sys.executable, FAMILY, shape, str(tiles), str(tiles_per_worker)]
        self.started = time.monotonic()
        self.process = start_group(command, stdout=subprocess.PIPE)
        self.readers = {int(self.process.stdout.readline()) for _ in range(readers)}


class Prompt:
    """An interactive bash, on a terminal of its own."""

    def __init__(self):
        keyboard, terminal = os.openpty()
        self.keyboard = _cleanup.enter_context(open(keyboard, "wb", buffering=0))
        self.process = start(
            ["bash", "--norc", "--noediting", "-i"],
            stdin=terminal,
            stdout=terminal,
            stderr=terminal,
            env={**os.environ, "HISTFILE": ""},
            preexec_fn=lambda: take_terminal(terminal),
        )
        os.close(terminal)

    def type(self, line):
        self.keyboard.write(f"{line}\n".encode())

    def close_terminal(self):
        self.keyboard.close()
        self.process.wait(10)


class ShellDetector:
    """A detector for a shell to start, by `command`. It ends with the scenario, as its input does."""

    def __init__(self, name, path, tile_kib):
        self.name = name
        for suffix in ["in", "pid", "done"]:
            with contextlib.suppress(FileNotFoundError):
                os.remove(f"{name}.{suffix}")
        os.mkfifo(f"{name}.in")
        self.input = _cleanup.enter_context(open(f"{name}.in", "r+b", buffering=0))
        self.command = shlex.join([sys.executable, DETECTOR, name, path, str(tile_kib), "20", "0"]) + f" < {name}.in"

    def wait_for_start(self):
        wait_until(lambda: os.path.exists(f"{self.name}.pid") and os.path.getsize(f"{self.name}.pid"), self.name)
        with open(f"{self.name}.pid") as pid:
            self.pid = int(pid.read())
        self.label = f"{self.name}[{self.pid}]"

    def run_to_end(self):
        self.input.write(f"seek {STRIP_SIZE - (1 << 20)}\n".encode())
        wait_until(lambda: os.path.exists(f"{self.name}.done"), f"{self.name} to reach its end")


class Convoy:
    def __init__(self, arguments, report_path="report", **options):
        self.report_path = report_path
        with open(report_path, "wb") as report:
            command = [os.environ["PROGRAM"], *arguments.split()]
            self.process = start(command, **{"stdout": report, **options})

    def report(self):
        with open(self.report_path) as report:
            return report.read()

    def wait_for(self, text):
        wait_until(lambda: text in self.report(), repr(text))

    def pids_that(self, text):
        """The processes that the report has said this of."""
        return {int(pid) for pid in re.findall(r"\[(\d+)\] " + re.escape(text), self.report())}

    def group_of(self, detector):
        """The group that the report last put the detector in, or None."""
        moves = re.findall(re.escape(detector.label) + r" (joins|leaves) group (\d+)", self.report())
        return moves[-1][1] if moves and moves[-1][0] == "joins" else None

    def wait_for_group(self, *detectors):
        def are_together():
            groups = {self.group_of(detector) for detector in detectors}
            return len(groups) == 1 and None not in groups

        wait_until(are_together, "a group of " + ", ".join(each.label for each in detectors))

    def stop(self):
        self.process.send_signal(signal.SIGTERM)
        assert self.process.wait(10) == 0


def scenario(function):
    """Runs the function at once, and then ends every process that it started."""
    try:
        function()
    except BaseException:
        with contextlib.suppress(FileNotFoundError), open("report") as report:
            print(report.read())
        raise
    finally:
        _cleanup.close()
