"""A stand-in for a detector: reads a file a tile at a time, and sleeps in place of computing.

usage: detector.py NAME FILE TILE_KIB SLEEP_MS CACHE_MIB

Unless CACHE_MIB is 0, it drops what's that far behind it from the disk cache, as a small cache would.

It obeys these lines on its standard input: `seek OFFSET`, `sleep MS`, `open FILE`, and
`also-open FILE`, which moves to that file without closing the old one. After `hand over`, its main
thread ends and another reads on. After `rest TILES,MS`, it takes a longer sleep after each batch.
Its sleeps stand still while it's stopped, as computing would. After `timer on`, they run on.

It writes its process id to NAME.pid, and makes NAME.done if it reaches the end of the file.
"""
import ctypes
import os
import select
import sys
import threading
import time

name, path, tile_kib, sleep_ms, cache_mib = sys.argv[1:]
tile, cache = int(tile_kib) << 10, int(cache_mib) << 20


def scan(file, sleep):
    tiles, batch, rest, has_timer = 0, 0, 0, False
    while os.read(file, tile):
        tiles += 1
        behind = os.lseek(file, 0, os.SEEK_CUR) - cache
        if cache and behind >= tile:
            os.posix_fadvise(file, behind - tile, tile, os.POSIX_FADV_DONTNEED)
        delay = rest if batch and tiles % batch == 0 else sleep
        if has_timer:
            time.sleep(delay)
        if not select.select([0], [], [], 0 if has_timer else delay)[0]:
            continue
        line = os.read(0, 4096).decode()
        if not line:
            break  # The test has ended.
        command, value = line.split()
        if command == "seek":
            os.lseek(file, int(value), os.SEEK_SET)
        elif command == "open":
            os.close(file)
            file = os.open(value, os.O_RDONLY)
        elif command == "also-open":
            file = os.open(value, os.O_RDONLY)
        elif command == "rest":
            batch, rest_ms = map(int, value.split(","))
            rest = rest_ms / 1000
        elif command == "timer":
            has_timer = True
        elif command == "hand":
            threading.Thread(target=scan, args=[file, sleep]).start()
            ctypes.CDLL(None).pthread_exit(None)
        else:
            sleep = float(value) / 1000
    else:
        open(f"{name}.done", "w").close()


first_file = os.open(path, os.O_RDONLY)
os.posix_fadvise(first_file, 0, 0, os.POSIX_FADV_RANDOM)  # Read-ahead would blur the measurements.
with open("/proc/self/comm", "w") as comm:
    comm.write(name)
with open(f"{name}.pid", "w") as pid:
    pid.write(str(os.getpid()))
scan(first_file, float(sleep_ms) / 1000)
