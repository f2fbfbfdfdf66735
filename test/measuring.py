#!/usr/bin/env python3
"""Checks that the report gives what a reader really read, however it shares out the work."""
import os
import subprocess
import threading
import time
from concurrent.futures import ThreadPoolExecutor

from harness import Convoy, scenario, sparse_file

MIB = 1 << 20
sparse_file("strip")


def in_thread(work):
    thread = threading.Thread(target=work)
    thread.start()
    thread.join()


def in_the_main_thread(read_tile):
    for _ in range(64):
        read_tile()


def in_a_pool(read_tile):
    with ThreadPoolExecutor(4) as pool:
        for _ in range(64):
            pool.submit(read_tile)


def after_children_that_read_other_files(read_tile):
    for _ in range(64):
        subprocess.run(["head", "-c", "8M", "/dev/zero"], stdout=subprocess.DEVNULL, check=True)
    in_the_main_thread(read_tile)


def with_a_thread_for_each_tile(read_tile):
    for _ in range(64):
        in_thread(read_tile)


# This script is itself the reader.
for read_64_tiles in [in_the_main_thread, after_children_that_read_other_files, in_a_pool, with_a_thread_for_each_tile]:

    @scenario
    def every_tile_is_counted_once():
        with open("strip", "rb", buffering=0) as strip:

            def read_tile():
                strip.read(MIB)
                time.sleep(0.002)

            convoy = Convoy(f"strip --pid {os.getpid()} --until-done --status 100ms", stdout=subprocess.PIPE)
            next(line for line in convoy.process.stdout if b"from storage" in line)
            read_64_tiles(read_tile)
        total = convoy.process.communicate(timeout=10)[0].splitlines()[-1]
        assert b" 64.0 MiB read" in total, (read_64_tiles.__name__, total)
