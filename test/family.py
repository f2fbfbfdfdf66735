"""A stand-in for a detector named cloud that has several processes.

usage: family.py SHAPE TILES TILES_PER_WORKER

With the SHAPE `number` or `tile`, it reads the strip, and waits while a forked worker spends 20 ms
on each tile's size or on the tile itself. With `shared`, two workers read 10 MiB/s each through its
descriptor. With `apart`, it and its child each open the strip and read 20 MiB/s.

It prints the id of each process that reads.
"""
import multiprocessing
import os
import select
import sys

shape, tiles, tiles_per_worker = sys.argv[1], int(sys.argv[2]), int(sys.argv[3])
forking = multiprocessing.get_context("fork")


def work(_):
    select.select([], [], [], 0.02)  # Like computing, this stands still while it's stopped.


def scan(file, tile_kib, work):
    os.write(1, b"%d\n" % os.getpid())
    for _ in range(tiles):
        work(os.read(file, tile_kib << 10))


def open_strip():
    return os.open("strip", os.O_RDONLY)


with open("/proc/self/comm", "w") as comm:
    comm.write("cloud")
strip = open_strip()
if shape == "shared":
    for _ in range(2):
        forking.Process(target=scan, args=[strip, 205, work]).start()
elif shape == "apart":
    forking.Process(target=lambda: scan(open_strip(), 410, work)).start()
    scan(strip, 410, work)
else:
    with forking.Pool(1, maxtasksperchild=tiles_per_worker) as pool:
        scan(strip, 410, lambda tile: pool.apply(work, [tile if shape == "tile" else len(tile)]))
