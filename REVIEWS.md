# Reviews

## 2027-01-08, at 2a0d527

Tried with real processes: most of the ticket's cases, odd and huge option values, odd file
names, links, a file replaced and cut short while in use, a backward seek, a rear that exits during
a pause, and convoy killed, frozen and restarted. Those behaved as documented. Pipelines, wrappers,
forked workers and a long `--interval` gave the bugs below. Nothing was run as another user.

Below, `strip` is a large sparse file, and every reader is started with `setsid`. Crop reads
12 MiB/s from the start, water 16 and cloud about 20, in tiles 20 ms apart unless a case says otherwise.

### Bugs, worst first

**1. A detector that forks workers is delayed far beyond its allowance.** Run crop, this cloud, and
`convoy --lead 8M --reach 200M --allowance cloud=1s strip`. Its workers never read the file.

    import multiprocessing, os, time
    def work(_):
        end = time.process_time() + 0.02
        while time.process_time() < end: pass
    open("/proc/self/comm", "w").write("cloud")
    strip = os.open("strip", os.O_RDONLY)
    with multiprocessing.get_context("fork").Pool(1, maxtasksperchild=100) as pool:
        for _ in range(1000): pool.apply(work, [len(os.read(strip, 410 << 10))])

- Right: it takes 21.9 s unpaced, so at most 22.9 s. SPEC.md holds no leader beyond its allowance,
  and README.md says that a plain TIME "suits a deadline", and gives `cloud=1s+20%` "to slow cloud
  by at most 20%".
- Seen: 31.5 s, while the reading process's line said `3 pauses (0.977s, 3% of its scanning time)`.
  Each of the ten workers was paused for up to 1 s too. With `cloud=1s+20%` it took 33.5 s, or 53%
  longer. With one lasting worker and `--allowance PID=0s` for the reading process, it took 33.2 s.
- NOTES.md does make each process that shares a descriptor a reader, with its own allowance. But
  that isn't among the rules that the owner has settled, and it defeats the promises above.

**2. A reader that's as fast as its leader is split off as "persistently slow", again and again.**
Run `convoy strip`, with the defaults. Crop reads 1229 KiB and then sleeps for 100 ms, and cloud does
just the same from 600 MiB on.

- Right: one group throughout, and both listed at 12 MiB/s. Only a reader below `--slow`, which is
  half of the fastest's speed, is to be split off.
- Seen: cloud was listed at 24 to 27 MiB/s while the gap was being closed. `crop leaves group N:
  it's persistently slow` came 8 times in 37 s, and each time cloud ran free for about 0.4 s.
- `dd if=strip bs=128K skip=4800 | DETECTOR`, with 100 ms of CPU for each such tile, split crop off
  6 times in 35 s. A leader that reads and computes in one process never did.

**3. A wrapper that reads nothing gets every real reader split off as slow.** Run water, crop,
`setsid timeout 100 cloud < strip`, and
`convoy --lead 8M --reach 32M --allowance cloud=1s+20% strip`.

- Right: nobody is slow, since crop has 60% of cloud's speed. Without `timeout`, nobody was.
- Seen: once cloud had run out, `timeout` was listed at 35.6 MiB/s and cloud at 19.9, at the same
  offset. From 7.3 s to 8.2 s, crop, water and cloud itself each left as `persistently slow`.

**4. With a long `--interval`, readers go unnoticed for many seconds, or altogether.** Have 100 idle
processes with 30 descriptors each. Start `convoy --interval 1s --until-done strip`, and 3 s later
run crop and cloud for 10 s.

- Right: both are found within a look or two, and convoy exits when they do. NOTES.md says that new
  readers are found within about 250 ms, unless there are tens of thousands of open files.
- Seen: neither was found. Convoy was still waiting at 45 s, and then printed `total: 0 readers`.
  Readers that ran for longer joined a group 16 s after they began. With the default interval,
  that took 0.6 s.

### Known gaps that could hurt, for the owner to decide
Each of these is documented, and was seen.
- `kill -STOP` on a leader is undone if it comes during a pause. A leader with a head start is
  paused 95% of the time, so that's the usual result.
- A detector that opens the file to read and write is neither paced nor reported, and
  `--until-done` goes on waiting. Only NOTES.md says that it doesn't count.
- With `--lead 8M --reach 32M --max-pause 4s --min-pause 3s`, cloud is never paused and is out of
  reach in 5 s. The report doesn't say why.
- With `--min-pause 475ms --allowance 500ms+100%`, water keeps with its group, but every full pause
  is followed by `has used up its allowance for now: ... takes about 32%`. It already has 100%.
- A pause that ends because the rear exited or sought backward is reported as `the rear caught up`.
- If convoy and its guard are both killed, the leader stays stopped, even under a new convoy.
- Any program that binds the lock's name keeps convoy off the file, and is called another convoy.

## 2027-01-08, at b9e2caf

A second review of the same code, which looked at what a pause does to the program that's paused,
at readers that work in batches, and at the measurements.

These behaved as documented, with real processes: three readers of 512 threads each at 200 to 300
MiB/s (the rearmost was never found stopped), 40 readers in one group, 600 files, too few
descriptors, extreme `--slow`, `--stall`, `--interval`, `--lead` and `--max-pause`, `nohup`, the
guard killed during a pause, closed and full outputs, the strip as convoy's own input, a FIFO or a
folder as FILE, and three checksums of an uncached file. Nothing was run as another user.

As above, `strip` is a large sparse file, and readers are started with `setsid`. The options are the
defaults unless a case gives some. Starting offsets are in MiB.

### Bugs, worst first

**1. A pause can silently cut data out of a detector's output, or make it fail.** Run `convoy strip`,
crop at 12 MiB/s from 340, and `python3 -u cloud.py | python3 sink.py`.

    # cloud.py
    import sys
    strip = open("strip", "rb", 0)
    strip.seek(600 << 20)
    for _ in range(300): sys.stdout.buffer.write(strip.read(1 << 20))

    # sink.py
    import sys, time
    total = 0
    while block := sys.stdin.buffer.read(256 << 10): total += len(block); time.sleep(0.015)
    print(total)

- Right: 314572800, as it prints with `--allowance 0s`. SPEC.md only has leaders delayed, and
  README.md says that "the programs need no changes". Neither it nor NOTES.md warns of this.
- Seen: 311492608, 310706176 and 313327616 in three runs, each with 14 or 15 pauses. The pipeline
  exited with 0 under `pipefail`, and the report looked normal.
- `PYTHONUNBUFFERED=1`, which containers often set, does the same as `-u`. With it, a detector that
  `print`s 1 MiB lines into `gzip` lost 33 MB of 629 MB in 51 pauses (`--lead 8M --reach 200M`).
  With Python's buffering on, cloud.py lost nothing.
- A C detector that reads 1 MiB, calls `epoll_wait` for 10 ms, and exits if that fails, died at its
  first pause with `Interrupted system call`. It has no signal handlers, and it finishes unpaced.
- Linux does this on any stop, and a detector that retries short writes and `EINTR` is safe. So it
  may be the promise that has to change, and that's for the owner to decide.

**2. A reader that works in batches is taken for twice as fast as it is, so the wrong readers are
grouped and split.** Water reads 32 tiles of 1 MiB, 5 ms apart, then sleeps for 1.5 s, and repeats.
That's 19 MiB/s, and it never stands still for `--stall`. Run it for 45 s with `convoy strip`, and
one of these. Both start at 0.

- With cloud at a steady 70 MiB/s. Right: two groups and no pauses, since water has 27% of cloud's
  speed and `--slow` is 50. That's what a steady water at 19 MiB/s gets.
  Seen: water was mostly listed at about 40 MiB/s, and joined cloud's group. It wasn't split off
  until 26 s, and each time it was soon back. Cloud was held for 30.7 s of the 45, and read
  1.1 GiB where it would have read 3.1.
- With crop at a steady 19 MiB/s. Right: one group throughout, since their speeds are the same.
  Seen: `crop leaves group N: it's persistently slow`, 8 times. Nobody was ever paused, so this
  isn't the last review's bug 2.

**3. A reader that maps the file and closes its descriptor isn't measured.** That's a usual way to
use `mmap`. Drop a 512 MiB file from the cache, and start `convoy --until-done FILE`. Then run a
program that opens it, maps it, closes the descriptor, and touches every page over 5 s.

- Right: about 512 MiB from storage, and convoy exits. README.md says of readers that use `mmap`
  that "their reads from storage are still measured". Without the `close`, it reported 504 MiB.
- Seen: convoy was still waiting 2 s after the reader had ended, and when stopped it printed
  `total: 0 readers, 0 pauses (0.000s), reads not measured`. The kernel had counted all 512 MiB.
  NOTES.md only counts reads while the file is open, but README.md makes no such exception.

The last review's bug 2 needs no head start. With `--lead 8M --reach 32M`, three readers that take
1 MiB at a time and sleep, at 3, 4 and 5 MiB/s, had 6 splits as `persistently slow` in 25 s. One
was listed at 14.7 MiB/s.

### Known gaps that could hurt, for the owner to decide
Each of these was seen, and is new to this file.
- `--pid` hides the unlisted readers altogether. With just the leader's id, it's never paused, and
  the report doesn't say why. "Pace only this process" doesn't tell a user to list the rear too.
- `--allowance PID=0s` does nothing if PID is a wrapper's, as `$!` is after
  `timeout 100 cloud strip &`. Cloud was paused as usual, and no line said that the id went unused.
- A script that reads through short-lived children, as with `dd count=1` in a loop, is reported with
  a wrong figure and no warning. For 512 MiB from the disk, the total was
  `35 readers, 0 pauses (0.000s), 1.0 KiB read, 0 B from storage`.
- Ctrl-S in convoy's terminal stops all pacing. With `--lead 8M --reach 32M`, 8 s of it put cloud
  out of reach for good. The listing that followed had the new time and the 8 s old offsets. Only
  NOTES.md says that blocked output stops pacing.
- With `--until-done`, any brief reader that comes before the detectors ends convoy with 0, as
  `head -c 1G strip | cksum` did.
