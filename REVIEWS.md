# Reviews

## 2027-01-08, at 2a0d527

Tried with real processes: most of the ticket's cases, odd and huge option values, odd file
names, links, a file replaced and cut short while in use, a backward seek, a rear that exits during
a pause, and convoy killed, frozen and restarted. Those behaved as documented. Pipelines, wrappers,
forked workers and a long `--interval` gave the bugs below. Nothing was run as another user.

Below, `strip` is a large sparse file, and every reader is started with `setsid`. Crop reads
12 MiB/s from the start, water 16 and cloud about 20, in tiles 20 ms apart unless a case says otherwise.

### Bugs, worst first

**1. A detector that forks workers is delayed far beyond its allowance.** Run crop, this cloud, and
`convoy --lead 8M --reach 200M --allowance cloud=1s strip`. Its workers never read the file.

    import multiprocessing, os, time
    def work(_):
        end = time.process_time() + 0.02
        while time.process_time() < end: pass
    open("/proc/self/comm", "w").write("cloud")
    strip = os.open("strip", os.O_RDONLY)
    with multiprocessing.get_context("fork").Pool(1, maxtasksperchild=100) as pool:
        for _ in range(1000): pool.apply(work, [len(os.read(strip, 410 << 10))])

- Right: it takes 21.9 s unpaced, so at most 22.9 s. SPEC.md holds no leader beyond its allowance,
  and README.md says that a plain TIME "suits a deadline", and gives `cloud=1s+20%` "to slow cloud
  by at most 20%".
- Seen: 31.5 s, while the reading process's line said `3 pauses (0.977s, 3% of its scanning time)`.
  Each of the ten workers was paused for up to 1 s too. With `cloud=1s+20%` it took 33.5 s, or 53%
  longer. With one lasting worker and `--allowance PID=0s` for the reading process, it took 33.2 s.
- NOTES.md does make each process that shares a descriptor a reader, with its own allowance. But
  that isn't among the rules that the owner has settled, and it defeats the promises above.

**2. A reader that's as fast as its leader is split off as "persistently slow", again and again.**
Run `convoy strip`, with the defaults. Crop reads 1229 KiB and then sleeps for 100 ms, and cloud does
just the same from 600 MiB on.

- Right: one group throughout, and both listed at 12 MiB/s. Only a reader below `--slow`, which is
  half of the fastest's speed, is to be split off.
- Seen: cloud was listed at 24 to 27 MiB/s while the gap was being closed. `crop leaves group N:
  it's persistently slow` came 8 times in 37 s, and each time cloud ran free for about 0.4 s.
- `dd if=strip bs=128K skip=4800 | DETECTOR`, with 100 ms of CPU for each such tile, split crop off
  6 times in 35 s. A leader that reads and computes in one process never did.

**3. A wrapper that reads nothing gets every real reader split off as slow.** Run water, crop,
`setsid timeout 100 cloud < strip`, and
`convoy --lead 8M --reach 32M --allowance cloud=1s+20% strip`.

- Right: nobody is slow, since crop has 60% of cloud's speed. Without `timeout`, nobody was.
- Seen: once cloud had run out, `timeout` was listed at 35.6 MiB/s and cloud at 19.9, at the same
  offset. From 7.3 s to 8.2 s, crop, water and cloud itself each left as `persistently slow`.

**4. With a long `--interval`, readers go unnoticed for many seconds, or altogether.** Have 100 idle
processes with 30 descriptors each. Start `convoy --interval 1s --until-done strip`, and 3 s later
run crop and cloud for 10 s.

- Right: both are found within a look or two, and convoy exits when they do. NOTES.md says that new
  readers are found within about 250 ms, unless there are tens of thousands of open files.
- Seen: neither was found. Convoy was still waiting at 45 s, and then printed `total: 0 readers`.
  Readers that ran for longer joined a group 16 s after they began. With the default interval,
  that took 0.6 s.

### Known gaps that could hurt, for the owner to decide
Each of these is documented, and was seen.
- `kill -STOP` on a leader is undone if it comes during a pause. A leader with a head start is
  paused 95% of the time, so that's the usual result.
- A detector that opens the file to read and write is neither paced nor reported, and
  `--until-done` goes on waiting. Only NOTES.md says that it doesn't count.
- With `--lead 8M --reach 32M --max-pause 4s --min-pause 3s`, cloud is never paused and is out of
  reach in 5 s. The report doesn't say why.
- With `--min-pause 475ms --allowance 500ms+100%`, water keeps with its group, but every full pause
  is followed by `has used up its allowance for now: ... takes about 32%`. It already has 100%.
- A pause that ends because the rear exited or sought backward is reported as `the rear caught up`.
- If convoy and its guard are both killed, the leader stays stopped, even under a new convoy.
- Any program that binds the lock's name keeps convoy off the file, and is called another convoy.
