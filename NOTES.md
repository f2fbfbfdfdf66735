# Notes

## Open questions about the spec
- **Who's the reader when a parent and its child both read and write as much as their offset moves?** The parent is, which is right for a reader that feeds a worker, and wrong for a wrapper that relays its child's output. There rule 13 can fail. Pausing neither would keep the rule, but leave the reader that feeds a worker unpaced.
- **Should a leader be left to run until its speed has settled?** It isn't, so as to go on pausing as before. But its rests can't be seen while it's paused nearly all the time. So one with a head start that's paused during its first batch keeps that batch's speed while the gap closes. If that's about twice the rear's, the rear can be split off until the leader has run for a few batches.

## Rules that must always hold
1. The rearmost reader in a group is never paused.
2. No reader is held beyond its delay allowance. Over any stretch of time, a process is held for at most its TIME plus its PERCENT of its scanning time in that stretch.
3. A reader that seeks backward, stalls or changes files leaves its group.
4. Only readers of the very same file are grouped.
5. Nobody is left paused, even if this program is killed or frozen.
6. A reader is only paused for being too far ahead of its own group.
7. If the operator lists processes, no other is paused.
8. Without `--pause-jobs`, no job is ever paused.
9. Only one convoy at a time paces a file.
10. Nothing but scanning earns allowance, and no process spends or changes another's.
11. Convoy plans no pause that's shorter than `--min-pause`.
12. Without `--min-pause`, or with `0s`, no pause is put off or drawn out for being short.
13. No detector is held beyond its allowance through a worker or wrapper that doesn't read the strip. Such a process is never paused, and has no say in who's grouped, paused or split off.
14. Once speeds have settled, a reader isn't split off as slow if its true pace is well over `--slow` of the fastest's.

## Other rules that a user would notice
The owner has settled these nine:
- Sparing the rearmost reader outranks `--min-pause`. A pause is put off until the lead is long enough, and one that's under way ends early if the rear turns out to be too close.
- Only a plain TIME runs out for having too little in hand for `--min-pause`. One that earns just waits until it has enough.
- A stop by someone else that no look sees counts as scanning time.
- Where /proc hides processes, nobody is paused without `--pause-jobs`, not even a reader that was started with `setsid`.
- Any process that's reading a file that the operator names may be paused, unless another rule spares it. Readers of other files are never touched.
- A reader that keeps the old file open has changed files when a look finds that its offset there has stood still, and its offset in another watched file has moved. Just opening the other file isn't a change, and nor is moving in both between two looks. So a program that takes slower turns between two watched files leaves its group at each turn. To pace that one, watch only one of them. One that goes on to an unwatched file only leaves when it stalls.
- A reader that moves two descriptors in one file is at the rear one, if they're more than `--lead` apart. So a leader isn't paced if it keeps reading an index through a second descriptor. One that it has inherited, and doesn't read through, doesn't count. A descriptor only counts once it has been seen to move, so until then the reader can be paused for the front one.
- A forward skip counts toward a reader's speed. So after a long skip, its companions can be split off as slow until its speed has settled.
- Readers that use `pread` or `mmap` are only measured.

Allowances:
- An allowance is `TIME` or `TIME+PERCENT%`, and the default is `60s+100%`. PERCENT is a whole number from 1 to 1000, and needs a TIME of at least 100ms. TIME is rounded down to the microsecond.
- A process starts with TIME in hand, and its pauses spend that, whatever groups and files it moves between. It earns PERCENT of its scanning time, but never has more than TIME. A plain TIME is never refilled. What a late pause overspends is paid off first.
- Scanning time is time in a group, even alone, while neither paused nor stopped by someone else. The time between two looks doesn't count if either finds the reader stopped by someone else, or if the second finds that its scan has broken off or that it has exited. Nor does the moment between a look and a pause that it begins.
- A reader has run out when a pause leaves it 25 ms or less, or leaves a plain TIME with less than `--min-pause` plus 25 ms. It isn't paused again until it has `--max-pause` in hand, or TIME if that's less.
- In `--allowance WHO=...`, WHO is all before the last `=`, and can't be empty. All digits are a process id, which is checked and understood as for `--pid`, even if a later allowance replaces that one. It has no say in who's paced. Anything else is a name, which is cut to 15 bytes, even inside a character. So names that only differ after that are the same WHO.
- An id beats a name, which beats an allowance with no WHO. Of two for the same WHO, or with none, the later wins. Each process gets its own, chosen when it first joins a group and kept whatever it's later called.
- When an earning reader runs out, the report says how much faster it is than its group's rear, or than the slowest of several that tie for the rear. There's no figure if it has left its group or exited. The line isn't repeated until it has had all of TIME in hand again.
- The listing gives what each member had in hand at the latest look, less the pause under way so far, and never below zero. A reader's `in all` line gives its time held as a share of its scanning time, if it had any. The totals give no share.
- Just before the final total, each name that no reader had on first joining a group gets one line, as it was cut, in the order first given. A reader that had the name counts even if its id chose its allowance. An id that never joined gets no line.

The shortest pause:
- `--min-pause` is one TIME for every reader, and its default is `0s`. It can't be negative, and has to be at least 25 ms under `--max-pause`.
- A pause only begins if the reader has `--min-pause` plus 25 ms in hand, and `--min-pause` is at most two thirds of the time that the rest of its group would take to reach it. Until then it runs on, even past `--lead` or out of reach, and the report says nothing of that. A job isn't reported as spared until then either.
- Once a look finds half of the lead gone, the pause ends when it has lasted `--min-pause`, without waiting for `--interval`, and even if the lead has grown again. The report gives that as "the rear caught up".
- It ends sooner, with the same words, if a look finds that the reader is the rearmost, or that what's left of `--min-pause` is over two thirds of the time that the rest would now take to reach it.
- `--min-pause` doesn't draw out a pause that ends for another reason: the reader has left its group, exited or may have become a job, or convoy is stopping.

The rest:
- A reader is a process. If it has several descriptors on watched files, the first to move is followed until it's closed, goes backward or stalls, or the reader changes files. If another descriptor on the same file moves more than `--lead` behind it, that's a backward seek, and that one is followed instead.
- Only read-only descriptors count, so a program that's writing the file is never paused for it. One that only names the file (`O_PATH`) doesn't count either.
- Files are told apart by device and inode. A hard link is the same file and a copy isn't. Convoy holds each file open, and stays with it if its name is given to another.
- A convoy is refused after trying for under 100 ms, in case the other is just being refused itself. If several of its files are taken, it names one of them, and if it was given that one twice, by the later name.
- A frozen convoy keeps its files. A new convoy gives each reader a new allowance.
- Convoy exits with 1 if it can't make a file's lock, and with 2 if a name passes to another file while it's starting.
- A child is taken to share its parent's descriptor on a file until their offsets have been seen apart. So if each has opened the file, and they read in step, the child is only paced once they drift or the parent has been paused. Processes that share one without a parent that holds it are each a reader, unless they read next to nothing.
- Next to nothing is under a thousandth of the offset's moves. A process that nobody else could be sharing with is a reader however little it reads. If Linux doesn't count reads at all, processes that share a descriptor aren't paced.
- Readers that share a descriptor are each listed at its offset and its speed. One that stops reading while another goes on leaves its group, and the report gives that as "another process is reading through its descriptor".
- A process that only shares a descriptor is still measured, counted among the total's readers, and waited for by `--until-done`.
- Only the net movement between two looks is seen.
- A reader joins a group once its speed has been measured for 250 ms, and again after a backward seek, a stall or a change of file. Time spent paused doesn't count toward a stall, or make a reader seem slow.
- A speed is an average over about the last second, or six times the reader's longest recent rest if that's longer. So a reader that works in batches can be misjudged for its first few, and takes longer to be found slow.
- A sleep can run on during a pause. So a paused reader's speed only falls if it reads less in its running time, and only rises by what its pauses can't explain. A pause explains the first move after it, and can hide a rest as long as the reader's longest recent one. So a leader whose runs between pauses are much shorter than its rests isn't seen to speed up. A reader is only split off if it's slow in its running time.
- A leader that hasn't moved for `--stall`, counting its pauses, isn't paused again until it moves. So one that hangs leaves within about twice `--stall` and one pause.
- A reader with no company has a group of its own, and groups merge when they're within `--reach` and alike in speed.
- A leader that gets further ahead than `--reach` plus `--lead` leaves its group.
- If convoy is held up for 250 ms during a look, it looks again, just once. It begins no pause once 250 ms have passed since a look began. So if every look takes that long, as it may with tens of thousands of threads, nobody is paused.
- If convoy is over 25 ms late to end a pause, and the reader is running or gone, the guard is taken to have ended it 25 ms after it was due. If the reader is still stopped, the whole time is charged and reported.
- A pause also ends after two thirds of the time that the rest of the group would take to reach the leader, at their measured speeds. The report gives that as "time is up".
- A reader runs for at least 20 ms between pauses.
- A reader is a job while any process in its process group has a parent in the same session but in another group. A process that has exited doesn't count, even if nobody has waited for it yet.
- Convoy can't tell whether a reader is a job if /proc hides any process, or if the reader's group or a member's parent may be in its session but outside convoy's container. The listing marks it ", perhaps a job, so it won't be paused", and it gets no line.
- The first time that a job would have been paused, the report says that it's a shell's job, once for that process. The listing marks it ", a job that won't be paused". A foreground job keeps its own mark and gets no such line, but the children of a foreground script are ordinary jobs.
- A pause only begins at a look that has itself checked for jobs. With the default interval, every look does, up to about 2,000 processes on the machine or 150 others in the readers' sessions. Beyond that the checks are up to a second apart, so a pause may begin that much later.
- A pause ends when the reader is found to have become a job, or when convoy can no longer tell. The report gives that as "it may have become a job".
- With `--pause-jobs`, convoy doesn't check for jobs, so only a foreground job is spared or marked.
- A reader that someone else has stopped isn't paused or continued. But a stop that's sent during one of convoy's pauses ends with that pause.
- `--pid` means the process that has that id when convoy starts, and not a later one that's given it. A thread's id is refused.
- `--until-done` waits for a first reader, unless every process that `--pid` lists has exited. It then ends as soon as a whole search finds nobody with a watched file open, even if another program is about to open one.
- A process that convoy may not look at is passed over, and one that it may not signal is grouped but never paused.
- New readers are found within about 250 ms, whatever `--interval` is, and are first looked at by the next look. The search uses at most about 8% of a processor, so it takes longer past a few thousand open files, and a few seconds with tens of thousands. A known reader's new descriptors are found within about 250 ms even there, unless it's the readers that have so many.
- Reads are the kernel's counts for each process, from when it's found, while it has a watched file open. They include its other files, and leave out its children and whatever it read after the last look at it. If a thread ends and a child is waited for between the same two looks, what that thread read since the first is left out too.
- While the report's output is blocked, nobody is paced, and the guard ends any pause on time. A request to stop then takes 5 s, and the totals are lost. If the output is closed, or the guard turns out to be gone when a pause is to begin, convoy releases everyone, prints the totals if it can, and exits with 1.
