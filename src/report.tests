import ./grants
import ./meters { Reads }
import ./policy { Policy }
import ./readers { Pid, ProcessId, Sighting }
import ./scans { Cursor }

const strip = FileId { device: 1, inode: 7 }
const first = GroupId { file: strip, number: 1 }

fn names() -> FileNames { Map.of_pairs([(strip, "strip.raw")]) }

fn line(change: events.Change) -> Text {
  event_line(Event { name: "cloud", pid: 41, change }, names())
}

test line {
  :joined(first)                 => "cloud[41] joins group 1 on strip.raw"
  :left(first, :broke(:stalled)) => "cloud[41] leaves group 1: it stalled"
  :paused(3 << 20)               => "cloud[41] is paused, 3.0 MiB ahead"
  :resumed(1250us, :caught_up)   => "cloud[41] resumes after 0.001s: the rear caught up"
  :used_up_allowance             => "cloud[41] has used up its allowance, and won't be paused again"
  :used_up_for_now(67)           => "cloud[41] has used up its allowance for now: keeping with its group takes about 67%"
  :used_up_for_now(none)         => "cloud[41] has used up its allowance for now"
  :spared                        => "cloud[41] is a shell's job, and won't be paused: start it with setsid, or give --pause-jobs"
}

test "a process's name can't forge a line" {
  expect not event_line(Event { name: "a\nb", pid: 41, change: :refused_signal }, names()).has('\n')
}

expect stamped(["a", "b"], 1500ms) == "   1.500s  a\n   1.500s  b\n"

test "totals say when reads weren't measured" {
  tally = Tally { readers: 2, pauses: 1, held: 2s }
  expect totals_line("total", tally) == "total: 2 readers, 1 pause (2.000s), reads not measured"
  expect totals_line("total", Tally {
    ..tally,
    reads: Reads { requested: 4096, from_storage: 1024 },
  }) == "total: 2 readers, 1 pause (2.000s), 4.0 KiB read, 1.0 KiB from storage"
}

// Has read `speed` bytes a second for two seconds.
fn reader(pid: Pid, speed: Size, group: GroupId?) -> Reader {
  start = Clock.monotonic()
  var reader = Reader.new(ProcessId { pid, start_time: 0 }, Policy {}, start)
  for second in 0..=2 {
    cursors: List<Cursor> = [Cursor { descriptor: 3, file: strip, offset: speed * second }]
    _ = reader.observe(Sighting { name: "r", cursors }, start + second * 1s, Policy {})
  }

  if group is some(joined) { reader.join(joined) }
  reader.allowance.grant(grants.default_terms)
  reader
}

test "groups are listed in order, each from its rear" {
  second = GroupId { file: strip, number: 2 }
  readers = [
    reader(5, 10, second),
    reader(6, 300, first),
    reader(7, 1, none),
    reader(8, 200, first),
  ]
  expect group_lines(readers, names()) == [
    "group 1 on strip.raw: r[8] at 400 B (200 B/s, 60.000s in hand), r[6] at 600 B (300 B/s, 60.000s in hand)",
    "group 2 on strip.raw: r[5] at 20 B (10 B/s, 60.000s in hand)",
  ]
}

test "what's in hand goes down during a pause, but never below zero" {
  (elapsed, in_hand) = each((0s, "60.000s"), (55_751ms, "4.250s"), (2m, "0.000s"))
  var leader = reader(5, 10, first)
  last_look = Clock.monotonic() + 2s
  leader.allowance.begin(leader.allowance.next_pause(last_look + 1ms) else panic("it has time"))
  sighting = Sighting { name: "r", condition: :stopped, cursors: leader.tracker.last_seen }
  _ = leader.observe(sighting, last_look + elapsed, Policy {})
  expect group_lines([leader], names())
    == ["group 1 on strip.raw: r[5] at 20 B (10 B/s, {in_hand} in hand, paused)"]
}

test "a reader that has just been resumed isn't listed as stopped, unless the next look says so" {
  var leader = reader(5, 10, first)
  last_look = Clock.monotonic() + 2s
  leader.allowance.begin(leader.allowance.next_pause(last_look) else panic("it has time"))
  sighting = Sighting { name: "r", condition: :stopped, cursors: leader.tracker.last_seen }
  _ = leader.observe(sighting, last_look + 100ms, Policy {})
  _ = leader.allowance.end(last_look + 100ms)
  expect group_lines([leader], names())[0].ends_with("59.900s in hand)")

  _ = leader.observe(sighting, last_look + 200ms, Policy {})
  expect group_lines([leader], names())[0].ends_with("59.900s in hand, stopped)")
}

test "a reader's time held is a rounded share of its scanning time, if it had any" {
  tally = Tally { pauses: 10, held: 2399ms }
  expect line(:summed_up(tally, 5.9s, :scans))
    == "cloud[41] in all: 10 pauses (2.399s, 41% of its scanning time), reads not measured"
  expect line(:summed_up(Tally {}, 1s, :scans))
    .contains("0 pauses (0.000s, 0% of its scanning time),")
  expect line(:summed_up(Tally {}, 0s, each(Role.all))).contains("0 pauses (0.000s),")
}

test state_text {
  false, :running, :job    => ", a job that won't be paused"
  false, :running, :hidden => ", perhaps a job, so it won't be paused"
  false, :foreground, :job => ", a foreground job that can't be paused"
}
