// These tests run a whole session on a fake /proc. In `pace_for`, process 11 starts far ahead of
// process 10, which is faster, and overtakes it after 4 seconds.
import sim
import system { FakeDisk, FakeStdout }
import unix { FakeProcess, FileControl, FileInfo, Process, ProcessControl, SignalKind }
import ./brakes { Guard }
import ./grants { Grant, Terms }
import ./machine { FakeGuard }

with Fs, Disk, FileInfo, FileControl = FakeDisk.new(),
  Process, ProcessControl = FakeProcess { live_pids: [10, 11] },
  Guard = FakeGuard.new(),
  Stdout = FakeStdout.new()

// Moves the readers on whenever it's read. It can freeze the session just before some readings.
shared type WorldClock {
  start: MonotonicTime,
  freezes: Map<Int, Duration>,
  readings: Int = 0,
  frozen_for: Duration = 0s,
}

WorldClock is Clock {
  forward now, monotonic_micros

  fn monotonic(edit self) -> MonotonicTime {
    if @freezes.get(@readings) is some(length) {
      @frozen_for += length
      Process.sent_signals.clear()
    }

    @readings += 1
    time = Clock.monotonic() + @frozen_for
    elapsed = (time - @start).ms()
    for (pid, offset) in [(10, 3 * elapsed), (11, 4000 + 2 * elapsed)] {
      Fs.write_file("/proc/{pid}/fdinfo/3", "pos:\t{offset}\nflags:\t0\n")
    }

    time
  }
}

fn plan_for_strip() -> Plan {
  Plan {
    files: Map.of_pairs([(machine.id_of("/strip"), "strip")]),
    only: [],
    policy: Policy { lead: 1000 },
    interval: 100ms,
    status_every: 1h,
    until_done: false,
  }
}

fn start_readers() {
  machine.boot()
  machine.put("/strip", "pixels")
  for pid in [10, 11] {
    machine.run(pid)
    machine.open(pid, 3, "/strip")
  }
}

fn pace_for(time: Duration, freezes: [(Int, Duration)] = []) -> Bool {
  start_readers()
  run_for(time, plan_for_strip(), freezes)
}

// Returns whether the session ended well.
fn run_for(time: Duration, plan: Plan, freezes: [(Int, Duration)] = []) -> Bool {
  with Clock = WorldClock { start: Clock.monotonic(), freezes: Map.of_pairs(freezes) } {
    (ended_well, _) = tasks.race(
      () => {
        run(plan) catch _ { return false }
        true
      },
      () => tasks.sleep(time),
    )

    ended_well
  }
}

// Those since the last freeze, if there was one.
fn signals_to(pid: Int) -> List<SignalKind> {
  Process.sent_signals.filter(sent => sent.pid == pid).map(sent => sent.what)
}

test "a pause ends on time between two looks, and the last one ends with the session" {
  sim.set_max_delay(0ms)  // This checks a deadline to the millisecond.
  expect pace_for(1200ms)
  expect signals_to(10) == [] and signals_to(11) == [:stop, :cont, :stop, :cont]

  // It's found after the first look, seen at the next, and measured over the three after it moves.
  expect Stdout.out.contains("0.500s  p11[11] is paused")
  expect Stdout.out.contains("resumes after 0.475s: time is up")
}

test "whatever makes a session fail, its report ends with the totals" {
  match each(0..3) {
    0 => Guard.cover.answer_next(:lost)
    1 => Fs.read.answer_next(:failed(:too_many))
    else => {
      ProcessControl.signal_exact.answer_next(:done)
      for _ in 0..each(1, 2) { ProcessControl.signal_exact.answer_next(:failed(:denied)) }
    }
  }

  expect not pace_for(2s) and Stdout.out.contains("total: ")
}

const readings_to_freeze = 400

test "the freezes reach past the end of the first pause" {
  expect pace_for(2s, freezes: [(readings_to_freeze - 1, 10s)])
  (before_freeze, after_freeze) = Stdout.out.cut_bytes("\n  1")  // It's then over 10 s.
  expect before_freeze.contains("p11[11] resumes") and after_freeze is not none
}

test "wherever the session is frozen, it doesn't then pause the reader that was overtaken" {
  expect pace_for(5s, freezes: [(each(0..readings_to_freeze), 10s)])
  expect not signals_to(11).has(:stop) and signals_to(10).has(:stop)
  expect not Stdout.out.contains("stalled")
}

test "wherever it's frozen twice in quick succession, it doesn't pause that reader either" {
  first = each(0..readings_to_freeze)
  expect pace_for(2s, freezes: [(first, 300ms), (first + each(1, 2), 10s)])
  expect not signals_to(11).has(:stop)
}

// Here /proc never shows a reader as stopped, which is how it looks once the guard has acted.
test "wherever it's frozen, a pause that the guard ended is reported as within its limit" {
  expect pace_for(2s, freezes: [(each(0..readings_to_freeze), 10s)])
  for line in Stdout.out.split('\n') {
    (_, some(rest)) = line.cut_bytes("resumes after ") else continue
    expect rest.cut('s').0.to_float() is some(seconds) and seconds <= 0.5
  }
}

// Whether a session with --until-done ends by itself, by a second after `scene` does.
fn is_done_after(scene: concurrent fn() fails io.Error, only: [ProcessId] = []) -> Bool {
  machine.put("/strip", "pixels")
  for pid in [10, 11] { machine.run(pid) }
  plan = Plan { ..plan_for_strip(), only, until_done: true }
  (_, sleep) = tasks.race(
    () => run(plan),
    () => {
      tasks.uncanceled(1m, scene)
      tasks.sleep(1s)
    },
  )

  sleep is :canceled
}

test "a session is done when every listed process has exited, even if none was seen to read" {
  only = [10, 11].map(pid => ProcessId { pid, start_time: 5 })
  exits = each(0..=2)
  expect is_done_after(() => {
    for pid in 10..10 + exits { machine.run(pid, state: "Z") }
  }, only) == (exits == 2)
}

test "a session is done just when nobody has the file open, whoever opened it last and when" {
  (successor, closes) = (each(10, 11), each(false, true))
  handover = 1s + each(0..6) * 50ms
  is_done = is_done_after(() => {
    machine.open(10, 3, "/strip")
    _ = tasks.sleep(handover)
    machine.open(successor, 4, "/strip")
    io.remove("/proc/10/fdinfo/3")
    _ = tasks.sleep(1s)
    if closes { io.remove("/proc/{successor}/fdinfo/4") }
  })

  expect is_done == closes
}

// Each reading takes 100 us, so a slice of a search gets through about 20 idle processes.
shared type LoadedClock { spent: Duration = 0s }

LoadedClock is Clock {
  forward now, monotonic_micros

  fn monotonic(edit self) -> MonotonicTime {
    @spent += 100us
    Clock.monotonic() + @spent
  }
}

type Millis = Int where 10 <= it <= 3000
type Crowd = Int where 0 <= it <= 60

test "a new reader is found in about 250 ms, and seen at the next look, whatever the interval" (
  interval: Millis,
  crowd: Crowd,
  arrival: Millis,
) {
  sim.set_max_delay(0ms)
  machine.put("/strip", "pixels")
  for pid in 10..=10 + crowd { machine.run(pid) }
  plan = Plan { ..plan_for_strip(), interval: interval * 1ms }
  with Clock = LoadedClock {} {
    _ = tasks.race(
      () => run(plan),
      () => {
        _ = tasks.sleep(arrival * 1ms)
        machine.open(10, 3, "/strip")
        tasks.sleep(350ms + plan.interval)
      },
    )
  }

  expect Stdout.out.contains("total: 1 reader,")
}

table Place | group: Int | session: Int {
  shell     | 20         | 20
  job       | 21         | 20
  detached  | 22         | 22
}

type Elder = Int where 0 <= it < 5
data Relative { place: Place, parent: Elder, has_exited: Bool }
type Family = List<Relative> where 1 <= it.size <= 5

// The parent is an earlier member of the family, or else process 1.
fn parent_in(family: [Relative], at: Int) -> Int? {
  parent = family[at].parent
  if parent < at and not family[parent].has_exited { parent } else { none }
}

fn is_orphaned(family: [Relative], place: Place) -> Bool {
  for at, member in family {
    if member.place != place or member.has_exited { continue }
    parent = family[parent_in(family, at) else continue]
    if parent.place != place and parent.place.session == place.session { return false }
  }

  true
}

// Linux hangs up on a group that has a stopped member, when an exit orphans it.
fn could_die_if_stopped(take family: List<Relative>, victim: Int) -> Bool {
  place = family[victim].place
  for at in 0..family.size {
    if at == victim or is_orphaned(family, place) { continue }
    family[at].has_exited = true
    if is_orphaned(family, place) { return true }
  }

  false
}

test "the leader is paused just if nobody's exit could kill it" (drawn: Family, which: Elder) {
  var family: List<Relative> = copy drawn
  leader = which % family.size
  family[leader].has_exited = false
  start_readers()
  pids = List.filled_by(family.size, at => if at == leader { 11 } else { 30 + at })
  for at, member in family {
    machine.run(
      pids[at],
      state: if member.has_exited { "Z" } else { "S" },
      parent: parent_in(family, at).map(parent => pids[parent]) else 1,
      group: member.place.group,
      session: member.place.session,
    )
  }

  expect run_for(2s, plan_for_strip())
  expect signals_to(11).has(:stop) == not could_die_if_stopped(family, leader)
}

test "with --pause-jobs, any job is paused but a foreground one, and none is reported" {
  start_readers()
  machine.run(20, group: 20)
  is_foreground = each(false, true)
  machine.run(11, parent: 20, foreground: if is_foreground { 70 } else { 20 })
  if each(false, true) { Fs.denied.push("/proc/1/stat") }
  policy = Policy { lead: 1000, pause_jobs: true }
  expect run_for(2s, Plan { ..plan_for_strip(), policy, status_every: 100ms })
  expect signals_to(11).has(:stop) == not is_foreground
  expect not Stdout.out.contains("won't be paused")
}

test "each name that no reader joined a group under gets a line, just before the total" {
  start_readers()
  machine.run(12)
  machine.open(12, 3, "/strip")  // It never moves, so it never joins.
  var plan = plan_for_strip()
  terms = Terms { time: 1s }
  plan.policy.grants.push(Grant { who: :process(ProcessId { pid: 11, start_time: 5 }), terms })
  for name in ["clod", "p10", "p11", "p12", "clod"] {
    plan.policy.grants.push(Grant { who: :named(name), terms })
  }

  expect run_for(2s, plan)
  printed = Stdout.out.utf8_lossy()
  [first, second, total] = printed.lines().last_items(3) else panic("there are many lines")
  expect first.ends_with("s  no reader was named clod")
  expect second.ends_with("s  no reader was named p12")
  expect total.contains("total: 3 readers") and printed.count("no reader") == 2
}
