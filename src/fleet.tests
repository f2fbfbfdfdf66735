// These tests run the fleet against simulated programs, which really stop when they're signaled.
// The rules are checked from the programs' side, with none of the fleet's own accounts.
import sim
import system { FakeDisk }
import tasks
import unix { FakeProcess, FileControl, FileInfo, Process, ProcessControl }
import ./allowances
import ./brakes { Guard }
import ./grants { Grant, Terms }
import ./machine { FakeGuard }
import ./readers { Standing }
import ./report
import ./scans { Cursor, FileId }

const tuning = Policy {
  lead: 1000,
  reach: 8000,
  grants: [Grant { terms: Terms { time: 4s } }],
  max_pause: 300ms,
  stall: 1s,
  patience: 2s,
}

const interval = 50ms

fn give(
  time: Duration,
  percent: grants.Rate = 0,
  take to: grants.Who<ProcessId> = :anyone,
) -> Grant {
  Grant { who: to, terms: Terms { time, percent } }
}

table File | id: FileId {
  strip    | FileId { device: 1, inode: 7 }
  other    | FileId { device: 2, inode: 7 }
}

with Fs, Disk, FileInfo, FileControl = FakeDisk.new(),
  Guard = FakeGuard.new(),
  Process, ProcessControl = FakeProcess { live_pids: [10, 11, 12, 13] }

// Reads `batch` tiles that are `gap` apart, then sleeps for `rest`, and repeats.
data Rhythm {
  tile: Int,
  rest: Duration,
  batch: Int = 1,
  gap: Duration = 0s,
  tiles_read: Int = 0,
  asleep_for: Duration = 0s,
}

// Returns how much it read. A sleep runs on while the program is stopped, as on Linux.
fn Rhythm.live(edit self, time: Duration, is_stopped: Bool) -> Int {
  @asleep_for -= time
  if is_stopped { @asleep_for = max(@asleep_for, 0s) }

  before = @tiles_read
  while @asleep_for < 0s {
    @tiles_read += 1
    @asleep_for += if @tiles_read % @batch == 0 { @rest } else { @gap }
  }

  (@tiles_read - before) * @tile
}

data Program {
  name: Text,
  speed: Int,              // in bytes a millisecond
  rhythm: Rhythm? = none,  // in place of that steady speed
  file: File? = :strip,
  descriptor: Int = 3,
  offset: Int = 0,
  left_open: List<Cursor> = [],  // on files that it has moved on from
  parent: Size? = none,          // whose descriptor it has inherited, and doesn't use
  start_time: Int = 0,
  standing: Standing = :free,
  stopped_for: Duration? = none,
  is_halted: Bool = false,  // by someone else
  is_grouped: Bool = false,
  terms: Terms? = none,  // those that it's due, once it has joined a group
  held: Duration = 0s,
  scanned: Duration = 0s,
  // The most by which its time held exceeds its share of its scanning, in any stretch up to now.
  excess: Duration = 0s,
  idle: Duration = 0s,
  still_for: Duration = 0s,       // whether it was idle or stopped
  has_broken_scan: Bool = false,  // since the last look
}

type World {
  programs: List<Program>,
  fleet: Fleet,
  interval: Duration = interval,
  log: List<Event> = [],
  widest_gap: Int = 0,
}

const names: List<Text> = ["cloud", "crop", "water", "cloud"]

fn world_of(speeds: [Int], policy: Policy = tuning) -> World {
  sim.set_max_delay(0ms)  // The programs' clocks only move during the sleep between steps.
  programs = List.filled_by(speeds.size, at => Program { name: names[at], speed: speeds[at] })
  World { programs, fleet: Fleet.new(policy) }
}

fn Program.live(edit self, time: Duration, policy: Policy) {
  speed = if @is_halted { 0 } else { @speed }
  @still_for = if speed == 0 or @stopped_for is not none { @still_for + time } else { 0s }
  if edit @rhythm is some(rhythm) { @offset += rhythm.live(time, @stopped_for is not none) }
  if edit @stopped_for is some(stopped_for) {
    stopped_for += time
    @held += time
    @excess += time
    expect stopped_for <= policy.max_pause
  } else {
    if @rhythm is none { @offset += speed * time.micros() / 1000 }
    @idle = if speed == 0 { @idle + time } else { 0s }
    if @is_grouped and not @is_halted and @terms is some(terms) {
      @scanned += time
      @excess = max(@excess - time * terms.percent / 100, 0s)
    }
  }
}

fn Program.terms_due(self, pid: Int, given: [Grant]) -> Terms {
  var best = Terms { time: 60s, percent: 100 }, best_rank = 1
  for grant in given {
    rank = match grant.who {
      :process(process) if process.pid == pid and process.start_time == @start_time => 3
      :named(name) if name == @name => 2
      :anyone => 1
      else => 0
    }

    if rank >= best_rank {
      best = grant.terms
      best_rank = rank
    }
  }

  best
}

fn Program.cursor(self) -> Cursor? {
  Cursor { descriptor: @descriptor, file: (try @file).id, offset: @offset }
}

// Starts to read a file through a new descriptor, and doesn't close the old one.
fn Program.also_open(edit self, file: File) {
  @left_open.push(@cursor() else return)
  @file = file
  @descriptor += 1
  @offset = 1
  @has_broken_scan = true
}

fn Program.move_on(edit self) {
  @also_open(if @file == File.strip { :other } else { :strip })
}

fn World.sightings(self) -> Map<ProcessId, Sighting> {
  var sightings = Map<ProcessId, Sighting>()
  for at, program in @programs {
    var sighting = Sighting {
      name: program.name,
      standing: program.standing,
      cursors: program.left_open,
    }

    if program.stopped_for is not none or program.is_halted { sighting.condition = :stopped }
    if program.parent is some(parent) and @programs[parent].cursor() is some(inherited) {
      sighting.cursors.push(Cursor { ..inherited, descriptor: 0 })
    }

    if program.cursor() is some(cursor) { sighting.cursors.push(cursor) }
    sightings[ProcessId { pid: 10 + at, start_time: program.start_time }] = sighting
  }

  sightings
}

fn World.deliver_signals(edit self) {
  for sent in Process.sent_signals {
    edit program = @programs[sent.pid - 10]
    if sent.what is :stop { expect program.standing is :free and not program.is_halted }
    program.stopped_for = if sent.what is :stop { 0s } else { none }
  }

  Process.sent_signals.clear()
}

// Each program's group number, or 0 for none.
fn World.groups(self) -> List<Int> {
  List.filled_by(@programs.size, at => {
    @fleet.readers.first_where(reader => reader.process.pid == 10 + at)?.group?.number else 0
  })
}

fn World.check_rules(self) {
  numbers = @groups()
  policy = @fleet.policy
  for at, program in @programs {
    var is_rearmost = true
    for other_at, other in @programs {
      if numbers[at] == 0 or numbers[other_at] != numbers[at] { continue }
      expect other.file == program.file
      if other.offset < program.offset { is_rearmost = false }
    }

    if is_rearmost or program.standing is :job | :hidden { expect program.stopped_for is none }
    expect program.excess <= (program.terms?.time else 0s)
    if program.has_broken_scan or program.idle >= policy.stall { expect numbers[at] == 0 }

    // Pauses can only hide a stall for so long.
    if program.still_for > 2 * policy.stall + policy.max_pause { expect numbers[at] == 0 }
  }
}

fn World.step(edit self) {
  now = Clock.monotonic()
  @fleet.step(@sightings(), now, now, edit @log)
  @deliver_signals()
  @check_rules()
  for at, number in @groups() {
    edit program = @programs[at]
    program.has_broken_scan = false
    program.is_grouped = number != 0
    if program.is_grouped and program.terms is none {
      program.terms = program.terms_due(10 + at, @fleet.policy.grants)
    }

    reader = @fleet.readers.first_where(each => each.process.pid == 10 + at) else panic("it's seen")
    expect reader.allowance.terms == program.terms
    expect reader.allowance.scanned <= program.scanned
  }

  @widest_gap = max(@widest_gap, (@programs[1].offset - @programs[0].offset).abs())
}

// A sleep is rounded up to the millisecond, so the programs go by the clock.
fn World.wait(edit self, time: Duration) {
  start = Clock.monotonic()
  _ = tasks.sleep(time)
  for edit program in @programs { program.live(Clock.monotonic() - start, @fleet.policy) }
}

fn World.wait_for_look(edit self) { @wait(@fleet.next_step(@interval) - Clock.monotonic()) }

fn World.run(edit self, time: Duration) {
  end = Clock.monotonic() + time
  while Clock.monotonic() < end {
    @wait_for_look()
    @step()
  }
}

test "readers that would drift apart are kept together, at no cost to the slowest" {
  var paced = world_of([4, 5, 6])
  paced.run(10s)
  expect paced.groups() == [1, 1, 1] and paced.widest_gap <= 1000 + 50
  expect paced.programs[0].held == 0s

  var free = world_of([4, 5, 6], Policy { ..tuning, grants: [give(0s)] })
  free.run(10s)
  expect free.widest_gap == 10_000
}

test "a leader gets away once its allowance is used up, and reopening doesn't renew it" {
  var world = world_of([4, 7])
  world.run(20s)
  held = world.programs[1].held
  expect held >= 3950ms and world.groups() == [1, 2]

  world.programs[1].file = none
  world.run(1s)
  world.programs[1].file = :strip
  world.programs[1].offset = world.programs[0].offset
  world.run(2s)
  expect world.groups() == [1, 1] and world.programs[1].held == held
}

test "a leader goes on at once when the rear moves to another file and leaves the first open" {
  var world = world_of([4, 7])
  while world.programs[1].stopped_for is none { world.run(interval) }
  world.programs[0].move_on()
  world.step()
  expect world.groups() == [0, 1] and world.programs[1].stopped_for is none

  held = world.programs[1].held
  world.run(2s)
  expect world.groups() == [2, 1] and world.programs[1].held == held
}

test "the rearmost reader isn't paused for a descriptor that it inherited from the leader" {
  var world = world_of([4, 4, 4])
  for at, edit program in world.programs { program.offset = 3000 * at }
  world.programs[0].parent = 2
  world.run(2s)
  expect world.groups() == [1, 1, 1] and world.programs[0].held == 0s
  expect world.programs[1].held > 0s
}

test "a leader that hangs leaves its group, and keeps most of its allowance" {
  var world = world_of([1, 1])
  world.programs[1].offset = 7000
  while world.programs[1].stopped_for is none { world.run(interval) }
  world.programs[1].speed = 0
  world.run(2500ms)
  expect world.groups() == [1, 0] and world.programs[1].held < 1500ms
}

test "a paused leader goes on before a fast rear can pass it" {
  var world = world_of([40, 40])  // Each covers twice the lead between two looks.
  world.programs[1].offset = 1200
  while world.programs[1].stopped_for is none { world.run(1ms) }
  world.run(1ms)  // This goes as far as the next look.
  expect world.programs[0].offset < world.programs[1].offset
}

test "a group splits in two when half of it slows down, and each half is paced" {
  var world = world_of([8, 8, 8, 8], Policy { ..tuning, grants: [give(1h)] })
  world.run(1s)
  for at, speed in [2, 3] { world.programs[at].speed = speed }
  world.run(30s)
  expect world.groups() == [2, 2, 1, 1] and world.widest_gap <= 2000
  expect world.programs[2].held < 3s
}

test "a pause that the guard ended isn't charged for the time that this program was frozen" {
  var world = world_of([4, 7])
  world.programs[1].offset = 3000  // This is far enough for a pause of full length.
  while world.programs[1].stopped_for is none { world.run(interval) }
  world.programs[1].stopped_for = none
  world.wait(1m)
  world.step()
  expect world.fleet.readers[1].allowance.spent == tuning.max_pause
}

test "a pause that nobody ended is charged in full, so the reader isn't held again" {
  var world = world_of([4, 7])
  while world.programs[1].stopped_for is none { world.run(interval) }
  _ = tasks.sleep(1m)  // The guard is frozen too.
  machine.run(11, state: "T", start_time: 0)
  if each(false, true) { Fs.denied.push("/proc/11/stat") }
  world.step()
  allowance = world.fleet.readers[1].allowance
  expect allowance.spent == 1m and allowance.is_used_up
}

test "the totals are what the programs went through, even after one exits" {
  var world = world_of([4, 5, 6])
  world.run(5s)
  world.fleet.release_all(edit world.log)
  world.deliver_signals()
  held = world.programs[1].held + world.programs[2].held
  _ = world.programs.pop()
  world.step()

  pauses = world.log.count(event => event.change is :resumed(_, _))
  expect pauses > 0 and world.fleet.tally() == Tally { readers: 3, pauses, held }
  expect world.log.any(event => event.pid == 12 and event.change is :summed_up(_, _, :scans))
}

fn World.spared(self) -> List<Int> {
  @log.filter(event => event.change is :spared).map(event => Int(event.pid))
}

test "a job is reported once, when it would first have been paused" {
  var world = world_of([4, 5])
  for edit program in world.programs { program.standing = :job }
  world.run(900ms)
  expect world.groups() == [1, 1] and world.spared() == []
  for standing in [Standing.job, :free, :job] {
    world.programs[1].standing = standing
    world.run(2s)
    expect world.spared() == [11]
  }

  expect world.programs[1].held > 0s
}

test "a job that has no allowance isn't reported, since it wouldn't have been paused" {
  var world = world_of([4, 5], Policy { ..tuning, grants: [give(0s)] })
  world.programs[1].standing = :job
  world.run(3s)
  expect world.spared() == []
}

type Who = Int where 0 <= it < 4
type Speed = Int where 0 <= it <= 9

type Mishap =
  | set_speed(Speed)
  | seek_back
  | skip_ahead
  | open(File?)
  | move_on
  | start_over
  | restart
  | become(Standing)
  | halt(Bool)
  | rename(Who)

type Mishaps = List<(Who, Mishap)> where it.size <= 24

test "the rules hold whatever the programs do" (mishaps: Mishaps) { go_through(mishaps, tuning) }

test "they hold too for an allowance that's earned" (mishaps: Mishaps, percent: grants.Rate) {
  go_through(mishaps, Policy { ..tuning, grants: [give(400ms, percent)] })
}

type Minimum = Int where 0 <= it <= 275  // in milliseconds

test "and with a minimum pause" (mishaps: Mishaps, minimum: Minimum, percent: grants.Rate) {
  go_through(mishaps, Policy { ..tuning, grants: [give(1s, percent)], min_pause: minimum * 1ms })
}

type Target = anyone | name_of(Who) | id_of(Who)
type Gifts = List<(Target, u8, u8?)> where it.size <= 8

test "and when each program has its own" (mishaps: Mishaps, gifts: Gifts) {
  given = gifts.map(((target, time, percent)) => give(time * 10ms, percent else 0, match target {
    :anyone => :anyone
    :name_of(at) => :named(names[at])
    :id_of(at) => :process(ProcessId { pid: 10 + at, start_time: 0 })
  }))

  go_through(mishaps, Policy { ..tuning, grants: given })
}

fn go_through(mishaps: Mishaps, policy: Policy) {
  var world = world_of([4, 5, 6, 7], policy)
  world.run(1s)
  for (who, mishap) in mishaps {
    edit program = world.programs[who]
    match mishap {
      :set_speed(speed) => program.speed = speed
      :skip_ahead => {
        program.offset += 3000
        program.idle = 0s
        program.still_for = 0s
      }
      :seek_back => if program.offset > 0 {
        program.offset -= 1
        program.has_broken_scan = true
      }
      :open(file) => if file != program.file {
        program.file = file
        program.has_broken_scan = true
      }
      :move_on => program.move_on()
      :become(standing) => program.standing = standing
      :halt(is_halted) => program.is_halted = is_halted and program.stopped_for is none
      :rename(like) => program.name = names[like]
      :start_over => if program.file is some(file) and program.offset - 1 > tuning.lead {
        program.also_open(file)
      }
      :restart => program = Program {
        name: program.name,
        speed: program.speed,
        start_time: program.start_time + 1,
      }
    }

    world.step()
    world.run(700ms)
  }

  world.fleet.release_all(edit world.log)
  world.deliver_signals()
  expect world.programs.all(program => program.stopped_for is none)
}

test "the rules hold whoever hangs, wherever it is and whenever it does" {
  var world = world_of([1, 1, 1, 1])
  for at, edit program in world.programs { program.offset = 2500 * at }
  world.run(each(0..12) * 70ms)
  world.programs[each(0..4)].speed = 0
  world.run(3s)
}

type FastSpeed = Int where 100 <= it < 200
type HeadStart = Int where 0 <= it <= 4000
type Runners = List<(FastSpeed, HeadStart)> where 2 <= it.size <= 4

test "at steady speeds, the rearmost isn't paused even between looks" (runners: Runners) {
  _ = race(runners, min_pause: 0s)
}

test "nor is it with a minimum, which every pause then lasts" (runners: Runners, minimum: Minimum) {
  world = race(runners, min_pause: minimum * 1ms)
  for at in 0..runners.size {
    expect world.holds(at).all(hold => hold.length >= minimum * 1ms)
  }
}

fn race(runners: Runners, min_pause: Duration) -> World {
  policy = Policy { ..tuning, reach: 1 << 30, min_pause }
  var world = world_of(runners.map(runner => Int(runner.0)), policy)
  for at, (_, head_start) in runners { world.programs[at].offset = head_start }
  for _ in 0..100 {
    world.wait_for_look()
    rearmost = world.programs.min_by(program => program.offset) else panic("there are some")
    expect rearmost.stopped_for is none
    world.step()
  }

  world
}

fn mib_per_second(speed: Int) -> Int { (speed << 20) / 1000 }

// Cloud reads the strip at 20 MiB/s, and crop at 12. A third speed is water's, and a fourth is
// another cloud's.
fn detectors(given: [Grant], speeds: [Int] = [20, 12]) -> World {
  world_of(speeds.map(mib_per_second), Policy { lead: 8 << 20, reach: 32 << 20, grants: given })
}

const cloud = 0
const crop = 1
const water = 2
const other_cloud = 3

fn World.allowance_of(self, at: Int) -> allowances.Allowance { @fleet.readers[at].allowance }

// Returns how long that took.
fn World.run_until(edit self, is_done: fn(World) -> Bool) -> Duration {
  start = Clock.monotonic()
  loop {
    @run(1us)  // This goes as far as the next look.
    if is_done(self) { return Clock.monotonic() - start }
    expect Clock.monotonic() - start < 1m
  }
}

fn World.listing(self) -> Text {
  report.group_lines(@fleet.readers, Map.of_pairs([(File.strip.id, "strip")])).join("\n")
}

fn World.summary(self, at: Int) -> Text {
  report.event_line(events.summing_up(@fleet.readers[at]), Map())
}

fn World.got_away(self, at: Int) -> Bool {
  @log.any(event => event.pid == 10 + at and event.change is :left(_, :out_of_reach))
}

test "a leader that earns enough stays with its group" {
  var world = detectors([give(1s, percent: 100)])
  world.run(20s)
  expect world.groups() == [1, 1] and world.widest_gap < 12 << 20
  expect 7.5s < world.programs[cloud].held < 7.9s and world.programs[crop].held == 0s
  expect world.log.all(event => event.change is :joined(_) | :paused(_) | :resumed(_, _))

  world.fleet.release_all(edit world.log)
  leader = world.programs[cloud]
  share = (100.0 * leader.held.float_seconds() / leader.scanned.float_seconds()).round()
  expect 60.0 <= share <= 64.0
  expect world.summary(cloud).contains("s, {share}% of its scanning time)")
  expect world.summary(crop).contains("0 pauses (0.000s, 0% of its scanning time)")
}

test "by default, they're still together after ten minutes" {
  var world = detectors([])
  world.run(10m)
  expect world.groups() == [1, 1] and world.widest_gap < 12 << 20
}

test "a leader that earns too little runs out, is paused less often, and gets away" {
  var world = detectors([give(1s, percent: 20)])
  ran_out = world.run_until(now => now.allowance_of(cloud).is_used_up)
  respite = world.run_until(now => now.programs[cloud].stopped_for is not none)
  got_away = ran_out + respite + world.run_until(now => now.got_away(cloud))
  expect 3.5s < ran_out < 4.5s and respite > 2s and 10.5s < got_away < 11.5s
  expect 2s < world.programs[cloud].held < 2.5s
}

test "a long time without pauses saves up no more than the time that was given" {
  var world = detectors([give(1s, percent: 10)])
  world.programs[cloud].speed = mib_per_second(12)
  world.run(20s)
  expect world.listing().count("1.000s in hand") == 2
  world.programs[cloud].speed = mib_per_second(20)
  world.run(8s)
  expect 1s < world.programs[cloud].held <= 1.64s
}

test "a reader earns nothing while someone else has stopped it, even before it stalls" {
  var world = detectors([give(1s, percent: 20)])
  _ = world.run_until(now => now.allowance_of(cloud).is_used_up)
  before = world.allowance_of(cloud)
  world.programs[cloud].is_halted = true
  world.run(each(1s, 10s))
  world.wait_for_look()
  world.programs[cloud].is_halted = false
  world.step()
  expect world.allowance_of(cloud) == before
}

test "a reader earns in a group of its own" {
  var world = detectors([give(1s, percent: 20)])
  _ = world.run_until(now => now.allowance_of(cloud).is_used_up)
  world.programs[crop].file = none
  world.run(2s)
  expect world.allowance_of(cloud).balance == 25ms + 400ms
}

fn World.shortfalls(self) -> List<events.Change> {
  @log
    .map(event => event.change)
    .filter(change => change is :used_up_allowance | :used_up_for_now(_))
}

test "a plain time is reported as used up for good" {
  var world = detectors([give(1s)])
  world.run(20s)
  expect world.shortfalls() == [:used_up_allowance]
  expect world.programs[cloud].held <= 1s and world.got_away(cloud)
}

test "running out is reported once, until the reader has had all of its time in hand again" {
  var world = detectors([give(1s, percent: 20)])
  for times in 1..=2 {
    world.programs[cloud].offset = world.programs[crop].offset
    world.run(20s)
    expect world.shortfalls() == List.filled(times, events.Change.used_up_for_now(67))
  }
}

test "the figure is given however the pause ends, if the reader still has a group" {
  var world = detectors([give(100ms, percent: 20)])
  _ = world.run_until(now => now.programs[cloud].stopped_for is not none)
  world.wait(75ms)
  ending = each("guard", "shutdown", "close", "exit")
  match ending {
    "guard" => {
      world.programs[cloud].stopped_for = none
      world.wait(1m)
    }
    "shutdown" => world.fleet.release_all(edit world.log)
    "close" => world.programs[cloud].file = none
    else => world.programs[cloud] = Program { name: "next", speed: 0, start_time: 1 }
  }

  world.step()
  needed: Int? = if ending is "guard" | "shutdown" { 67 } else { none }
  expect world.shortfalls() == [:used_up_for_now(needed)]
}

test "a name beats an allowance for anyone, and an id beats a name" {
  given: List<Grant> = [give(0s, to: :named("cloud")), give(1s, percent: 100)]
  var by_name = detectors(given, [20, 12, 16])
  by_name.run(20s)
  expect by_name.programs[cloud].held == 0s and by_name.got_away(cloud)
  expect by_name.programs[water].held > 0s and by_name.groups() == [2, 1, 1]

  own = give(1s, percent: 100, to: :process(ProcessId { pid: 10 + cloud, start_time: 0 }))
  var by_id = detectors([own] + given, [20, 12, 16])
  by_id.run(20s)
  expect by_id.groups() == [1, 1, 1]
}

test "an allowance is kept under a new name, and earns nothing while the file is closed" {
  var world = detectors([give(1s, percent: 20), give(60s, to: :named("water"))])
  _ = world.run_until(now => now.allowance_of(cloud).is_used_up)
  world.programs[cloud].file = none
  world.run(10s)
  world.programs[cloud].name = "water"
  world.programs[cloud].file = :strip
  world.programs[cloud].offset = world.programs[crop].offset
  _ = world.run_until(now => now.programs[cloud].is_grouped)
  expect world.fleet.readers[cloud].in_hand() < 200ms
  for _ in 0..400 {
    world.run(interval)
    expect world.fleet.readers[cloud].in_hand() <= 1s
  }

  expect world.fleet.unmatched_names == ["water"]
}

test "the name that counts is the one at the first joining, and not the one it was found under" {
  var world = detectors([give(5s, to: :named("python3")), give(1s, to: :named("cloud"))])
  world.programs[cloud].name = "python3"
  world.run(200ms)
  world.programs[cloud].name = "cloud"
  world.run(200ms)
  expect world.allowance_of(cloud).terms == Terms { time: 1s }

  world.programs[cloud] = Program { name: "next", speed: 0, start_time: 1 }
  world.step()
  expect world.fleet.unmatched_names == ["python3"]
}

test "two processes of one name each have all of its allowance" {
  var world = detectors([give(1s, to: :named("cloud"))], [20, 12, 12, 20])
  world.run(20s)
  for at in [cloud, other_cloud] { expect 900ms < world.programs[at].held <= 1s }
}

data Hold { length: Duration, why: events.Release }

// The pauses of one program that have ended.
fn World.holds(self, at: Int) -> List<Hold> {
  @log.filter_map(event => {
    :resumed(length, why) = event.change else return none
    if event.pid == 10 + at { Hold { length, why } } else { none }
  })
}

// Runs the detectors for 20 s, with a look every 25 ms as by default.
fn scan_with(policy: Policy, speeds: [Int] = [20, 12]) -> World {
  var world = world_of(speeds.map(mib_per_second), policy)
  world.interval = 25ms
  world.run(20s)
  world
}

const close = Policy { lead: 8 << 20, reach: 32 << 20 }
const roomy = Policy { lead: 24 << 20, reach: 96 << 20, max_pause: 2s }

fn caught_up(times: Size, length: Duration) -> List<Hold> {
  List.filled(times, Hold { length, why: :caught_up })
}

test "a pause lasts until half of the lead is gone, if that's longer than the minimum" {
  min_pause = each(0s, 200ms, 340ms)
  expect scan_with(Policy { ..close, min_pause }).holds(cloud) == caught_up(22, 350ms)
  expect scan_with(Policy { ..roomy, min_pause }).holds(cloud) == caught_up(7, 1025ms)
}

test "a minimum gives fewer, longer pauses, and keeps the readers together" {
  world = scan_with(Policy { ..close, min_pause: 420ms })
  expect world.holds(cloud) == caught_up(18, 420ms) and world.holds(crop) == []
  expect world.groups() == [1, 1] and world.widest_gap < 12 << 20
  expect scan_with(Policy { ..roomy, min_pause: 1250ms }).holds(cloud) == caught_up(6, 1250ms)
}

test "the one minimum is for every reader" {
  world = scan_with(Policy { ..close, min_pause: 420ms }, [20, 12, 16])
  expect world.holds(cloud) == caught_up(18, 420ms) and world.holds(water) == caught_up(11, 420ms)
  expect world.groups() == [1, 1, 1]
}

test "a minimum that the lead has no room for still gives whole pauses" {
  min_pause = each(475ms, 1s)
  world = scan_with(Policy { ..close, min_pause, max_pause: min_pause + 25ms })
  expect world.holds(cloud).all(hold => hold.length == min_pause)
  expect world.groups() == [1, 1] and world.programs[cloud].held > 6s
}

test "with a minimum, running out is reported to a reader that's short, and to no other" {
  shortfalls = [give(1s), give(1s, percent: 20), give(500ms, percent: 100)].map(grant => {
    scan_with(Policy { ..close, min_pause: 420ms, grants: [grant] }).shortfalls()
  })

  expect shortfalls == [[:used_up_allowance], [:used_up_for_now(67)], []]
}

test "a rear that speeds up during a drawn-out pause doesn't pass the leader" {
  var world = scan_with(Policy { ..close, min_pause: 420ms })
  _ = world.run_until(now => now.programs[cloud].stopped_for is none)
  _ = world.run_until(now => now.programs[cloud].stopped_for is not none)
  world.programs[crop].speed = mib_per_second(each(13..48))
  while world.programs[cloud].stopped_for is not none {
    world.wait_for_look()
    expect world.programs[crop].offset < world.programs[cloud].offset
    world.step()
  }
}

test "a pause is put off until the rear would take long enough to reach the leader" {
  var world = detectors([])
  world.fleet = Fleet.new(Policy { ..close, min_pause: 1s, max_pause: 2s })
  _ = world.run_until(now => now.programs[cloud].stopped_for is not none)
  expect 18 << 20 <= world.widest_gap < 19 << 20  // Crop takes 1.5 s over that.
}

// Has a look every 25 ms, as by default.
fn world_in(rhythms: [Rhythm], policy: Policy = Policy {}) -> World {
  var world = world_of(rhythms.map(_ => 1), policy)
  world.interval = 25ms
  for at, rhythm in rhythms { world.programs[at].rhythm = rhythm }
  world
}

fn steady(mib_a_second: Int) -> Rhythm { Rhythm { tile: (mib_a_second << 20) / 50, rest: 20ms } }

// That's 19 MiB/s in all.
const in_batches = Rhythm { tile: 1 << 20, batch: 32, gap: 5ms, rest: 1.5s }

// Runs for `time`, and expects `is_right` after each look.
fn World.watch(edit self, time: Duration, is_right: fn(World) -> Bool) {
  end = Clock.monotonic() + time
  _ = @run_until(now => {
    expect is_right(now)
    Clock.monotonic() >= end
  })
}

fn World.speed_of(self, at: Int) -> F64 { @fleet.readers[at].speed() else panic("it's known") }

fn World.is_listed(self, at: Int, low_mib: Int, high_mib: Int) -> Bool {
  F64(low_mib << 20) <= @speed_of(at) <= F64(high_mib << 20)
}

fn World.is_together(self) -> Bool {
  numbers = @groups()
  numbers.all(number => number != 0 and number == numbers[0])
}

test "a reader that works in batches isn't grouped with one that's nearly four times as fast" {
  var world = world_in([in_batches, steady(70)])
  world.wait(each(0s, 100ms, 1s))
  world.run(10s)
  world.watch(35s, now => now.is_listed(0, 13, 26) and not now.is_together())
  expect world.programs[1].held < 5s
}

test "it stays with a steady one of the same speed" {
  var world = world_in([in_batches, steady(19)])
  world.wait(each(0s, 100ms, 1s))
  world.run(10s)
  world.watch(35s, now => now.is_listed(0, 13, 26) and now.is_together())
  expect not world.log.any(event => event.change is :left(_, _))
}

test "a reader that really slows down is split off" {
  (at_first, time) = each((steady(20), 10s), (in_batches, 15s))
  var world = world_in([steady(20), at_first])
  world.run(10s)
  expect world.is_together()
  world.programs[1].rhythm = steady(5)
  world.run(time)
  expect world.log.any(event => event.pid == 11 and event.change is :left(_, :too_slow))
}

type BatchSize = Int where 1 <= it <= 64
type GapMillis = Int where 1 <= it <= 50
type RestMillis = Int where 10 <= it <= 1900  // under --stall
data Habit { batch: BatchSize, gap: GapMillis, rest: RestMillis }

fn Habit.cycle(self) -> Duration { (@gap * (@batch - 1) + @rest) * 1ms }

fn Habit.at(self, mib_a_second: Int) -> Rhythm {
  tile = (mib_a_second << 20) * @cycle().ms() / 1000 / @batch
  Rhythm { tile, batch: @batch, gap: @gap * 1ms, rest: @rest * 1ms }
}

test "after a few batches, a speed is within a fifth of the true one, whatever the rests" (
  habit: Habit,
) {
  var world = world_in([habit.at(20), steady(1)])
  world.run(1s + 8 * habit.cycle())
  world.watch(1s + 2 * habit.cycle(), now => now.is_listed(0, 16, 24))
}

fn World.has_split(self) -> Bool { @log.any(event => event.change is :left(_, :too_slow)) }

test "pausing a leader that sleeps between tiles doesn't get its equal split off" {
  sleeper = Rhythm { tile: 1229 << 10, rest: 100ms }
  var world = world_in([sleeper, sleeper])
  world.programs[cloud].offset = 600 << 20
  world.run(1s)
  world.watch(36s, now => {
    now.is_together() and now.is_listed(cloud, 9, 16) and now.is_listed(crop, 9, 16)
  })

  expect world.programs[cloud].held > 25s and not world.has_split()
}

test "nor is anyone split off among three that sleep for longer" {
  rhythms = [3, 4, 5].map(speed => Rhythm { tile: 1 << 20, rest: 1s / speed })
  var world = world_in(rhythms, close)
  world.run(25s)
  expect world.is_together() and world.programs[2].held > 5s and not world.has_split()
}

type Pace = Int where 12 <= it <= 20  // in MiB/s, so the slowest has 60% of the fastest's
type HeadStartMib = Int where 0 <= it <= 600

test "however a leader sleeps and is paused, it isn't taken for faster, and nobody is split off" (
  habits: (Habit, Habit),
  paces: (Pace, Pace),
  head_start: HeadStartMib,
  has_short_lead: Bool,
) {
  pace_sleepers(habits, paces, head_start, lead_mib: if has_short_lead { 8 } else { 256 })
}

test "nor when each of its rests falls in a pause" {
  habits = (Habit { batch: 6, gap: 34, rest: 230 }, Habit { batch: 1, gap: 1, rest: 10 })
  pace_sleepers(habits, (17, 14), head_start: 0, lead_mib: 8)
}

fn pace_sleepers(
  habits: (Habit, Habit),
  paces: (Pace, Pace),
  head_start: HeadStartMib,
  lead_mib: Int,
) {
  var world =
    world_in([habits.0.at(paces.0), habits.1.at(paces.1)], Policy { lead: lead_mib << 20 })
  world.programs[0].offset = head_start << 20

  // The speeds settle while neither can be paused.
  for edit program in world.programs { program.standing = :job }
  world.run(1s + 6 * max(habits.0.cycle(), habits.1.cycle()))
  for edit program in world.programs { program.standing = :free }
  world.log.clear()

  world.watch(20s, now => {
    now.is_listed(0, 0, paces.0 * 4 / 3) and now.is_listed(1, 0, paces.1 * 4 / 3)
  })

  expect world.is_together() and not world.has_split()
}

test "a leader that's underrated when its pauses begin isn't split off for that" {
  habits = [Habit { batch: 41, gap: 1, rest: 270 }, Habit { batch: 29, gap: 1, rest: 281 }]
  var world = world_in([habits[0].at(14), habits[1].at(18)], Policy { lead: 8 << 20 })
  world.programs[0].offset = 92 << 20
  world.run(40s)
  expect not world.has_split()
}

test "a reader that slows down while its leader is being paused is still split off" {
  var world = world_in([steady(20), steady(20)])
  world.programs[cloud].offset = 600 << 20
  world.run(10s)
  world.programs[crop].rhythm = steady(5)
  world.run(10s)
  expect world.has_split() and not world.is_together()
}

test "so is the rear, when a leader that's being paused really speeds up" {
  var world = world_in([steady(20), steady(12)])
  world.run(35s)
  expect world.programs[cloud].held > 0s
  world.programs[cloud].rhythm = steady(60)
  world.run(10s)
  expect world.has_split() and not world.is_together()
}
