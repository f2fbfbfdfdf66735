// What's known about one process that has, or has had, a watched file open.
import ./allowances { Allowance }
import ./meters { Counters, Meter }
import ./policy { Policy }
import ./scans { Break, Cursor, FileId, Offset, Tracker }

// Process 1 can't be stopped by a signal, so it's never a reader.
pub type Pid = Int where 2 <= it, "has to be a process id above 1"

// The start time tells a process from a later one that gets the same pid.
pub data ProcessId { pid: Pid, start_time: Int }

pub data GroupId { file: FileId, number: Int }

// Whether a process can be paused without harm.
pub type Condition =
  | running
  | stopped     // by a signal or a debugger
  | foreground  // a shell's foreground job, which would lose its terminal if it stopped

// Whether a process is a shell's job, which could be killed if it was paused.
pub type Standing =
  | free
  | job
  | hidden     // /proc doesn't show enough to tell
  | unchecked  // this look didn't settle it

// What one look at a process found.
pub data Sighting {
  name: Text,
  condition: Condition = :running,
  standing: Standing = :unchecked,
  cursors: List<Cursor>,   // those on watched files, apart from the ones in `unread`
  unread: List<Int> = [],  // the descriptors that it only shares with whoever is moving them
  parent: Int = 0,
  may_share_unseen: Bool = false,  // with a process that the look doesn't cover
  counters: Counters? = none,
}

// The most that a process has been seen to do with a watched file.
pub type Role = holds | shares | scans

pub type Reader {
  pub readonly process: ProcessId,
  pub readonly name: Text,
  pub readonly condition: Condition = :running,
  pub readonly standing: Standing = :unchecked,
  pub readonly tracker: Tracker,
  pub readonly group: GroupId? = none,
  pub allowance: Allowance,
  pub readonly meter: Meter,
  pub refuses_signals: Bool = false,
  pub was_spared: Bool = false,    // a pause, for being a job
  pub is_caught_up: Bool = false,  // so its pause only goes on to last the minimum
  pub readonly slow_for: Duration = 0s,
  pub readonly role: Role = :holds,
  pub readonly has_file_open: Bool = false,
  pub readonly last_move: MonotonicTime,  // the latest look that found it at a new offset
  last_look: MonotonicTime,
  held_at_last_look: Duration = 0s,
  pub readonly is_stopped_by_another: Bool = false,
}
  // A group's members are all scanning the group's own file.
  claim if @group is some(group) {
    @tracker.scan is some(scan) and scan.cursor.file == group.file
  }

pub fn Reader.new(process: ProcessId, policy: Policy, now: MonotonicTime) -> Reader {
  claim result.allowance.terms is none
  claim result.allowance.min_pause == policy.min_pause
  claim result.allowance.max_pause == policy.max_pause

  Reader {
    process,
    name: "",
    tracker: Tracker.new(),
    allowance: Allowance.new(policy.max_pause, policy.min_pause),
    meter: Meter.new(),
    last_move: now,
    last_look: now,
  }
}

pub fn Reader.file(self) -> FileId? { @tracker.scan?.cursor.file }
pub fn Reader.offset(self) -> Offset? { @tracker.scan?.cursor.offset }
pub fn Reader.speed(self) -> F64? { (try @tracker.scan).speed() }
pub fn Reader.is_paused(self) -> Bool { @allowance.pause is not none }
pub fn Reader.in_hand(self) -> Duration { @allowance.in_hand(@last_look) }

// Whether this is the same process as `earlier`, with the allowance that it had.
pub spec fn Reader.continues(self, earlier: Reader) -> Bool {
  @process == earlier.process and @allowance.continues(earlier.allowance)
}

// Whether this is the same process as `earlier`, as of the same look.
pub spec fn Reader.is_seen_as(self, earlier: Reader) -> Bool {
  @process == earlier.process
    and @name == earlier.name
    and @is_stopped_by_another == earlier.is_stopped_by_another
    and @last_look == earlier.last_look
    and @allowance.scanned == earlier.allowance.scanned
    and @condition == earlier.condition
    and @standing == earlier.standing
    and identical(@tracker, earlier.tracker)
}

// Whether it's in no group, and has to have its speed measured before it can join one.
pub spec fn Reader.is_newcomer(self) -> Bool { @group is none and @speed() is none }

// Whether its name, condition, standing, file and offset are those that a look found.
pub spec fn Reader.agrees_with(self, sightings: Map<ProcessId, Sighting>) -> Bool {
  sightings.get(@process) is some(seen)
    and @name == seen.name
    and @condition == seen.condition
    and @standing == seen.standing
    and if @tracker.scan is some(scan) { seen.cursors.has(scan.cursor) }
}

// Whether a look at `now` finds no backward seek, stall or change of file.
pub spec fn Reader.goes_on(self, sighting: Sighting, now: MonotonicTime, policy: Policy) -> Bool {
  @tracker.goes_on(sighting.cursors, @running_time(now), policy)
}

// Whether any scanning time that the look at `now` has added is due to it. It was in a group, and
// not stopped by someone else. It isn't stopped now, and got no more than has passed.
pub spec fn Reader.has_earned_fairly(
  self,
  earlier: Reader,
  sighting: Sighting,
  now: MonotonicTime,
) -> Bool {
  added = @allowance.scanned - earlier.allowance.scanned
  added == 0s
    or (earlier.group is not none
      and not earlier.is_stopped_by_another
      and sighting.condition is not :stopped
      and added <= now - earlier.last_look)
}

// How long it has been free to run since the last look.
fn Reader.running_time(self, now: MonotonicTime) -> Duration {
  (now - @last_look) - (@allowance.held(now) - @held_at_last_look)
}

// Takes in a new look. If the reader's scan has ended, it leaves its group, and this says why.
pub fn Reader.observe(edit self, sighting: Sighting, now: MonotonicTime, policy: Policy) -> Break? {
  // It only keeps its group if it hasn't sought backward, stalled or changed files.
  claim if @group is not none {
    @group == old @group and (old self).goes_on(sighting, now, policy)
  }

  // Nothing but scanning wins back any of its allowance.
  claim @allowance == old @allowance or (@group is not none and sighting.condition is not :stopped)
  claim @has_earned_fairly(old self, sighting, now) and @last_look == now
  claim @is_stopped_by_another == (sighting.condition is :stopped and not @is_paused())

  ran = @running_time(now)
  @name = sighting.name
  @condition = sighting.condition
  @standing = sighting.standing
  @has_file_open = not sighting.cursors.is_empty() or not sighting.unread.is_empty()
  @meter.record(sighting.counters)
  @held_at_last_look = @allowance.held(now)

  former_offset = @offset()
  is_handed_over = @tracker.scan is some(scan) and sighting.unread.has(scan.cursor.descriptor)
  ending = @tracker.follow(sighting.cursors, ran, policy, held: now - @last_look - ran)
  if ending is not none { @group = none }
  if @offset() != former_offset { @last_move = now }
  if @role is :holds and not sighting.unread.is_empty() { @role = :shares }
  if @tracker.scan is not none { @role = :scans }

  // There's no telling when a stop or a break came, so both looks have to find it scanning.
  was_stopped = @is_stopped_by_another
  @is_stopped_by_another = @condition is :stopped and not @is_paused()
  if @group is not none and not was_stopped and not @is_stopped_by_another {
    @allowance.earn(@last_look, now)
  }

  @last_look = now
  ending.map(why => if is_handed_over { Break.left_it_to_another } else { why })
}

pub fn Reader.join(edit self, group: GroupId) {
  proved require @file() == group.file

  @group = group
  @slow_for = 0s
}

pub fn Reader.leave(edit self) { @group = none }

// Time at speed pays off time spent slow, and doesn't wipe it out, so that short bursts can't keep
// a slow reader in its group.
pub fn Reader.note_pace(edit self, is_slow: Bool, elapsed: Duration) {
  @slow_for = if is_slow { @slow_for + elapsed } else { max(@slow_for - elapsed, 0s) }
}

// Two readers that share a group are reading the very same file.
pub proof fn companions_share_a_file(a: Reader, b: Reader) {
  claim if a.group is not none and a.group == b.group {
    a.file() is not none and a.file() == b.file()
  }
}
