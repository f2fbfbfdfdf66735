// Tells which of the processes that share a descriptor are reading through it.
//
// Linux doesn't say. But it counts what each process reads and writes, in all its files and pipes
// together, and this compares those counts with how far the descriptor's offset has moved.
import ./meters { Counters, Reads }
import ./readers { ProcessId, Sighting }
import ./scans { Cursor, FileId, Offset }

// One process's hold on a descriptor.
pub data Handle { process: ProcessId, descriptor: Int, file: FileId }

pub fn Handle.new(process: ProcessId, cursor: Cursor) -> Handle {
  Handle { process, descriptor: cursor.descriptor, file: cursor.file }
}

// A share is an average over about this many of the offset's latest moves. After `settling_moves`,
// one skip can't take it below `nearly_all`.
const moves_remembered = 32
const settling_moves = 12

const next_to_nothing = 0.001
const half = 0.5
const nearly_all = 0.9

// How much of each move a process's count has matched.
type Share { average: F64 = 0.0, unmatched: Int = 0 }

fn Share.record(edit self, counted: Int, moved: Int, weight: F64) {
  // A look reads the offsets before the counts, so a count can be one look early.
  matched = min(@unmatched + counted, moved)
  @unmatched = min(@unmatched + counted - matched, counted)
  if moved > 0 { @average += (F64(matched) / F64(moved) - @average) * weight }
}

type Holder {
  handle: Handle,
  parent: Int,
  was_at: Offset? = none,  // at the look before
  offset: Offset,
  is_stopped: Bool = false,
  family: Handle,                 // the eldest that it shares the descriptor with, or itself
  apart_from: List<Handle> = [],  // its parent's descriptors that have turned out not to be its own
  moves: Int = 0,
  reads: Share = Share {},
  writes: Share = Share {},
}

fn Holder.moved(self) -> Int { @offset - (@was_at else @offset) }
fn Holder.is_active(self) -> Bool { @reads.average >= next_to_nothing }
fn Holder.is_settled(self) -> Bool { @moves >= settling_moves }
fn Holder.is_parent_of(self, other: Holder) -> Bool { @handle.process.pid == other.parent }

// Whether two descriptors can't be the same one. A shared offset may move while a look goes from
// one process to the next, but that can't leave one behind where the other was at the look before.
fn Holder.is_apart_from(self, other: Holder) -> Bool {
  if @handle.file != other.handle.file { return true }
  own_start = @was_at else return false
  other_start = other.was_at else return false
  @moved() >= 0 and other.moved() >= 0 and (@offset < other_start or other.offset < own_start)
}

// A descriptor is taken to be inherited until it has been seen apart from all of the parent's.
fn Holder.find_family(edit self, elders: [Holder]) {
  @family = @handle
  for elder in reverse elders {
    if not elder.is_parent_of(self) or @apart_from.has(elder.handle) { continue }
    if @is_apart_from(elder) { @apart_from.push(elder.handle) } else { @family = elder.family }
  }
}

// Whether no other known process could have moved its offset.
fn Holder.is_alone(self, holders: [Holder]) -> Bool {
  holders.all(other => other.handle.process == @handle.process or @is_apart_from(other))
}

// While one reader is stopped, the rest have the descriptor to themselves. That doesn't show that
// it has given up reading.
fn Holder.is_standing_in(self, holders: [Holder]) -> Bool {
  @is_settled()
    and not @is_stopped
    and holders.any(other => other.is_stopped and other.family == @family and other.is_active())
}

fn Holder.record(edit self, counted: Reads, is_standing_in: Bool) {
  moved = max(@moved(), 0)
  is_evidence = moved > 0 and not is_standing_in
  if is_evidence { @moves += 1 }

  weight = if is_evidence { 1.0 / F64(min(@moves, moves_remembered)) } else { 0.0 }
  @reads.record(counted.requested, moved, weight)
  @writes.record(counted.written, moved, weight)
}

// The shares that one holder, or several together, have read and written.
data Traffic { read: F64 = 0.0, written: F64 = 0.0 }

// The most that could have been read from the file, and then sent down a pipe.
fn Traffic.passed_on(self) -> F64 { min(@read, @written) }

// How one holder compares with the rest of its family.
data Position { handle: Handle, own: Traffic, others: Traffic, is_parent: Bool }

fn Holder.position_in(self, family: [Holder]) -> Position {
  var others = Traffic {}
  for other in family {
    if other.handle == @handle { continue }
    others.read += other.reads.average
    others.written += other.writes.average
  }

  Position {
    handle: @handle,
    own: Traffic { read: @reads.average, written: @writes.average },
    others,
    is_parent: family.any(other => @is_parent_of(other)),
  }
}

fn Position.may_be_fed(self) -> Bool { @others.passed_on() >= @own.read * half }

// Its reads account for the whole scan, or its writes for what its workers read. One that's only
// collecting the others' output doesn't count.
fn Position.may_read_it_all(self) -> Bool {
  feeds_workers = @is_parent and @own.passed_on() >= @others.read * nearly_all
  only_collects = @may_be_fed() and @own.written < @own.read * half
  (@own.read >= nearly_all or feeds_workers) and not only_collects
}

fn Position.leaves_it_to_workers(self) -> Bool {
  @is_parent and (@may_be_fed() or @others.read >= nearly_all)
}

// `family` is in order of age.
fn readers_among(family: [Holder]) -> List<Handle> {
  active = family.filter(holder => holder.is_active())
  if active.size <= 1 { return active.map(holder => holder.handle) }

  // A newcomer's first few moves mustn't displace a known reader.
  has_settled = active.any(holder => holder.is_settled())
  judged = active
    .filter(holder => holder.is_settled() or not has_settled)
    .map(holder => holder.position_in(active))
  if judged.first_where(each => each.may_read_it_all()) is some(only) { return [only.handle] }
  if not has_settled { return [] }

  judged.filter(each => not each.leaves_it_to_workers()).map(each => each.handle)
}

pub type Sharing {
  holders: Map<Handle, Holder> = Map(),
  counters: Map<ProcessId, Counters> = Map(),
}

pub fn Sharing.new() -> Sharing { Sharing {} }

// Each descriptor that a look found, from the eldest process to the youngest.
fn Sharing.holders_in(self, sightings: Map<ProcessId, Sighting>) -> List<Holder> {
  var holders = List<Holder>()
  for process, seen in sightings {
    for cursor in seen.cursors {
      handle = Handle(process, cursor)
      (parent, offset, is_stopped) = (seen.parent, cursor.offset, seen.condition is :stopped)
      holders.push(match @holders.get(handle) {
        some(last) => Holder { ..last, parent, was_at: last.offset, offset, is_stopped }
        none => Holder { handle, parent, offset, is_stopped, family: handle }
      })
    }
  }

  holders.sort_by(holder => (holder.handle.process.start_time, Int(holder.handle.process.pid)))
  for at in 0..holders.size { holders[at].find_family(holders[..at]) }
  holders
}

// What a holder has read and written since the last look.
fn Sharing.traffic_of(self, holder: Holder, seen: Sighting, holders: [Holder]) -> Reads {
  before = @counters.get(holder.handle.process)
  var counted = if before is some(then) and seen.counters is some(now) {
    now.since(then)
  } else {
    Reads {}
  }

  // Linux doesn't count a splice or a skip. But if nobody else could have made a move, it did.
  has_hidden_company = seen.may_share_unseen and seen.counters is not none
  if counted.requested < holder.moved() and not has_hidden_company and holder.is_alone(holders) {
    counted.requested = holder.moved()
  }

  counted
}

// Takes in a look, and returns the descriptors that are being moved by some other process.
pub fn Sharing.find_unread(edit self, sightings: Map<ProcessId, Sighting>) -> Set<Handle> {
  var holders = @holders_in(sightings)
  for at in 0..holders.size {
    seen = sightings.get(holders[at].handle.process) else panic("it's from this look")
    counted = @traffic_of(holders[at], seen, holders)
    is_standing_in = holders[at].is_standing_in(holders)
    holders[at].record(counted, is_standing_in)
  }

  var unread = Set<Handle>()
  for _, family in holders.group_by(holder => holder.family) {
    reading = readers_among(family)
    for holder in family {
      if holder.moves > 0 and not reading.has(holder.handle) { unread.add(holder.handle) }
    }
  }

  @holders = Map.of(holders, holder => (holder.handle, holder))
  @counters.clear()
  for process, seen in sightings { @counters[process] = seen.counters else continue }
  unread
}
