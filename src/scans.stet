// Follows one process's file offsets from look to look, to tell where it's reading and how fast.
import ./policy { Policy }

// Names a file whatever path or link it was opened by.
pub data FileId { device: Int, inode: Int }

pub type Offset = Int where 0 <= it

// Where one open descriptor stands.
pub data Cursor { descriptor: Int, file: FileId, offset: Offset }

// Why a scan ended.
pub type Break = sought_backward | stalled | changed_files | closed_file | left_it_to_another

// A speed isn't trusted until it has been measured for this long.
const warm_up = 250ms

// A speed is an average over about this much of the latest time, or this many of the reader's rests
// if that's longer. So a rest only takes about a seventh off it, and the next batch puts that back.
const shortest_memory = 1s
const rests_remembered = 6

// A rest is forgotten over this many times its length, so that it outlasts a long batch.
const rest_lifetime = 32

// The longest time that a reader has lately stood still while it was free to run.
type Rest { seen: Duration = 0s, age: Duration = 0s }

fn Rest.length(self) -> Duration { @seen - @age / rest_lifetime }

fn Rest.record(edit self, idle: Duration, ran: Duration, held: Duration) {
  @age += idle + ran
  if idle >= @length() {
    self = Rest { seen: idle }
  } else if held > 0s and idle + ran + held >= @length() {
    @age = 0s  // The pause may have hidden another.
  }
}

type Speedometer { speed: F64 = 0.0, measured: Duration = 0s }

fn Speedometer.record(edit self, bytes: F64, took: Duration, memory: Duration) {
  past = min(@measured, memory)
  if past + took > 0s {
    @speed = (@speed * past.float_seconds() + bytes) / (past + took).float_seconds()
  }

  @measured += took
}

// An unbroken forward pass through one file.
pub type Scan {
  pub readonly cursor: Cursor,
  pub readonly idle: Duration = 0s,  // since the offset last moved, leaving out pauses
  held: Duration = 0s,               // in pauses since then
  rest: Rest = Rest {},
  // A reader may have spent some of a pause sleeping, or waiting for work that went on without it.
  // So its own pace is somewhere between these two. They're the same if it hasn't been paused.
  at_most: Speedometer = Speedometer {},
  at_least: Speedometer = Speedometer {},
  pace: F64 = 0.0,
}

// In bytes a second, or none while the scan is too young to tell.
pub fn Scan.speed(self) -> F64? {
  if @at_most.measured >= warm_up { @pace } else { none }
}

// Its speed if none of its pauses was spent waiting.
pub fn Scan.top_speed(self) -> F64 { @at_most.speed }

// The speed is measured from one move to the next, so that a reader that takes a large tile and
// then computes for a while has a steady speed.
fn Scan.move_to(edit self, offset: Offset, ran: Duration, held: Duration) {
  bytes = F64(offset - @cursor.offset)
  took = @idle + ran
  paused = @held + held
  @rest.record(@idle, ran, paused)
  memory = max(shortest_memory, @rest.length() * rests_remembered)

  // A pause can hide a rest, or as long as the reader would usually take over what it read next.
  usual = Duration.from_float_seconds(bytes / @pace) else forever
  hidden = min(paused, max(@rest.length() + ran, usual - took))

  @at_most.record(bytes, took, memory)
  @at_least.record(bytes, took + hidden, memory)
  @pace = min(max(@pace, @at_least.speed), @at_most.speed)
  @cursor.offset = offset
  @idle = 0s
  @held = 0s
}

fn Scan.advance(
  edit self,
  before: [Cursor],
  cursors: [Cursor],
  ran: Duration,
  held: Duration,
  stall: Duration,
) -> Break? {
  cursor = cursors.first_where(each => is_same_stream(each, @cursor)) else {
    return if cursors.any(each => each.file != @cursor.file) {
      :changed_files
    } else {
      :closed_file
    }
  }

  if cursor.offset < @cursor.offset { return :sought_backward }
  if cursor.offset > @cursor.offset {
    @move_to(cursor.offset, ran, held)
    return none
  }

  // A reader may go on to another file without closing this one.
  if cursors.any(each => each.file != @cursor.file and has_moved(each, before)) {
    return :changed_files
  }

  @idle += ran
  @held += held
  if @idle >= stall { :stalled } else { none }
}

fn is_same_stream(a: Cursor, b: Cursor) -> Bool {
  a.descriptor == b.descriptor and a.file == b.file
}

// A descriptor that wasn't there before was opened at the start of its file.
fn has_moved(cursor: Cursor, before: [Cursor]) -> Bool {
  if before.has(cursor) { return false }
  cursor.offset > 0 or before.any(then => is_same_stream(cursor, then))
}

// A process may have several descriptors open. This follows the first that moves forward, until
// that scan breaks or another descriptor moves far behind it.
pub type Tracker { pub readonly scan: Scan? = none, pub readonly last_seen: List<Cursor> = [] }

pub fn Tracker.new() -> Tracker { Tracker {} }

// Whether `cursors` show that the scan has gone on, with no backward seek, stall or change of file.
pub spec fn Tracker.goes_on(self, cursors: [Cursor], ran: Duration, policy: Policy) -> Bool {
  @scan is some(scan) and any cursor in cursors {
    cursor.descriptor == scan.cursor.descriptor
      and cursor.file == scan.cursor.file
      and @reads_nothing_behind(cursor, policy.lead, cursors)
      and (cursor.offset > scan.cursor.offset
        or (cursor.offset == scan.cursor.offset
          and scan.idle + ran < policy.stall
          and @touches_no_file_but(cursor.file, cursors)))
  }
}

// Whether a descriptor is where it was, or is new and hasn't been read yet.
spec fn Tracker.is_untouched(self, cursor: Cursor) -> Bool {
  @last_seen.has(cursor)
    or (cursor.offset == 0 and every then in @last_seen {
      then.descriptor != cursor.descriptor or then.file != cursor.file
    })
}

spec fn Tracker.touches_no_file_but(self, file: FileId, cursors: [Cursor]) -> Bool {
  every cursor in cursors { cursor.file == file or @is_untouched(cursor) }
}

// Whether no descriptor on the same file is in use more than `margin` behind `place`.
spec fn Tracker.reads_nothing_behind(self, place: Cursor, margin: Int, cursors: [Cursor]) -> Bool {
  every cursor in cursors {
    cursor.file != place.file or place.offset - cursor.offset <= margin or @is_untouched(cursor)
  }
}

// Takes in a new look. Since the last one, the process was free to run for `ran`, and paused for
// `held`.
pub fn Tracker.follow(
  edit self,
  cursors: [Cursor],
  ran: Duration,
  policy: Policy,
  held: Duration = 0s,
) -> Break? {
  claim if old @scan is none { result is none }
  claim if old @scan is some(before) and result is none {
    (old self).goes_on(cursors, ran, policy) and @scan?.cursor.file == before.cursor.file
  }

  // After a break, the speed has to be measured again.
  claim if result is not none and @scan is some(after) { after.speed() is none }

  // Standing still adds up from look to look.
  claim if old @scan is some(before) and @scan is some(after) and result is none {
    after.idle == if after.cursor.offset == before.cursor.offset { before.idle + ran } else { 0s }
  }

  claim if @scan is some(scan) { cursors.has(scan.cursor) }
  claim @last_seen == cursors

  before = replace(edit @last_seen, copy cursors)
  if edit @scan is some(scan) {
    if scan.advance(before, cursors, ran, held, policy.stall) is some(ending) {
      @scan = none
      return ending
    }

    // Threads that take tiles in turn keep passing each other, so a short way back doesn't count.
    rear = try cursors.first_where(each => {
      each.file == scan.cursor.file
        and scan.cursor.offset - each.offset > policy.lead
        and has_moved(each, before)
    })

    @scan = Scan { cursor: rear }
    return :sought_backward
  }

  cursor = try cursors.first_where(now => {
    before.any(then => is_same_stream(now, then) and now.offset > then.offset)
  })

  @scan = Scan { cursor }
  none
}
