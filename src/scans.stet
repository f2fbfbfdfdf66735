// Follows one process's file offsets from look to look, to tell where it's reading and how fast.

// Names a file whatever path or link it was opened by.
pub data FileId { device: Int, inode: Int }

pub type Offset = Int where 0 <= it

// Where one open descriptor stands.
pub data Cursor { descriptor: Int, file: FileId, offset: Offset }

// Why a scan ended.
pub type Break = sought_backward | stalled | changed_files | closed_file

// A speed isn't trusted until it has been measured for this long.
const warm_up = 250ms

// A speed is an average over about this much of the reader's latest running time.
const speed_memory = 1s

// An unbroken forward pass through one file. Its times leave out the time spent paused.
pub type Scan {
  pub readonly cursor: Cursor,
  pub readonly idle: Duration = 0s,  // since the offset last moved
  measured: Duration = 0s,
  average_speed: F64 = 0.0,
}

// In bytes a second, or none while the scan is too young to tell.
pub fn Scan.speed(self) -> F64? {
  if @measured >= warm_up { @average_speed } else { none }
}

// The speed is measured from one move to the next, so that a reader that takes a large tile and
// then computes for a while has a steady speed.
fn Scan.move_to(edit self, offset: Offset, ran: Duration) {
  took = @idle + ran
  period = @measured + took
  if period > 0s {
    bytes = @average_speed * @measured.float_seconds() + F64(offset - @cursor.offset)
    @average_speed = bytes / period.float_seconds()
  }

  @cursor.offset = offset
  @measured = min(period, speed_memory)
  @idle = 0s
}

fn Scan.advance(edit self, cursors: [Cursor], ran: Duration, stall: Duration) -> Break? {
  cursor = cursors.first_where(each => is_same_stream(each, @cursor)) else {
    return if cursors.any(each => each.file != @cursor.file) {
      :changed_files
    } else {
      :closed_file
    }
  }

  if cursor.offset < @cursor.offset { return :sought_backward }
  if cursor.offset > @cursor.offset {
    @move_to(cursor.offset, ran)
    return none
  }

  @idle += ran
  if @idle >= stall { :stalled } else { none }
}

fn is_same_stream(a: Cursor, b: Cursor) -> Bool {
  a.descriptor == b.descriptor and a.file == b.file
}

// A process may have several descriptors open. This follows the first that moves forward, until
// that scan breaks.
pub type Tracker { pub readonly scan: Scan? = none, last_seen: List<Cursor> = [] }

pub fn Tracker.new() -> Tracker { Tracker {} }

// Whether the process had any watched file open at the last look.
pub fn Tracker.has_file_open(self) -> Bool { not @last_seen.is_empty() }

// Whether `cursors` show that the scan has gone on, with no backward seek, stall or change of file.
pub spec fn goes_on(scan: Scan, cursors: [Cursor], ran: Duration, stall: Duration) -> Bool {
  any cursor in cursors {
    cursor.descriptor == scan.cursor.descriptor
      and cursor.file == scan.cursor.file
      and (cursor.offset > scan.cursor.offset
        or (cursor.offset == scan.cursor.offset and scan.idle + ran < stall))
  }
}

// Takes in a new look. `ran` is how long the process was free to run since the last one.
pub fn Tracker.follow(edit self, cursors: [Cursor], ran: Duration, stall: Duration) -> Break? {
  claim (result is not none) == (old @scan is not none and @scan is none)
  claim if old @scan is some(before) and @scan is some(after) {
    goes_on(before, cursors, ran, stall) and after.cursor.file == before.cursor.file
  }

  // Standing still adds up from look to look.
  claim if old @scan is some(before) and @scan is some(after) {
    after.idle == if after.cursor.offset == before.cursor.offset { before.idle + ran } else { 0s }
  }

  claim if @scan is some(scan) { cursors.has(scan.cursor) }

  before = replace(edit @last_seen, copy cursors)
  if edit @scan is some(scan) {
    ending = try scan.advance(cursors, ran, stall)
    @scan = none
    return ending
  }

  cursor = try cursors.first_where(now => {
    before.any(then => is_same_stream(now, then) and now.offset > then.offset)
  })

  @scan = Scan { cursor }
  none
}
