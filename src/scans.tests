const strip = FileId { device: 1, inode: 7 }
const twin_on_other_disk = FileId { device: 2, inode: 7 }
const tuning = Policy { stall: 1s }

fn at(offset: Offset, file: FileId = strip, descriptor: Int = 3) -> Cursor {
  Cursor { descriptor, file, offset }
}

fn Tracker.look(edit self, cursors: [Cursor]) -> Break? { @follow(cursors, 125ms, tuning) }

// Has read 1,000 bytes at each look, up to offset 4,000.
fn steady() -> Tracker {
  var tracker = Tracker.new()
  for step in 0..=4 { _ = tracker.look([at(step * 1000)]) }
  tracker
}

fn Tracker.speed(self) -> F64? { (try @scan).speed() }

test "an open file isn't a scan until its offset moves forward" {
  var tracker = Tracker.new()
  for offset in [500, 500, 100] { expect tracker.look([at(offset)]) is none }
  expect tracker.scan is none and tracker.last_seen == [at(100)]

  expect tracker.look([at(200)]) is none
  expect tracker.scan?.cursor == at(200) and tracker.speed() is none
}

test "a steady reader's speed is measured" { expect steady().speed() == 8000.0 }

test "a reader of large tiles has a steady speed" {
  var tracker = Tracker.new()
  for step in 0..40 {
    expect tracker.look([at(step / 4 * 4000)]) is none
    if step >= 8 { expect tracker.speed() == 8000.0 }
  }
}

test "the speed follows a reader that slows down" {
  var tracker = steady()
  for step in 1..=40 { _ = tracker.look([at(4000 + step * 100)]) }
  expect tracker.speed() is some(speed) and 800.0 < speed < 850.0
}

test "each way that a scan ends" {
  (cursors, ending) = each(
    (copy [at(3999)][..], Break.sought_backward),
    (copy [at(5000, twin_on_other_disk)][..], Break.changed_files),
    (copy [at(5000, descriptor: 4)][..], Break.closed_file),
    (List<Cursor>(), Break.closed_file),
  )

  var tracker = steady()
  expect tracker.look(cursors) == ending
  expect tracker.scan is none
}

test "a reader stalls after a second of running without moving" {
  var tracker = steady()
  for _ in 0..7 { expect tracker.look([at(4000)]) is none }
  expect tracker.look([at(4000)]) == :stalled
}

test "time spent paused is neither a stall nor slowness" {
  var tracker = steady()
  for _ in 0..100 {
    expect tracker.follow([at(4000)], 0s, tuning, held: 125ms) is none
  }

  _ = tracker.look([at(5000)])
  expect tracker.speed() == 8000.0
}

test "of several descriptors, the one that moves is followed" {
  var tracker = Tracker.new()
  for step in 0..3 { _ = tracker.look([at(64), at(step * 10, descriptor: 9)]) }
  expect tracker.scan?.cursor == at(20, descriptor: 9)
}

fn on_twin(offset: Offset) -> Cursor { at(offset, twin_on_other_disk, descriptor: 4) }

test "a reader that reads another file has changed files, though the first is still open" {
  var tracker = steady()

  // The new descriptor may be found before its first read, or only after.
  if each(true, false) { expect tracker.look([at(4000), on_twin(0)]) is none }
  expect tracker.look([at(4000), on_twin(100)]) == :changed_files
  expect tracker.look([at(4000), on_twin(200)]) is none
  expect tracker.scan?.cursor == on_twin(200)

  // Going back to the first file is a change too, wherever in it the reader goes.
  expect tracker.look([at(each(0, 4100)), on_twin(200)]) == :changed_files
}

test "a scan goes on while another file is read in step with it, or just stays open" {
  var tracker = steady()
  expect tracker.look([at(5000), on_twin(100)]) is none
  expect tracker.look([at(5000), on_twin(100)]) is none
  expect tracker.scan?.cursor == at(5000)
}

test "reading the same file through a second descriptor isn't a change of files" {
  var tracker = steady()
  expect tracker.look([at(4000), at(64, descriptor: 4)]) is none
}

test "a descriptor that moves more than the lead behind the scan is followed in its place" {
  var tracker = steady()
  (offset, ending, followed) =
    each((0, none, 3), (2999, some(Break.sought_backward), 4), (3000, none, 3))
  cursors = [at(4000), at(offset, descriptor: 4)]
  expect tracker.follow(cursors, 125ms, Policy { lead: 1000 }) == ending
  expect tracker.scan?.cursor.descriptor == followed
}

test "a descriptor that was left far behind doesn't break the scan" {
  var tracker = Tracker.new()
  for step in 0..9 {
    cursors = [at(64), at(step * 1000, descriptor: 4)]
    expect tracker.follow(cursors, 125ms, Policy { lead: 1000 }) is none
  }
}

test "a seek to the largest offset doesn't overflow" {
  var tracker = steady()
  expect tracker.follow([at(Int.max_value())], 1us, tuning) is none
}
