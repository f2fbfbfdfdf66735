import sim
import system { FakeDisk }
import tasks
import unix { FakeProcess, FileControl, FileInfo, Process, ProcessControl, SignalKind }
import ./brakes { Guard }
import ./grants { Terms }
import ./machine { FakeGuard }
import ./readers { Condition, GroupId, ProcessId, Sighting, Standing }
import ./scans { Cursor, FileId, Offset }

const strip = FileId { device: 1, inode: 7 }
const tuning = Policy { lead: 1000 }

with Fs, Disk, FileInfo, FileControl = FakeDisk.new(),
  Guard = FakeGuard.new(),
  Process, ProcessControl = FakeProcess { live_pids: [10, 11, 12] }

fn Reader.move_to(
  edit self,
  offset: Offset,
  condition: Condition = :running,
  standing: Standing = :free,
  ago: Duration = 0s,
) {
  cursors: List<Cursor> = [Cursor { descriptor: 3, file: strip, offset }]
  sighting = Sighting { name: "r", condition, standing, cursors }
  _ = @observe(sighting, Clock.monotonic() - ago, Policy { ..tuning, stall: 1h })
}

// One group, whose pids count up from 10. Each member has been reading a byte a second.
fn group_at(offsets: [Offset]) -> List<Reader> {
  start = Clock.monotonic() - 2s
  List.filled_by(offsets.size, at => {
    var reader = Reader.new(ProcessId { pid: 10 + at, start_time: 0 }, tuning, start)
    for back in reverse 0..3 { reader.move_to(offsets[at] - back, ago: back * 1s) }
    reader.join(GroupId { file: strip, number: 1 })
    reader.allowance.grant(Terms { time: 700ms })
    reader
  })
}

// Paces once, and returns the signals that were sent.
fn signals(
  edit readers: [Reader],
  look_age: Duration = 0s,
  min_pause: Duration = 0s,
) -> List<(Int, SignalKind)> {
  var log = List<Event>()
  earlier = Process.sent_signals.size
  pace(edit readers, Policy { ..tuning, min_pause }, Clock.monotonic() - look_age, edit log)
  Process.sent_signals[earlier..].map(sent => (sent.pid, sent.what))
}

test "a leader is paused past the lead, and goes on when half of it is gone" {
  var readers = group_at([100, 1100, 1101])
  expect signals(edit readers) == [(12, :stop)]
  readers[0].move_to(600)
  expect signals(edit readers) == []
  readers[0].move_to(601)
  expect signals(edit readers) == [(12, :cont)]
}

// A group whose leader was paused 100 ms ago, and whose rear has since got to `rear`.
fn paused_group(rear: Offset) -> List<Reader> {
  sim.set_max_delay(0ms)  // Its tests check deadlines to the millisecond.
  var readers = group_at([100, 1101])
  expect signals(edit readers, min_pause: 200ms) == [(11, :stop)]
  _ = tasks.sleep(100ms)
  readers[0].move_to(rear)
  readers
}

test "it then stays paused just until the minimum, even if its lead grows again" {
  var readers = paused_group(rear: 601)
  expect signals(edit readers, min_pause: 200ms) == []
  if each(false, true) { readers.push(group_at([100])[0]) }
  _ = tasks.sleep(99ms)
  expect signals(edit readers, min_pause: 200ms) == []
  _ = tasks.sleep(1ms)
  expect signals(edit readers, min_pause: 200ms) == [(11, :cont)]
}

test "the minimum doesn't hold a reader that the rear has reached, or soon could" {
  var readers = paused_group(rear: each(1000, 1101, 2000))
  expect signals(edit readers, min_pause: 200ms) == [(11, :cont)]
}

test "nor one that has left its group or been left alone, or that may have become a job" {
  var readers = paused_group(rear: 601)
  expect signals(edit readers, min_pause: 200ms) == []
  match each(0..3) {
    0 => readers[0].leave()
    1 => readers[1].leave()
    else => readers[1].move_to(1101, standing: each(Standing.job, Standing.hidden))
  }

  expect signals(edit readers, min_pause: 200ms) == [(11, :cont)]
}

test "readers that tie for the rear all run, and so does a reader alone" {
  var tied = group_at([5000, 100, 100]), alone = group_at([5000])
  expect signals(edit tied) == [(10, :stop)]
  expect signals(edit alone) == []
}

test "a paused reader goes on when it becomes the rearmost, or leaves the group" {
  var readers = group_at([100, 5000])
  expect signals(edit readers) == [(11, :stop)]
  readers[each(0, 1)].leave()
  expect signals(edit readers) == [(11, :cont)]
}

test "each pause ends on time, and they stop when the allowance is used up" {
  sim.set_max_delay(0ms)  // This checks deadlines to the millisecond.
  var readers = group_at([100, 5000])
  for length in [475ms, 200ms] {
    expect signals(edit readers) == [(11, :stop)]
    _ = tasks.sleep(length - 1ms)
    expect signals(edit readers) == []
    _ = tasks.sleep(1ms)
    expect signals(edit readers) == [(11, :cont)]
    _ = tasks.sleep(25ms)
  }

  expect signals(edit readers) == []
}

test "a foreground job, or a process that someone else stopped, gets no signal" {
  var readers = group_at([100, 5000])
  readers[1].move_to(5001, each(Condition.stopped, Condition.foreground))
  expect signals(edit readers) == []
}

test "a leader is only paused once a look shows that it's not a job" {
  var readers = group_at([100, 5000])
  readers[0].move_to(101, standing: :job)
  readers[1].move_to(5001, standing: each(Standing.job, Standing.hidden, Standing.unchecked))
  expect signals(edit readers) == []
  readers[1].move_to(5002)
  expect signals(edit readers) == [(11, :stop)]
}

test "a pause ends if the reader may have become a job, but not just for want of a check" {
  var readers = group_at([100, 5000])
  expect signals(edit readers) == [(11, :stop)]
  readers[1].move_to(5000, standing: :unchecked)
  expect signals(edit readers) == []
  readers[1].move_to(5000, standing: each(Standing.job, Standing.hidden))
  expect signals(edit readers) == [(11, :cont)]
}

test "a process that may not be signaled isn't tried again" {
  var readers = group_at([100, 5000])
  ProcessControl.signal_exact.answer_next(:failed(:denied))
  expect signals(edit readers) == []
  expect signals(edit readers) == [] and not readers[1].is_paused()
}

test "a reader that can't be continued is left with the guard, unless it's gone" {
  var readers = group_at([100, 5000])
  expect signals(edit readers) == [(11, :stop)]
  readers[0].move_to(5000)
  ProcessControl.signal_exact.answer_next(:failed(:denied))
  expect signals(edit readers) fails brakes.Failure.cannot_resume(11)
  expect readers[1].is_paused() and Guard.uncover never called

  ProcessControl.signal_exact.answer_next(:failed(:missing))
  expect signals(edit readers) == [] and not readers[1].is_paused()
}

test "nobody is paused without a guard" {
  var readers = group_at([100, 5000])
  Guard.cover.answer_next(each(:lost, :timed_out, :canceled))
  expect signals(edit readers) fails brakes.Failure.guard_lost
  expect Process.sent_signals.is_empty()
}

test "an old look can end a pause, but can't begin one" {
  var readers = group_at([100, 5000])
  expect signals(edit readers, look_age: 250ms) == [] and Guard.uncover.calls.size == 1
  expect signals(edit readers, look_age: 240ms) == [(11, :stop)]
  readers[0].move_to(5000)
  expect signals(edit readers, look_age: 1h) == [(11, :cont)]
}

shared type SlowGuard { delay_ms: Size }

SlowGuard is Guard {
  fn uncover(self, _process: ProcessId) -> Guard.uncover { :uncovered }

  fn cover(self, _process: ProcessId, _until: MonotonicTime) -> Guard.cover {
    Sim.delay(@delay_ms)
    :covered
  }
}

test "nobody is stopped if telling the guard outlasts the look, or the pause itself" {
  (delay_ms, max_pause, stops) = each((300, 500ms, 0), (100, 100ms, 0), (100, 500ms, 1))
  var readers = group_at([100, 5000])
  readers[1].allowance = allowances.Allowance.new(max_pause)
  readers[1].allowance.grant(Terms { time: 1h })
  with Guard = SlowGuard { delay_ms } { expect signals(edit readers).size == stops }
}

test "what a reader needs goes by its group's rear, and the slower of two that tie for it" {
  var readers = group_at([100, 200, 5000, 5000, 2])
  _ = tasks.sleep(1s)
  for at, offset in [499, 499, 5499, 5099, 3] { readers[at].move_to(offset) }
  readers[4].leave()
  expect readers.map(reader => reader.speed()) == [200.0, 150.0, 250.0, 50.0, 1.0]
  expect readers.map(reader => percent_needed(reader, readers)) == [33, 0, 67, 0, none]
}
