import ./readers { ProcessId, Sighting }
import ./scans { Cursor }

const strip = FileId { device: 1, inode: 7 }
const tuning = Policy { lead: 1000, reach: 4000 }

// A reader that moves `step` bytes at each look.
data Mover { offset: Offset = 0, step: Int = 100, file: FileId = strip }

type Field {
  movers: List<Mover>,
  readers: List<Reader>,
  now: MonotonicTime,
  policy: Policy = tuning,
  founded: Int = 0,
  log: List<Event> = [],
}

fn field_of(movers: [Mover]) -> Field {
  now = Clock.monotonic()
  readers = List.filled_by(movers.size, at => {
    Reader.new(ProcessId { pid: 10 + at, start_time: 0 }, tuning, now)
  })

  Field { movers, readers, now }
}

// Looks ten times a second, and returns each reader's group number, or 0 for none.
fn Field.run(edit self, time: Duration) -> List<Int> {
  for _ in 0..time / 100ms {
    @now += 100ms
    for at, edit mover in @movers {
      mover.offset += mover.step
      cursor = Cursor { descriptor: 3, file: mover.file, offset: mover.offset }
      _ = @readers[at].observe(Sighting { name: "r", cursors: [cursor] }, @now, @policy)
    }

    regroup(edit @readers, edit @founded, @policy, 100ms, edit @log)
  }

  @readers.map(reader => reader.group?.number else 0)
}

fn Field.departures(self) -> List<Departure> {
  @log.filter_map(event => if event.change is :left(_, why) { why } else { none })
}

test "readers are grouped once their speeds are known" {
  var field = field_of([Mover {}, Mover { offset: 500, step: 80 }])
  expect field.run(300ms) == [0, 0]
  expect field.run(300ms) == [1, 1]
}

test "a reader that's far away, much slower or on another file gets its own group" {
  other = each(
    Mover { offset: 4001 },
    Mover { step: 49 },
    Mover { file: FileId { device: 1, inode: 8 } },
    Mover { file: FileId { device: 2, inode: 7 } },
  )

  var field = field_of([Mover {}, other, Mover {}])
  expect field.run(10s) == [1, 2, 1]
}

test "the policy says what counts as slow" {
  (slow_percent, expected) = each((29, [1, 1]), (31, [1, 2]))
  var field = field_of([Mover {}, Mover { step: 30 }])
  field.policy.slow_percent = slow_percent
  expect field.run(5s) == expected
}

test "a chain of neighbors doesn't stretch a group beyond its reach" {
  var field = field_of([Mover {}, Mover { offset: 4000 }, Mover { offset: 8000 }])
  expect field.run(1s) == [1, 1, 2]
}

test "persistently slow readers form another group" {
  var field = field_of([Mover { step: 50 }, Mover { step: 50 }, Mover { step: 50 }])
  expect field.run(2s) == [1, 1, 1]
  for at in [0, 2] { field.movers[at].step = 10 }
  expect field.run(3s) == [1, 1, 1]
  expect field.run(2s) == [2, 1, 2]
  expect field.departures() == [:too_slow, :too_slow]
}

test "a short slow spell is put up with" {
  var field = field_of([Mover {}, Mover {}])
  _ = field.run(2s)
  field.movers[0].step = 10
  _ = field.run(2s)
  field.movers[0].step = 100
  expect field.run(10s) == [1, 1] and field.departures().is_empty()
}

test "time at speed pays off as much time spent slow, and a new group forgives the rest" {
  var field = field_of([Mover {}])
  _ = field.run(1s)
  field.readers[0].note_pace(is_slow: true, elapsed: 2s)
  _ = field.run(500ms)
  expect field.readers[0].slow_for == 1500ms

  field.readers[0].leave()
  expect field.run(100ms) == [2] and field.readers[0].slow_for == 0s
}

test "a leader that gets out of reach leaves, just once" {
  var field = field_of([Mover {}, Mover { step: 150 }])
  expect field.run(10s) == [1, 1]
  expect field.run(10s) == [1, 2]
  expect field.departures() == [:out_of_reach]
}

test "groups that draw together merge" {
  var field = field_of([Mover { offset: 6000 }, Mover { step: 120 }, Mover { step: 120 }])
  expect field.run(5s) == [1, 2, 2]
  expect field.run(6s) == [1, 1, 1]
}

test "a reader that seeks backward or changes files leaves, and has to be measured again" {
  var field = field_of([Mover {}, Mover {}])
  _ = field.run(1s)
  (change, later_group) =
    each((Mover { offset: 800 }, 1), (Mover { file: FileId { device: 1, inode: 8 } }, 2))
  field.movers[1] = change
  expect field.run(100ms) == [1, 0]
  expect field.run(300ms) == [1, 0]
  expect field.run(200ms) == [1, later_group]
}

test "a reader that stalls leaves" {
  var field = field_of([Mover {}, Mover {}])
  _ = field.run(1s)
  field.movers[0].step = 0
  expect field.run(1900ms) == [1, 1]
  expect field.run(100ms) == [0, 1]
}
