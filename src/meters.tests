// Each thread has had half of its bytes from storage.
fn threads(requested: [(Int, Int)]) -> Counters {
  by_thread = Map.of(
    requested,
    ((thread, bytes)) => (thread, Reads { requested: bytes, from_storage: bytes / 2 }),
  )

  Counters { threads: by_thread }
}

test "only what's read between two measurements counts" {
  var meter = Meter.new()
  meter.record(threads([(10, 9000)]))
  expect meter.total is none
  meter.record(threads([(10, 9100)]))
  meter.record(none)
  meter.record(threads([(10, 20_000)]))
  meter.record(threads([(10, 20_020)]))
  expect meter.total == Reads { requested: 120, from_storage: 60 }
}

test "threads may start, end and reuse an id" {
  var meter = Meter.new()
  meter.record(threads([(10, 1000), (11, 5000)]))
  meter.record(threads([(10, 1000), (11, 5200), (12, 40)]))
  meter.record(threads([(10, 1000), (11, 6)]))
  expect meter.total == Reads { requested: 246, from_storage: 123 }
}

test "the whole process's counters are used, except when it has just waited for a child" {
  var meter = Meter.new()
  for (main_thread, requested, child_faults) in [
    (0, 500, 0),
    (0, 600, 0),
    (20, 9000, 7),
    (20, 9003, 7),
  ] {
    whole = Whole { reads: Reads { requested }, child_faults }
    meter.record(Counters { ..threads([(10, main_thread)]), whole })
  }

  expect meter.total?.requested == 123
}
