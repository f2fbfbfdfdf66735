// Each thread has had half of its bytes from storage.
fn threads(requested: [(Int, Int)]) -> Counters {
  Map.of(
    requested,
    ((thread, bytes)) => (thread, Reads { requested: bytes, from_storage: bytes / 2 }),
  )
}

test "only what's read between two measurements counts" {
  var meter = Meter.new()
  meter.record(threads([(10, 9000)]))
  expect meter.total is none
  meter.record(threads([(10, 9100)]))
  meter.record(none)
  meter.record(threads([(10, 20_000)]))
  meter.record(threads([(10, 20_020)]))
  expect meter.total == Reads { requested: 120, from_storage: 60 }
}

test "threads may start, end and reuse an id" {
  var meter = Meter.new()
  meter.record(threads([(10, 1000), (11, 5000)]))
  meter.record(threads([(10, 1000), (11, 5200), (12, 40)]))
  meter.record(threads([(10, 1000), (11, 6)]))
  expect meter.total == Reads { requested: 246, from_storage: 123 }
}
