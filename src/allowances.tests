test "pauses are brief, and stop when the allowance is used up" {
  var allowance = Allowance.new(total: 1s, max_pause: 400ms), now = Clock.monotonic()
  var lengths = List<Duration>()
  while allowance.next_pause(now) is some(pause) {
    allowance.begin(pause)
    expect allowance.next_pause(now) is none
    lengths.push(allowance.end(pause.until))
    expect allowance.next_pause(pause.until + 19ms) is none
    now = pause.until + 20ms
  }

  expect lengths == [375ms, 375ms, 225ms]
  expect allowance.is_used_up()
}

test "an allowance of nothing, or of just the slack, allows no pause" {
  allowance = Allowance.new(total: each(0s, 25ms), max_pause: 1s)
  expect allowance.next_pause(Clock.monotonic()) is none and allowance.is_used_up()
}

test "a pause is charged for the time that it really took" {
  var allowance = Allowance.new(total: 1s, max_pause: 1s)
  start = Clock.monotonic()
  pause = allowance.next_pause(start) else panic("nothing is spent")
  allowance.begin(pause)
  expect allowance.held(start + 10ms) == 10ms

  took = each(100ms, 3s)
  expect allowance.end(start + took) == took
  expect allowance.held(start + 1h) == took
  expect allowance.is_used_up() == (took == 3s)
}

type Lateness = Int where 0 <= it <= 25

test "pauses that end within their slack never exceed the allowance" (
  total_ms: u16,
  lateness: List<Lateness>,
) {
  total = Duration.from_ms(total_ms)
  var allowance = Allowance.new(total, max_pause: 500ms), now = Clock.monotonic(), held = 0s
  for late_ms in lateness {
    pause = allowance.next_pause(now) else break
    allowance.begin(pause)
    ended = pause.until + Duration.from_ms(late_ms)
    _ = allowance.end(ended)
    held += ended - now
    now = ended + 20ms
  }

  expect held <= total
}
