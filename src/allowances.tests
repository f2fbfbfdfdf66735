fn granted(terms: Terms, max_pause: Duration, min_pause: Duration = 0s) -> Allowance {
  var allowance = Allowance.new(max_pause, min_pause)
  allowance.grant(terms)
  allowance
}

test "pauses are brief, and stop when the allowance is used up" {
  var allowance = granted(Terms { time: 1s }, max_pause: 400ms), now = Clock.monotonic()
  var lengths = List<Duration>()
  while allowance.next_pause(now) is some(pause) {
    allowance.begin(pause)
    expect allowance.next_pause(now) is none
    lengths.push(allowance.end(pause.until))
    expect allowance.next_pause(pause.until + 19ms) is none
    now = pause.until + 20ms
  }

  expect lengths == [375ms, 375ms, 225ms]
  expect allowance.is_used_up
}

test "an allowance of nothing, or of just the slack, allows no pause" {
  allowance = granted(Terms { time: each(0s, 25ms) }, max_pause: 1s)
  expect allowance.next_pause(Clock.monotonic()) is none and allowance.is_used_up
}

test "a pause is charged for the time that it really took" {
  var allowance = granted(Terms { time: 1s }, max_pause: 1s)
  start = Clock.monotonic()
  pause = allowance.next_pause(start) else panic("nothing is spent")
  allowance.begin(pause)
  expect allowance.held(start + 10ms) == 10ms

  took = each(100ms, 3s)
  expect allowance.end(start + took) == took
  expect allowance.held(start + 1h) == took
  expect allowance.is_used_up == (took == 3s)
}

type Lateness = Int where 0 <= it <= 25

test "pauses that end within their slack never exceed the allowance" (
  total_ms: u16,
  lateness: List<Lateness>,
) {
  total = Duration.from_ms(total_ms)
  var allowance = granted(Terms { time: total }, max_pause: 500ms)
  var now = Clock.monotonic()
  var held = 0s
  for late_ms in lateness {
    pause = allowance.next_pause(now) else break
    allowance.begin(pause)
    ended = pause.until + Duration.from_ms(late_ms)
    _ = allowance.end(ended)
    held += ended - now
    now = ended + 20ms
  }

  expect held <= total
}

// An allowance, and a clock that its reader's pauses and scanning move on.
type Account { allowance: Allowance, now: MonotonicTime }

fn account_of(time: Duration, percent: grants.Rate, min_pause: Duration = 0s) -> Account {
  allowance = granted(Terms { time, percent }, max_pause: 500ms, min_pause)
  Account { allowance, now: Clock.monotonic() }
}

fn Account.scan(edit self, time: Duration) {
  @allowance.earn(@now, @now + time)
  @now += time
}

// Pauses for as long as it may, and returns how long that was.
fn Account.hold(edit self, late: Duration = 0s) -> Duration {
  pause = @allowance.next_pause(@now) else return 0s
  @allowance.begin(pause)
  @now = pause.until + late
  @allowance.end(@now)
}

test "scanning earns its share, up to the time that was given" {
  var account = account_of(1s, 20)
  expect account.hold() == 475ms
  account.scan(1s)
  expect account.allowance.balance == 725ms
  account.scan(1h)
  expect account.allowance.balance == 1s
}

test "a plain time is never refilled, though its scanning is counted" {
  var account = account_of(each(0s, 25ms, 400ms), 0)
  _ = account.hold()
  account.scan(1h)
  expect account.allowance.is_used_up and account.hold() == 0s
  expect account.allowance.scanned == 1h
}

test "one that has run out waits until it has a whole pause in hand, or all of its time" {
  (time, wait, length) = each((500ms, 4750ms, 475ms), (1s, 4750ms, 475ms), (100ms, 750ms, 75ms))
  var account = account_of(time, 10)
  while not account.allowance.is_used_up {
    account.scan(20ms)
    _ = account.hold()
  }

  account.scan(wait - 1ms)
  expect account.hold() == 0s
  account.scan(1ms)
  expect account.hold() == length
}

test "what a late pause overspent is paid off first" {
  var account = account_of(1s, 100)
  expect account.hold(late: 2525ms) == 3s
  account.scan(2499ms)
  expect account.allowance.balance == 499ms and account.hold() == 0s
}

test "the part of a look's time that was spent paused earns nothing" {
  var account = account_of(1s, 100)
  last_look = account.now
  _ = account.hold()
  account.allowance.earn(last_look, account.now + 10ms)
  expect account.allowance.scanned == 10ms and account.allowance.balance == 535ms
}

test "no pause is planned that would have to end before the shortest is over" {
  account = account_of(1s, 0, min_pause: 420ms)
  end_by = account.now + 420ms
  expect account.allowance.next_pause(account.now, end_by - 1us) is none
  expect account.allowance.next_pause(account.now, end_by)?.until == end_by
}

test "the shortest pause has to be in hand, and its slack too" {
  (time, length) = each((444_999us, 0s), (445ms, 420ms))
  var account = account_of(time, each(0, 100), min_pause: 420ms)
  account.scan(1h)
  expect account.hold() == length
}

test "a plain time is used up when it has too little left for the shortest pause" {
  (time, is_used_up) = each((919ms, true), (920ms, false))
  var account = account_of(time, 0, min_pause: 420ms)
  expect account.hold() == 475ms
  account.scan(1h)
  expect account.allowance.is_used_up == is_used_up
  expect account.hold() == if is_used_up { 0s } else { 420ms }
}

test "one that earns hasn't run out then, and just waits until it has enough" {
  var account = account_of(600ms, 100, min_pause: 420ms)
  expect account.hold() == 475ms and not account.allowance.is_used_up
  account.scan(319ms)
  expect account.hold() == 0s
  account.scan(1ms)
  expect account.hold() == 420ms
}

type Turns = List<(u16, Lateness)> where it.size <= 40

test "no stretch holds more than the time, and the share of the scanning in it" (
  time_ms: u16,
  percent: grants.Rate,
  turns: Turns,
) {
  time = Duration.from_ms(time_ms)
  var account = account_of(time, percent), pauses = List<Duration>()
  for (scan_ms, late_ms) in turns {
    account.scan(Duration.from_ms(scan_ms))
    pauses.push(account.hold(Duration.from_ms(late_ms)))
  }

  for first in 0..turns.size {
    var held = 0s, scanned = 0s
    for last in first..turns.size {
      if last > first { scanned += Duration.from_ms(turns[last].0) }
      held += pauses[last]
      expect held <= time + scanned * percent / 100
    }
  }
}
