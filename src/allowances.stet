// Keeps account of what one reader has spent and earned, and decides how long it may be held next.
import ./grants { Terms }

// A signal is sent a little after it's due. Each pause leaves this much of its limits unused, so
// that a late end still keeps within them.
pub const slack = 25ms

// A reader runs for at least this long between pauses, so that they can't add up to one long one.
const rest = 20ms

// A pause that's under way, and is due to end at `until`.
pub data Pause { since: MonotonicTime, until: MonotonicTime }

// By this time the guard has ended the pause, if this program hasn't.
pub fn Pause.limit(self) -> MonotonicTime { @until + slack }

pub type Allowance {
  pub readonly terms: Terms? = none,  // until its reader first joins a group
  pub readonly min_pause: Duration,
  pub readonly max_pause: Duration,
  // before any pause that's under way, and below 0 after a late one
  pub readonly balance: Duration = 0s,
  pub readonly scanned: Duration = 0s,  // its scanning time so far
  pub readonly spent: Duration = 0s,    // in pauses that have ended
  pub readonly pauses: Int = 0,         // how many those were
  pub readonly pause: Pause? = none,
  pub readonly is_used_up: Bool = false,  // it has run out, and hasn't earned enough since
  pub readonly shortfalls: Int = 0,       // how often it has run out since it was last full
  rests_until: MonotonicTime = MonotonicTime.distant_past(),
  counted_until: MonotonicTime = MonotonicTime.distant_past(),  // as spent or as scanned
}
  // A pause that's under way can run to its end, and its slack, within both limits.
  claim if @pause is some(pause) { fits(pause, @balance, @max_pause) and not @is_used_up }

  // It isn't due to end before the minimum.
  claim if @pause is some(pause) { pause.until - pause.since >= @min_pause }

  // It never has more than its TIME, and has nothing until it's granted.
  claim if @terms is some(terms) {
    @balance <= terms.time
  } else {
    @balance == 0s and @scanned == 0s
  }

  // The scanning time is bounded by the clock, so it can't overflow.
  claim 0s <= @scanned <= @counted_until - MonotonicTime.distant_past()

  // Once it has run out, it allows no pause until it has a whole one in hand, or all of its TIME.
  claim every method {
    if old @terms is some(terms) and old @is_used_up and not @is_used_up {
      @balance >= @max_pause or @balance == terms.time
    }
  }

spec fn fits(pause: Pause, balance: Duration, max_pause: Duration) -> Bool {
  longest = (pause.until - pause.since).micros() + slack.micros()
  pause.since < pause.until and longest <= max_pause.micros() and longest <= balance.micros()
}

// Whether this is `earlier` at a later time. Once granted, its limits are the same. It has gained
// no more than its share of the scanning since, and has lost nothing but by its own pauses. A pause
// that was under way still is, or has been counted.
pub spec fn Allowance.continues(self, earlier: Allowance) -> Bool {
  (earlier.terms is none or @terms == earlier.terms)
    and @min_pause == earlier.min_pause
    and @max_pause == earlier.max_pause
    and @spent >= earlier.spent
    and @scanned >= earlier.scanned
    and @forgone() >= earlier.forgone()
    and @pauses >= earlier.pauses
    and (@pauses > earlier.pauses or @balance >= earlier.balance)
    and (earlier.pause is none or @pause == earlier.pause or @pauses > earlier.pauses)
}

// What its terms have come to so far, less what it has and what it has spent. That's lost by
// scanning with a full balance. It's in hundredths of a microsecond, so that nothing is rounded.
spec fn Allowance.forgone(self) -> Int {
  due = if @terms is some(terms) {
    100 * terms.time.micros() + terms.percent * @scanned.micros()
  } else {
    0
  }

  due - 100 * (@balance.micros() + @spent.micros())
}

// The pauses that end in any stretch come to at most TIME, plus PERCENT of the scanning time in
// it, plus whatever a late pause has left owing.
pub proof fn every_stretch_is_limited(start: Allowance, end: Allowance) {
  require end.continues(start)
  claim if end.terms is some(terms) {
    held = end.spent.micros() - start.spent.micros()
    scanned = end.scanned.micros() - start.scanned.micros()
    owing = max(-end.balance.micros(), 0)
    100 * (held - owing) <= 100 * terms.time.micros() + terms.percent * scanned
  }
}

// It allows no pause until it has been granted.
pub fn Allowance.new(max_pause: Duration, min_pause: Duration = 0s) -> Allowance {
  claim result.terms is none and result.min_pause == min_pause and result.max_pause == max_pause
  claim result.spent == 0s and result.pause is none

  Allowance { min_pause, max_pause }
}

pub fn Allowance.grant(edit self, terms: Terms) {
  require @terms is none
  claim @terms == terms and @balance == terms.time

  @terms = terms
  @balance = terms.time
  @is_used_up = terms.time <= slack
}

// The longest pause that may begin now and be over at `end_by`, if there's room for one that lasts
// `min_pause`.
pub fn Allowance.next_pause(
  self,
  now: MonotonicTime,
  end_by: MonotonicTime = MonotonicTime.distant_future(),
) -> Pause? {
  claim if result is some(pause) {
    pause.since == now and pause.until <= end_by and @allows(pause)
  }

  // The minimum rules out no pause that's long enough, and changes none.
  claim every other: Pause {
    if other.since == now and now >= @rests_until and other.until <= end_by and @allows(other) {
      result is some(pause) and pause.until >= other.until
    }
  }

  if @pause is not none or @is_used_up { return none }
  until = min(end_by, now + (min(@max_pause, @balance) - slack))
  if until - now < @min_pause { return none }
  if @rests_until <= now < until { Pause { since: now, until } } else { none }
}

pub spec fn Allowance.allows(self, pause: Pause) -> Bool {
  @pause is none
    and not @is_used_up
    and fits(pause, @balance, @max_pause)
    and pause.until - pause.since >= @min_pause
}

pub fn Allowance.begin(edit self, pause: Pause) {
  proved require @allows(pause)

  @pause = pause
}

// Charges the time that the pause really took, even if it ended late, and returns that time.
pub fn Allowance.end(edit self, ended: MonotonicTime) -> Duration {
  require @pause is some(pause) and pause.since <= ended
  claim @pause is none and @spent == old @spent + result
  claim old @pause is some(pause) and result == ended - pause.since
  claim @balance == old @balance - result
    and @is_used_up == (@balance <= 25ms or (@terms?.percent == 0 and @balance - 25ms < @min_pause))

  // If the pause ended on time, the reader is still within its allowance.
  claim if old @pause is some(pause) and ended <= pause.until + slack {
    @balance >= 0s and result <= @max_pause
  }

  pause = @pause.take() else panic("a pause is under way")
  held = ended - pause.since
  @spent += held
  @balance -= held

  // What's too little for `min_pause` is of no more use, unless the reader can earn the rest.
  @is_used_up = @balance <= slack or (@terms?.percent == 0 and @balance - slack < @min_pause)
  if @is_used_up { @shortfalls += 1 }
  @pauses += 1
  @rests_until = ended + rest
  @counted_until = max(@counted_until, ended)
  held
}

// Credits the reader for scanning between two looks, apart from any time that it was paused.
pub fn Allowance.earn(edit self, since: MonotonicTime, until: MonotonicTime) {
  claim if @pause is not none { self == old self }
  claim if @terms is some(terms) {
    @balance == min(old @balance + (@scanned - old @scanned) * terms.percent / 100, terms.time)
  }

  terms = @terms else return
  time = until - max(since, @counted_until)
  if @pause is not none or time <= 0s { return }

  @counted_until = until
  @scanned += time
  @balance = min(@balance + time * terms.percent / 100, terms.time)
  if @balance >= min(@max_pause, terms.time) and @balance > slack { @is_used_up = false }
  if @balance == terms.time { @shortfalls = 0 }
}

// All the time that the reader has been held, counting a pause that's under way.
pub fn Allowance.held(self, now: MonotonicTime) -> Duration {
  if @pause is some(pause) { @spent + (now - pause.since) } else { @spent }
}

// What the reader has left, counting a pause that's under way. It has nothing while it's in debt.
pub fn Allowance.in_hand(self, now: MonotonicTime) -> Duration {
  under_way = if @pause is some(pause) and pause.since < now { now - pause.since } else { 0s }
  max(@balance - under_way, 0s)
}
