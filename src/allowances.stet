// Keeps account of how long one reader has been held, and decides how long it may be held next.

// A signal is sent a little after it's due. Each pause leaves this much of its limits unused, so
// that a late end still keeps within them.
pub const slack = 25ms

// A reader runs for at least this long between pauses, so that they can't add up to one long one.
const rest = 20ms

// A pause that's under way, and is due to end at `until`.
pub data Pause { since: MonotonicTime, until: MonotonicTime }

// By this time the guard has ended the pause, if this program hasn't.
pub fn Pause.limit(self) -> MonotonicTime { @until + slack }

pub type Allowance {
  pub readonly total: Duration,
  pub readonly max_pause: Duration,
  pub readonly spent: Duration = 0s,  // in pauses that have ended
  pub readonly pauses: Int = 0,       // how many those were
  pub readonly pause: Pause? = none,
  rests_until: MonotonicTime = MonotonicTime.distant_past(),
}
  // A pause that's under way can run to its end, and its slack, within both limits.
  claim if @pause is some(pause) { fits(pause, @spent, @total, @max_pause) }

spec fn fits(pause: Pause, spent: Duration, total: Duration, max_pause: Duration) -> Bool {
  longest = (pause.until - pause.since).micros() + slack.micros()
  pause.since < pause.until
    and longest <= max_pause.micros()
    and spent.micros() + longest <= total.micros()
}

// Whether this is `earlier` at a later time. Its limits are the same, nothing that was spent has
// been given back, and a pause that was under way still is, or has been counted.
pub spec fn Allowance.continues(self, earlier: Allowance) -> Bool {
  @total == earlier.total
    and @max_pause == earlier.max_pause
    and @spent >= earlier.spent
    and @pauses >= earlier.pauses
    and (earlier.pause is none or @pause == earlier.pause or @pauses > earlier.pauses)
}

pub fn Allowance.new(total: Duration, max_pause: Duration) -> Allowance {
  claim result.total == total and result.max_pause == max_pause
  claim result.spent == 0s and result.pause is none

  Allowance { total, max_pause }
}

// Whether what's left is too little for another pause.
pub fn Allowance.is_used_up(self) -> Bool { @total - @spent <= slack }

// The longest pause that may begin now and be over at `end_by`, if there's room for one.
pub fn Allowance.next_pause(
  self,
  now: MonotonicTime,
  end_by: MonotonicTime = MonotonicTime.distant_future(),
) -> Pause? {
  claim if result is some(pause) {
    pause.since == now and pause.until <= end_by and @allows(pause)
  }

  until = min(end_by, now + (min(@max_pause, @total - @spent) - slack))
  if @pause is none and @rests_until <= now < until { Pause { since: now, until } } else { none }
}

pub spec fn Allowance.allows(self, pause: Pause) -> Bool {
  @pause is none and fits(pause, @spent, @total, @max_pause)
}

pub fn Allowance.begin(edit self, pause: Pause) {
  proved require @allows(pause)

  @pause = pause
}

// Charges the time that the pause really took, even if it ended late, and returns that time.
pub fn Allowance.end(edit self, ended: MonotonicTime) -> Duration {
  require @pause is some(pause) and pause.since <= ended
  claim @pause is none and @spent == old @spent + result
  claim old @pause is some(pause) and result == ended - pause.since

  // If the pause ended on time, the reader is still within its allowance.
  claim if old @pause is some(pause) and ended <= pause.until + slack {
    @spent <= @total and result <= @max_pause
  }

  pause = @pause.take() else panic("a pause is under way")
  held = ended - pause.since
  @spent += held
  @pauses += 1
  @rests_until = ended + rest
  held
}

// All the time that the reader has been held, counting a pause that's under way.
pub fn Allowance.held(self, now: MonotonicTime) -> Duration {
  if @pause is some(pause) { @spent + (now - pause.since) } else { @spent }
}
