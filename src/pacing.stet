// Decides which leaders are paused, and when they go on.
import ./allowances { Pause }
import ./brakes
import ./events { Event, Release }
import ./policy { Policy }
import ./readers { Reader }

// A look that's this old is no reason to pause anyone, since the leader may have been overtaken.
pub const stale_after = 250ms

// Whether a member of `reader`'s own group is more than `distance` behind it.
pub spec fn is_ahead(reader: Reader, readers: [Reader], distance: Int) -> Bool {
  reader.group is not none and reader.tracker.scan is some(own) and any other in readers {
    other.group == reader.group
      and other.tracker.scan is some(scan)
      and own.cursor.offset - scan.cursor.offset > distance
  }
}

// How far a reader is ahead of the rear of its group. It's 0 for the rearmost, or with no group.
pub fn lead_of(reader: Reader, readers: [Reader]) -> Int {
  claim result >= 0
  claim every distance: Int {
    if distance >= 0 { is_ahead(reader, readers, distance) == (result > distance) }
  }

  group = reader.group else return 0
  own = reader.offset() else panic("a member is scanning")
  var lead = 0
  for other in readers {
    if other.group == group and other.offset() is some(offset) { lead = max(lead, own - offset) }
  }

  lead
}

// How long a reader could stand still before the rest of its group had all reached it.
fn time_in_front(reader: Reader, readers: [Reader]) -> Duration {
  group = reader.group else return 0s
  own = reader.offset() else panic("a member is scanning")
  var longest = 0s
  for other in readers {
    if other.group == group and other.offset() is some(offset) and offset < own {
      speed = other.speed() else panic("a member's speed is known")
      longest = max(longest, Duration.from_float_seconds(F64(own - offset) / speed) else forever)
    }
  }

  longest
}

// How much faster a reader is than the rear of its group, if it has one. That's also the share of
// its scanning time that it has to be held for, to keep with the group.
pub fn percent_needed(reader: Reader, readers: [Reader]) -> Int? {
  group = try reader.group
  own = place_of(reader)
  var rear = own
  for other in readers {
    if other.group == group and place_of(other) < rear { rear = place_of(other) }
  }

  ((own.1 / rear.1 - 1.0) * 100.0).round().to_int_clamped(0, Int.max_value())
}

// Of two members at the same offset, the slower is about to be behind.
fn place_of(member: Reader) -> (Int, F64) {
  offset = member.offset() else panic("a member is scanning")
  (offset, member.speed() else panic("a member's speed is known"))
}

type Order = carry_on | pause(Pause) | spare | draw_out | resume(Release)

// A leader is held until half of its lead is gone, so that it isn't paused again at once, and then
// until the pause has lasted the minimum.
fn order_for(
  reader: Reader,
  lead: Int,
  policy: Policy,
  now: MonotonicTime,
  end_by: MonotonicTime,
) -> Order {
  // Once half of the lead is gone, a pause only goes on until the minimum, if there is one.
  claim if reader.is_paused() and (lead <= policy.lead / 2 or reader.is_caught_up) {
    result is :resume(_) | :draw_out
  }

  claim if result is :draw_out {
    policy.min_pause > 0s
      and reader.allowance.pause is some(pause)
      and now < pause.since + policy.min_pause
  }

  // The rear only cuts the minimum short by having reached the reader, or being about to.
  claim if result is :resume(:caught_up) and reader.allowance.pause is some(pause) {
    if policy.min_pause > 0s and now < pause.since + policy.min_pause {
      lead <= 0 or end_by < pause.since + policy.min_pause
    }
  }

  if reader.allowance.pause is some(pause) {
    if reader.group is none { return :resume(:left_group) }
    if not policy.pause_jobs and reader.standing is :job | :hidden { return :resume(:may_be_job) }
    if lead <= policy.lead / 2 or reader.is_caught_up {
      // The minimum gives way if the rear could pass the reader before then.
      long_enough = pause.since + policy.min_pause
      can_wait = policy.min_pause > 0s and lead > 0 and now < long_enough <= end_by
      return if can_wait { :draw_out } else { :resume(:caught_up) }
    }

    return if now >= pause.until { :resume(:time_up) } else { :carry_on }
  }

  if lead <= policy.lead or reader.condition is not :running or reader.refuses_signals {
    return :carry_on
  }

  // A stall only shows while a reader runs, so more pauses would hide it.
  if now - reader.last_move >= policy.stall { return :carry_on }

  pause = reader.allowance.next_pause(now, end_by) else return :carry_on
  if policy.pause_jobs { return :pause(pause) }

  match reader.standing {
    :free => :pause(pause)
    :job => :spare
    :hidden | :unchecked => :carry_on
  }
}

pub fn release(
  edit reader: Reader,
  why: Release,
  needed: Int?,  // from percent_needed, in case it has run out
  edit log: List<Event>,
  ran_by: MonotonicTime? = none,
) {
  claim reader.is_seen_as(old reader) and reader.continues(old reader)

  held = brakes.resume(edit reader, ran_by)
  reader.is_caught_up = false
  log.push(events.about(reader, :resumed(held, why)))
  if reader.allowance.is_used_up and reader.allowance.shortfalls == 1 {
    earns = reader.allowance.terms is some(terms) and terms.percent > 0
    log.push(
      events.about(reader, if earns { :used_up_for_now(needed) } else { :used_up_allowance })
    )
  }
}

fn hold(
  edit reader: Reader,
  pause: Pause,
  lead: Int,
  seen_at: MonotonicTime,
  edit log: List<Event>,
) {
  proved require reader.allowance.allows(pause)

  match brakes.pause(edit reader, pause, seen_at + stale_after) {
    :paused => log.push(events.about(reader, :paused(lead)))
    :gone => {}  // The next look reports it.
    :too_late => {}
    :refused => {
      reader.refuses_signals = true
      log.push(events.about(reader, :refused_signal))
    }
  }
}

fn spare(edit reader: Reader, edit log: List<Event>) {
  if not reader.was_spared { log.push(events.about(reader, :spared)) }
  reader.was_spared = true
}

// Pauses and resumes readers, going by where they were at the look that began at `seen_at`.
pub fn pace(edit readers: [Reader], policy: Policy, seen_at: MonotonicTime, edit log: List<Event>) {
  proved require every reader in readers { reader.allowance.min_pause == policy.min_pause }

  // The rearmost reader in a group is never left paused, and nor is one that's in no group.
  claim if succeeds {
    every reader in readers {
      if reader.is_paused() { is_ahead(reader, readers, 0) }
    }
  }

  // Only a minimum keeps a reader paused once half of the lead is gone.
  claim if succeeds {
    every reader in readers {
      if reader.is_paused() and not is_ahead(reader, readers, policy.lead / 2) {
        policy.min_pause > 0s and reader.is_caught_up
      }
    }
  }

  // The rearmost isn't stopped even for a moment. Only a running reader that's too far ahead is.
  claim before brakes.pause(reader, _, _) {
    is_ahead(reader, old readers, policy.lead)
      and reader.condition is :running
      and any earlier in old readers { reader.is_seen_as(earlier) }
  }

  // Unless the operator says so, a reader that may be a job is neither stopped nor left paused.
  claim before brakes.pause(reader, _, _) { policy.pause_jobs or reader.standing is :free }
  claim if succeeds and not policy.pause_jobs {
    every reader in readers {
      if reader.standing is :job | :hidden { not reader.is_paused() }
    }
  }

  claim before brakes.pause(_, _, deadline) { deadline <= seen_at + stale_after }

  claim before brakes.pause(_, planned, _) { planned.until - planned.since >= policy.min_pause }

  claim every at, reader in readers {
    earlier = (old readers)[at]
    reader.is_seen_as(earlier) and reader.continues(earlier)
  }

  for at in 0..readers.size {
    lead = lead_of(readers[at], readers)
    prove if lead > policy.lead { is_ahead(readers[at], readers, policy.lead) }

    // A fast rear could pass a paused reader before the next look. A third of the time is kept in
    // hand, in case it speeds up.
    end_by = seen_at + time_in_front(readers[at], readers) / 3 * 2
    match order_for(readers[at], lead, policy, Clock.monotonic(), end_by) {
      :carry_on => {}
      :pause(pause) => hold(edit readers[at], pause, lead, seen_at, edit log)
      :spare => spare(edit readers[at], edit log)
      :draw_out => readers[at].is_caught_up = true
      :resume(why) => {
        needed = percent_needed(readers[at], readers)
        release(edit readers[at], why, needed, edit log)
      }
    }
  }
}
