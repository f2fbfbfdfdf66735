// Sorts readers into groups of similar position and speed. A group may have just one member.
import ./events { Departure, Event }
import ./policy { Policy }
import ./readers { GroupId, Reader }
import ./scans { FileId, Offset }

// The range of positions and speeds among some readers of one file.
data Spread { rear: Offset, front: Offset, slowest: F64, fastest: F64 }

fn spread_of(reader: Reader) -> Spread? {
  offset = try reader.offset()
  speed = try reader.speed()
  Spread { rear: offset, front: offset, slowest: speed, fastest: speed }
}

fn Spread.plus(self, other: Spread) -> Spread {
  Spread {
    rear: min(@rear, other.rear),
    front: max(@front, other.front),
    slowest: min(@slowest, other.slowest),
    fastest: max(@fastest, other.fastest),
  }
}

fn Spread.is_uneven(self, policy: Policy) -> Bool {
  @slowest * 100.0 < @fastest * F64(policy.slow_percent)
}

fn Spread.can_be_a_group(self, policy: Policy) -> Bool {
  @front - @rear <= policy.reach and not @is_uneven(policy)
}

fn widen(edit spreads: Map<GroupId, Spread>, group: GroupId, newcomers: Spread) {
  edit spread = spreads.get_or_insert(group, newcomers)
  spread = spread.plus(newcomers)
}

fn survey(readers: [Reader]) -> Map<GroupId, Spread> {
  var spreads = Map<GroupId, Spread>()
  for reader in readers {
    group = reader.group else continue
    widen(edit spreads, group, spread_of(reader) else panic("a member's speed is known"))
  }

  spreads
}

// Says why a member has to leave its group, if it does.
fn review(edit member: Reader, group: Spread, policy: Policy, elapsed: Duration) -> Departure? {
  own = spread_of(member) else panic("a member's speed is known")

  // It takes more distance to leave than to join, or a reader at the edge would keep doing both.
  if own.front - group.rear - policy.lead > policy.reach { return :out_of_reach }

  // Pauses keep a speed from being corrected upward, so the member gets the benefit of the doubt.
  top_speed = member.tracker.scan?.top_speed() else panic("a member is scanning")
  is_slow = Spread { ..own, slowest: top_speed, fastest: group.fastest }.is_uneven(policy)
  member.note_pace(is_slow, elapsed)
  if is_slow and member.slow_for >= policy.patience { :too_slow } else { none }
}

fn shed(edit readers: [Reader], policy: Policy, elapsed: Duration, edit log: List<Event>) {
  spreads = survey(readers)
  for edit reader in readers {
    group = reader.group else continue
    spread = spreads.get(group) else panic("every group was surveyed")
    departure = review(edit reader, spread, policy, elapsed) else continue
    reader.leave()
    log.push(events.about(reader, :left(group, departure)))
  }
}

// The first of `spreads` that could take in `newcomers`, who are reading `file`.
fn find_company(
  spreads: Map<GroupId, Spread>,
  file: FileId,
  newcomers: Spread,
  policy: Policy,
) -> GroupId? {
  claim if result is some(group) { group.file == file }

  for group, spread in spreads {
    if group.file == file and spread.plus(newcomers).can_be_a_group(policy) { return group }
  }

  none
}

// Joins up groups that have drawn together, and returns the groups that are left.
fn merge(edit readers: [Reader], policy: Policy, edit log: List<Event>) -> Map<GroupId, Spread> {
  var kept = Map<GroupId, Spread>()
  for group, spread in survey(readers) {
    host = find_company(kept, group.file, spread, policy) else group
    widen(edit kept, host, spread)
    if host == group { continue }

    for edit reader in readers {
      if reader.group != group { continue }
      reader.join(host)
      log.push(events.about(reader, :joined(host)))
    }
  }

  kept
}

// Brings the groups up to date, `elapsed` after the last time. `founded` counts the groups so far.
pub fn regroup(
  edit readers: [Reader],
  edit founded: Int,
  policy: Policy,
  elapsed: Duration,
  edit log: List<Event>,
) {
  claim every at, reader in readers {
    earlier = (old readers)[at]
    reader.is_seen_as(earlier)
      and reader.allowance == earlier.allowance
      and if earlier.is_newcomer() { reader.group is none }
  }

  shed(edit readers, policy, elapsed, edit log)
  var spreads = merge(edit readers, policy, edit log)
  for edit reader in readers {
    if reader.group is not none { continue }
    file = reader.file() else continue
    own = spread_of(reader) else continue
    company = find_company(spreads, file, own, policy)
    if company is none { founded += 1 }

    group = company else GroupId { file, number: founded }
    widen(edit spreads, group, own)
    reader.join(group)
    log.push(events.about(reader, :joined(group)))
  }
}
