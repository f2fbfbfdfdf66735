// All the readers, and the step that's taken after each look at them.
import ./brakes
import ./events { Event }
import ./grants
import ./groups
import ./pacing
import ./policy { Policy }
import ./readers { ProcessId, Reader, Sighting }
import ./tallies { Tally }

// A reader is kept until it exits, even after it closes the file, so that it can't get a new
// allowance by opening the file again.
pub type Fleet {
  pub readonly policy: Policy,
  pub readonly readers: List<Reader> = [],
  // Those that have an allowance, and that no reader has had on first joining a group.
  pub readonly unmatched_names: List<Text>,
  groups_founded: Int = 0,
  exited: Tally = Tally {},
  last_step: MonotonicTime,
}
  // No process has two allowances.
  claim every first in 0..@readers.size {
    every second in 0..first { @readers[first].process != @readers[second].process }
  }

  // Each allowance is one that the operator set for that process.
  claim every reader in @readers {
    reader.allowance.min_pause == @policy.min_pause
      and reader.allowance.max_pause == @policy.max_pause
      and if reader.allowance.terms is some(terms) {
        any name: Text {
          terms == grants.terms_for(@policy.grants, reader.process, name)
        }
      }
  }

  claim every method { @policy == old @policy }

  // Only a step drops a reader, and it says which ones it keeps.
  claim every pub method except [step] {
    every earlier in old @readers { keeps_account_of(@readers, earlier) }
  }

spec fn keeps_account_of(readers: [Reader], earlier: Reader) -> Bool {
  any reader in readers { reader.continues(earlier) }
}

spec fn is_untouched_in(readers: [Reader], earlier: Reader) -> Bool {
  any reader in readers { identical(reader, earlier) }
}

pub fn Fleet.new(policy: Policy) -> Fleet {
  Fleet { policy, unmatched_names: grants.names_in(policy.grants), last_step: Clock.monotonic() }
}

fn Fleet.drop_exited(edit self, sightings: Map<ProcessId, Sighting>, edit log: List<Event>) {
  claim every earlier in old @readers {
    if sightings.has(earlier.process) { is_untouched_in(@readers, earlier) }
  }

  for edit reader in @readers {
    if sightings.has(reader.process) { continue }
    if reader.is_paused() { pacing.release(edit reader, :exited, needed: none, edit log) }
    if reader.group is some(group) { log.push(events.about(reader, :left(group, :exited))) }
    log.push(events.summing_up(reader))
    @exited = @exited.plus(tallies.of(reader))
  }

  @readers.retain(reader => sightings.has(reader.process))
}

fn Fleet.add_new(edit self, sightings: Map<ProcessId, Sighting>, now: MonotonicTime) {
  claim every earlier in old @readers { is_untouched_in(@readers, earlier) }

  known = Set.of(@readers.map(reader => reader.process))
  for process, _ in sightings {
    invariant every reader in @readers {
      known.has(reader.process) or not _rest.has(reader.process)
    }

    if not known.has(process) { @readers.push(Reader.new(process, @policy, now)) }
  }
}

// Gives an allowance to each reader that has just joined its first group.
fn Fleet.grant_allowances(edit self) {
  claim @readers.size == (old @readers).size
  claim every at, reader in @readers {
    earlier = (old @readers)[at]
    reader.is_seen_as(earlier) and reader.group == earlier.group and reader.continues(earlier)
  }

  claim every at, reader in @readers {
    had = (old @readers)[at].allowance
    if reader.group is none or had.terms is not none {
      reader.allowance == had
    } else {
      reader.allowance.terms == grants.terms_for(@policy.grants, reader.process, reader.name)
    }
  }

  for edit reader in @readers {
    if reader.group is none or reader.allowance.terms is not none { continue }
    reader.allowance.grant(grants.terms_for(@policy.grants, reader.process, reader.name))
    @unmatched_names.retain(name => name != reader.name)
  }
}

// A pause that the guard has ended is settled before the look is taken in, since the reader has
// been running after it.
fn settle_overdue(
  edit readers: [Reader],
  sightings: Map<ProcessId, Sighting>,
  now: MonotonicTime,
  edit log: List<Event>,
) {
  claim every at, reader in readers {
    earlier = (old readers)[at]
    reader.is_seen_as(earlier) and reader.group == earlier.group and reader.continues(earlier)
  }

  claim every policy: Policy {
    every at, reader in readers {
      if has_broken_off((old readers)[at], sightings, now, policy) {
        has_broken_off(reader, sightings, now, policy)
      }
    }
  }

  for at in 0..readers.size {
    pause = readers[at].allowance.pause else continue
    sighting = sightings.get(readers[at].process) else panic("the others were dropped")
    if now > pause.limit() and sighting.condition is not :stopped {
      needed = pacing.percent_needed(readers[at], readers)
      pacing.release(edit readers[at], :time_up, needed, edit log, ran_by: pause.limit())
    }
  }
}

fn observe(
  edit reader: Reader,
  sightings: Map<ProcessId, Sighting>,
  now: MonotonicTime,
  policy: Policy,
  edit log: List<Event>,
) {
  claim reader.continues(old reader)
  claim if succeeds { reader.agrees_with(sightings) }
  claim if succeeds and has_broken_off(old reader, sightings, now, policy) { reader.is_newcomer() }

  sighting = sightings.get(reader.process) else panic("the others were dropped")
  former_group = reader.group
  ending = reader.observe(sighting, now, policy) else return
  if former_group is some(group) { log.push(events.about(reader, :left(group, :broke(ending)))) }
}

// Whether a reader was scanning, and has now sought backward, stalled or changed files.
spec fn has_broken_off(
  reader: Reader,
  sightings: Map<ProcessId, Sighting>,
  now: MonotonicTime,
  policy: Policy,
) -> Bool {
  reader.tracker.scan is not none
    and sightings.get(reader.process) is some(seen)
    and not reader.goes_on(seen, now, policy)
}

fn observe_all(
  edit readers: [Reader],
  sightings: Map<ProcessId, Sighting>,
  now: MonotonicTime,
  policy: Policy,
  edit log: List<Event>,
) {
  claim every at, reader in readers { reader.continues((old readers)[at]) }
  claim if succeeds {
    every at, reader in readers {
      reader.agrees_with(sightings)
        and sightings.get(reader.process) is some(seen)
        and reader.has_earned_fairly((old readers)[at], seen, now)
        and if has_broken_off((old readers)[at], sightings, now, policy) { reader.is_newcomer() }
    }
  }

  settle_overdue(edit readers, sightings, now, edit log)
  for edit reader in readers { observe(edit reader, sightings, now, policy, edit log) }
}

// Whether a look found a process running, and another one more than `lead` behind it in the same
// file. This uses nothing that the fleet has worked out.
spec fn was_seen_leading(
  process: ProcessId,
  sightings: Map<ProcessId, Sighting>,
  lead: Int,
) -> Bool {
  sightings.get(process) is some(own)
    and own.condition is :running
    and any other, theirs in sightings {
      other != process and any front in own.cursors {
        any rear in theirs.cursors {
          rear.file == front.file and front.offset - rear.offset > lead
        }
      }
    }
}

// Acts on a look at all the readers, which lasted from `began` until `now`. One that isn't in
// `sightings` has exited.
pub fn Fleet.step(
  edit self,
  sightings: Map<ProcessId, Sighting>,
  began: MonotonicTime,
  now: MonotonicTime,
  edit log: List<Event>,
) {
  // Whoever is paused after a step has a member of its own group behind it.
  claim if succeeds {
    every reader in @readers {
      if reader.is_paused() { pacing.is_ahead(reader, @readers, 0) }
    }
  }

  // Without --pause-jobs, it hasn't turned out to be a job.
  claim if succeeds and not @policy.pause_jobs {
    every reader in @readers {
      if reader.is_paused() { reader.standing is not :job | :hidden }
    }
  }

  // That goes by this look's findings, and not by any that are left from an earlier one.
  claim if succeeds {
    every reader in @readers { reader.agrees_with(sightings) }
  }

  // Nobody is stopped unless the look itself shows someone to wait for.
  claim before brakes.pause(reader, _, _) {
    was_seen_leading(reader.process, sightings, old @policy.lead)
  }

  // Nor once the oldest of those offsets is stale.
  claim before brakes.pause(_, _, deadline) { deadline <= began + 250ms }

  // Nor, without --pause-jobs, unless the look found that it's not a job.
  claim before brakes.pause(reader, _, _) {
    old @policy.pause_jobs
      or (sightings.get(reader.process) is some(seen) and seen.standing is :free)
  }

  // No pause is planned that's shorter than --min-pause.
  claim before brakes.pause(_, planned, _) {
    planned.until - planned.since >= old @policy.min_pause
  }

  // A reader that has sought backward, stalled or changed files ends the step in no group.
  claim if succeeds {
    every earlier in old @readers {
      if has_broken_off(earlier, sightings, now, @policy) {
        every reader in @readers { reader.process != earlier.process or reader.group is none }
      }
    }
  }

  // A process keeps its allowance for as long as it's seen, whatever it does.
  claim every earlier in old @readers {
    if sightings.has(earlier.process) { keeps_account_of(@readers, earlier) }
  }

  // It only earns for time when the looks found it scanning.
  claim if succeeds {
    every earlier in old @readers {
      every reader in @readers {
        if reader.process == earlier.process and sightings.get(reader.process) is some(seen) {
          reader.has_earned_fairly(earlier, seen, now)
        }
      }
    }
  }

  // Every member of a group has its allowance.
  claim if succeeds {
    every reader in @readers { reader.group is none or reader.allowance.terms is not none }
  }

  @drop_exited(sightings, edit log)
  @add_new(sightings, now)
  observe_all(edit @readers, sightings, now, @policy, edit log)
  groups.regroup(edit @readers, edit @groups_founded, @policy, now - @last_step, edit log)
  @last_step = now
  @grant_allowances()
  pacing.pace(edit @readers, @policy, began, edit log)
}

// The next step is due `interval` after the last, or sooner if a pause has to end.
pub fn Fleet.next_step(self, interval: Duration) -> MonotonicTime {
  claim every reader in @readers {
    if reader.allowance.pause is some(pause) {
      result <= pause.until and if reader.is_caught_up { result <= pause.since + @policy.min_pause }
    }
  }

  var due = @last_step + interval
  for reader in @readers {
    pause = reader.allowance.pause else continue
    due = min(due, pause.until)
    if reader.is_caught_up { due = min(due, pause.since + @policy.min_pause) }
  }

  due
}

pub fn Fleet.release_all(edit self, edit log: List<Event>) {
  claim if succeeds {
    every reader in @readers { not reader.is_paused() }
  }

  for at in 0..@readers.size {
    if not @readers[at].is_paused() { continue }
    needed = pacing.percent_needed(@readers[at], @readers)
    pacing.release(edit @readers[at], :shutting_down, needed, edit log)
  }
}

// Covers every reader so far, including those that have exited.
pub fn Fleet.tally(self) -> Tally {
  var tally = @exited
  for reader in @readers { tally = tally.plus(tallies.of(reader)) }
  tally
}
