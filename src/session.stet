// The loop that looks at the readers, paces them and reports, until it's told to stop.
import io
import tasks
import ./events { Event }
import ./fleet { Fleet }
import ./lookout { Lookout }
import ./pacing
import ./policy { Policy }
import ./readers { ProcessId, Sighting }
import ./report { FileNames }

pub data Plan {
  files: FileNames,
  only: List<ProcessId>,
  policy: Policy,
  interval: Duration,
  status_every: Duration,
  until_done: Bool,
}

type Session {
  plan: Plan,
  lookout: Lookout,
  fleet: Fleet,
  started: MonotonicTime,
  log: List<Event> = [],  // not printed yet
}

fn Session.print(self, lines: [Text]) {
  if not lines.is_empty() {
    io.write_stdout(report.stamped(lines, Clock.monotonic() - @started))
  }
}

fn Session.print_log(edit self) {
  lines = @log.map(event => report.event_line(event, @plan.files))
  @log.clear()
  @print(lines)
}

fn Session.print_status(self) {
  @print(
    report.group_lines(@fleet.readers, @plan.files) + [report.totals_line("so far", @fleet.tally())]
  )
}

fn Session.print_summary(edit self) {
  for reader in @fleet.readers { @log.push(events.summing_up(reader)) }
  @print_log()
  @print(@fleet.unmatched_names.map(name => report.unmatched_line(name)))
  @print([report.totals_line("total", @fleet.tally())])
}

fn Session.finish(edit self) {
  @fleet.release_all(edit @log) catch e {
    @print_summary() catch _ {}  // The reader that's still paused matters more.
    fail e
  }

  @print_summary()
}

fn Session.is_done(edit self) -> Bool {
  if @fleet.readers.any(reader => reader.has_file_open) { return false }

  // The first reader is waited for, unless there can't be one.
  if @fleet.tally().readers == 0 {
    return not @plan.only.is_empty() and @plan.only.all(process => lookout.has_exited(process))
  }

  // Another may have started since the last search.
  not @lookout.finds_anyone()
}

// If this program was frozen during a look, the readers have moved on, and the one that was leading
// may now be the rearmost. This also returns when the look began and ended.
fn fresh<T>(look: fn() -> T fails io.Error) -> (T, MonotonicTime, MonotonicTime) {
  start = Clock.monotonic()
  seen = look()
  end = Clock.monotonic()
  if end - start < pacing.stale_after {
    (seen, start, end)
  } else {
    (look(), end, Clock.monotonic())
  }
}

// Waits for the next look, and goes on searching meanwhile. False if the wait was interrupted.
fn Session.search_until(edit self, due: MonotonicTime) -> Bool {
  loop {
    @lookout.search()
    wait = min(due - Clock.monotonic(), lookout.search_rest)
    if tasks.sleep(wait) is not :woke { return false }
    if Clock.monotonic() >= due { return true }
  }
}

fn Session.keep_pacing(edit self) {
  var next_status = @started + @plan.status_every
  loop {
    (sightings, began, ended) = fresh(() => @lookout.look())
    @fleet.step(sightings, began, ended, edit @log)
    @print_log()
    if @plan.until_done and @is_done() { return }

    if Clock.monotonic() >= next_status {
      @print_status()
      next_status = Clock.monotonic() + @plan.status_every
    }

    if not @search_until(@fleet.next_step(@plan.interval)) { return }
  }
}

// Paces readers until they're done or this task is canceled.
pub fn run(plan: Plan) {
  // However pacing ends, the readers are released, and nobody is paused after that.
  claim Fleet.release_all called
  claim before Fleet.step { Fleet.release_all never called }

  // If the operator listed some processes, no other is ever paced.
  claim before Fleet.step(_, sightings, _, _) {
    every process, _ in sightings { plan.only.is_empty() or plan.only.has(process) }
  }

  // Each step follows the operator's policy, and acts on the latest fresh look.
  claim before Fleet.step(stepping, sightings, began, ended, _) {
    stepping.policy == plan.policy
      and last fresh<Map<ProcessId, Sighting>> returned look
      and identical(look.0, sightings)
      and look.1 == began
      and look.2 == ended
  }

  claim before Fleet.step(_, sightings, _, _) {
    last Lookout.look returned seen and identical(seen, sightings)
  }

  // Starting either of these afresh would give every reader a new allowance.
  claim Fleet.new.calls.size <= 1 and Lookout.new.calls.size <= 1

  var session = Session {
    plan,
    lookout: Lookout.new(plan.files.keys(), plan.only, finds_jobs: not plan.policy.pause_jobs),
    fleet: Fleet.new(plan.policy),
    started: Clock.monotonic(),
  }

  session.keep_pacing() catch e {
    // A cancel makes whichever call it interrupts fail, and that's just a way of stopping.
    if not tasks.is_canceled() {
      session.finish()
      fail e
    }
  }

  as_cleanup(() => session.finish())
}

test "a look that was interrupted for long is taken again, just once" {
  (delay, expected) = each((0s, 1), (1s, 2))
  var looks = 0
  (latest, _, _) = fresh(() => {
    _ = tasks.sleep(delay)
    looks += 1
    looks
  })

  expect latest == expected
}
