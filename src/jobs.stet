// Tells which readers are a shell's jobs. A stopped job is killed if its script or shell exits.
import io
import ./procfs { Status }
import ./readers { Pid, Standing }

// By process id.
type Processes = Map<Int, Status>

spec fn is_live(status: Status) -> Bool { status.state is not 'Z' | 'X' or status.threads > 1 }

// Whether its parent is known to be in its own process group, or in another session.
spec fn is_no_tie(member: Status, processes: Processes) -> Bool {
  if member.process_group == 0 { return false }
  if member.parent == 0 { return member.session != 0 }

  processes.get(member.parent) is some(parent)
    and is_live(parent)
    and (parent.process_group == member.process_group or parent.session != member.session)
}

spec fn is_untied(pid: Int, processes: Processes) -> Bool {
  processes.get(pid) is some(own) and every _, member in processes {
    if member.process_group == own.process_group and is_live(member) {
      is_no_tie(member, processes)
    }
  }
}

pub spec fn was_seen_untied(pid: Int) -> Bool {
  any Census.count returned processes { is_untied(pid, processes) }
}

// What one member of a process group makes of it. An id from outside this container shows as 0.
fn standing_through(member: Status, processes: Processes) -> Standing {
  if member.process_group == 0 { return :hidden }
  if member.parent == 0 {
    return if member.session == 0 { :hidden } else { :free }
  }

  // If the parent has only just exited, there's no telling who has adopted its children.
  parent = processes.get(member.parent) else return :unchecked
  if parent.has_exited() { return :unchecked }

  is_tie = parent.session == member.session and parent.process_group != member.process_group
  if is_tie { :job } else { :free }
}

// `processes` has to include the reader's whole process group, and the parents of those.
fn standing_of(pid: Pid, processes: Processes) -> Standing {
  claim (result is :free) == is_untied(pid, processes)

  own = processes.get(pid) else return :unchecked
  var standing = Standing.free
  for _, member in processes {
    invariant (standing is :free) == every id, other in processes {
      if not _rest.has(id) and other.process_group == own.process_group and is_live(other) {
        is_no_tie(other, processes)
      }
    }

    if member.process_group != own.process_group or member.has_exited() { continue }
    match standing_through(member, processes) {
      :job => return :job
      :hidden => standing = :hidden
      :unchecked => if standing is :free { standing = :unchecked }
      :free => {}
    }
  }

  standing
}

// A process that exits in the middle of a read makes it fail, and is then missing.
fn status_of(pid: Int) -> Status? {
  procfs.status(pid) catch _ { procfs.status(pid) }
}

// The session that a process was last seen in. It can't join another, except by starting its own.
// So this only expires because the pid could pass to a new process between two counts.
data Entry { session: Int, expires: MonotonicTime }

// Finds the processes that share a session with a reader, without reading all the others each time.
pub type Census {
  entries: Map<Int, Entry> = Map(),
  due: MonotonicTime = MonotonicTime.distant_past(),
  spared: Map<Pid, Standing> = Map(),  // those that the last count didn't find free
}
  claim every _, standing in @spared { standing is not :free }

pub fn Census.new() -> Census { Census {} }

// A count is put off for about ten times as long as the last one should have taken.
fn rest_after(listed: Int, read: Int) -> Duration { min(listed * 10us + read * 150us, 1s) }

// Reads the readers, the rest of their sessions, and the parents of those. Fails if /proc hides any
// process, since that one could be a reader's tie.
fn Census.count(edit self, readers: [Pid], now: MonotonicTime) -> Processes {
  var processes = Map<Int, Status>()
  processes[1] = procfs.status(1) else fail io.error("/proc/1", :missing)
  for pid in readers { processes[pid] = status_of(pid) else continue }
  sessions = Set.of(readers.filter_map(pid => processes.get(pid)?.session))

  listed = procfs.pids()
  var entries = Map<Int, Entry>(), unread = List<Int>()
  for pid in listed {
    if @entries.get(pid) is some(entry)
        and now < entry.expires
        and not (sessions.has(entry.session) or sessions.has(pid) or processes.has(pid)) {
      entries[pid] = entry
    } else {
      unread.push(pid)
    }
  }

  @entries = entries
  var done = Set<Int>()
  while unread.pop() is some(pid) {
    if done.has(pid) { continue }
    done.add(pid)
    status = processes.get(pid) else status_of(pid) else continue
    if sessions.has(status.session) { unread.push(status.parent) }

    // The pid spreads these out, so that they don't all expire at once.
    @entries[pid] = Entry { session: status.session, expires: now + 5s + (pid % 1000) * 10ms }
    processes[pid] = status
  }

  @due = Clock.monotonic() + rest_after(listed.size, processes.size - readers.size)
  processes
}

// Leaves out a reader that hasn't been checked. One is only free if this very call finds it so.
pub fn Census.standings(edit self, readers: [Pid]) -> Map<Pid, Standing> {
  claim if succeeds {
    every pid, standing in result {
      if standing is :free { was_seen_untied(pid) }
    }
  }

  now = Clock.monotonic()
  if readers.is_empty() or now < @due { return @spared }

  processes = @count(readers, now)
  standings = Map.of(readers, pid => (pid, standing_of(pid, processes)))
  @spared = standings
  @spared.retain((_, standing) => standing is not :free)
  standings
}
