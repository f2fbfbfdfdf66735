// Finds the processes that have a watched file open, and looks at each of them.
import io
import unix { Process }
import ./jobs { Census }
import ./meters { Counters, Reads, Whole }
import ./procfs { Status }
import ./readers { Condition, Pid, ProcessId, Sighting, Standing }
import ./scans { Cursor, FileId }
import ./sharing { Handle, Sharing }

// Searching a whole machine takes a while, so it's done a slice at a time between looks. The
// slices are at most `search_rest` apart, however far apart the looks are.
const search_slice = 2ms
pub const search_rest = 25ms
const search_every = 250ms
const batch_size = 8

// A few of one process's descriptors, since it may have too many to search in one slice.
data Batch { pid: Pid, thread: Pid, descriptors: List<Int> }

fn batches_of(pid: Pid) -> List<Batch> {
  thread = unless_hidden(() => procfs.status(pid))?.stand_in else pid
  descriptors_of(thread).chunks(batch_size).map(descriptors => Batch { pid, thread, descriptors })
}

// A pass over some processes, which starts again when it has finished and is due.
type Round {
  unsearched: List<Pid> = [],
  batches: List<Batch> = [],
  due: MonotonicTime = MonotonicTime.distant_past(),
}

fn Round.restart_if_due<E>(edit self, pids: fn() -> List<Pid> fails E) {
  now = Clock.monotonic()
  if @unsearched.is_empty() and @batches.is_empty() and now >= @due {
    @unsearched = pids()
    @due = now + search_every
  }
}

// None once the slice that began at `start` is over.
fn Round.next(edit self, start: MonotonicTime) -> Batch? {
  while Clock.monotonic() - start < search_slice {
    if @batches.is_empty() { @batches = batches_of(try @unsearched.pop()) }
    if @batches.pop() is some(batch) { return batch }
  }

  none
}

pub type Lookout {
  files: List<FileId>,
  pub readonly only: List<ProcessId>,  // if it's empty, any process may be a reader
  known: Map<ProcessId, Sighting> = Map(),
  census: Census?,  // none if jobs aren't looked for
  sharing: Sharing = Sharing.new(),
  strangers: Round = Round {},

  // Known readers have their own round, so that a change of files is soon seen on a busy machine.
  readers: Round = Round {},
}
  claim every process, _ in @known { @only.is_empty() or @only.has(process) }
  claim every method except [look] {
    every process, _ in old @known { @known.has(process) }
  }

pub fn Lookout.new(files: [FileId], only: [ProcessId], finds_jobs: Bool = true) -> Lookout {
  Lookout { files, only, census: if finds_jobs { Census.new() } else { none } }
}

// The process that has this pid now. Fails if there's none, or if it may not be looked at.
//
// /proc also answers for the id of a thread, but doesn't list it. That gives none, since a process
// that was watched under two ids would have two allowances.
pub fn identify(pid: Pid) -> ProcessId? {
  claim if succeeds and result is some(process) { process.pid == pid }

  _ = procfs.descriptors(pid)
  is_process = procfs.pids().has(pid)
  status = procfs.status(pid) else fail io.error("/proc/{pid}", :missing)
  if is_process { ProcessId { pid, start_time: status.start_time } } else { none }
}

// A process may belong to another user, or exit halfway through a read, or have a file on a broken
// disk. Then it just can't be seen. The failures that are left are this program's own.
fn is_own_trouble(failure: io.Error) -> Bool { failure.reason is :canceled | :too_many }

fn unless_hidden<T>(read_it: fn() -> T? fails io.Error) -> T? {
  read_it() catch e {
    if is_own_trouble(e) { fail e }
    none
  }
}

fn cursors_among(pid: Pid, descriptors: [Int], files: [FileId]) -> List<Cursor> {
  descriptors.filter_map(descriptor => unless_hidden(() => procfs.cursor(pid, descriptor, files)))
}

fn descriptors_of(pid: Pid) -> List<Int> {
  unless_hidden(() => some(procfs.descriptors(pid))) else []
}

fn Lookout.search_batch(edit self, batch: Batch) {
  found = cursors_among(batch.thread, batch.descriptors, @files)
  if found.is_empty() { return }
  status = unless_hidden(() => procfs.status(batch.pid)) else return
  process = ProcessId { pid: batch.pid, start_time: status.start_time }
  if @only.is_empty() or @only.has(process) {
    // It may have its descriptor from its parent, so that one is searched next.
    if not @known.has(process)
        and Pid.of(status.parent) is some(parent)
        and parent != Process.pid() {
      @strangers.unsearched.push(parent)
    }

    edit seen = @known.get_or_insert(process, Sighting { name: status.name, cursors: [] })
    seen.cursors.retain(cursor => not batch.descriptors.has(cursor.descriptor))
    seen.cursors.extend(found)
  }
}

fn Lookout.search_readers(edit self) {
  @readers.restart_if_due(() => @known.map((process, _) => process.pid))
  start = Clock.monotonic()
  while @readers.next(start) is some(batch) { @search_batch(batch) }
}

fn candidates(only: [ProcessId]) -> List<Pid> {
  pids = if only.is_empty() { procfs.pids() } else { only.map(process => process.pid) }
  pids.filter(pid => pid != Process.pid())
}

fn Lookout.search_strangers(edit self) {
  @strangers.restart_if_due(() => {
    known = Set.of(@known.map((process, _) => process.pid))
    candidates(@only).filter(pid => not known.has(pid))
  })

  start = Clock.monotonic()
  while @strangers.next(start) is some(batch) { @search_batch(batch) }
}

// Goes on with the search for files that known readers have opened, and for new readers.
pub fn Lookout.search(edit self) {
  @search_readers()
  @search_strangers()
}

// Searches with no limit on time, until it finds someone who has a watched file open.
pub fn Lookout.finds_anyone(edit self) -> Bool {
  for pid in candidates(@only) {
    for batch in batches_of(pid) { @search_batch(batch) }
    if @known.any((_, seen) => not seen.cursors.is_empty()) { return true }
  }

  false
}

// A shell waits for the processes that it put in the terminal's foreground group, and takes the
// terminal back if they stop. It doesn't notice when their children do.
fn condition_of(status: Status) -> Condition {
  if status.is_stopped() { return :stopped }
  if status.process_group != status.foreground_group { return :running }

  parent = unless_hidden(() => procfs.status(status.parent))
  if parent?.process_group == status.process_group { :running } else { :foreground }
}

// None if the process has exited.
fn live_status(process: ProcessId) -> Status? {
  status = try procfs.status(process.pid)
  if status.start_time != process.start_time or status.has_exited() { none } else { status }
}

// False once /proc shows that the process is running or gone.
pub fn may_be_stopped(process: ProcessId) -> Bool {
  (live_status(process) is some(status) and status.is_stopped()) catch _ { true }
}

pub fn has_exited(process: ProcessId) -> Bool {
  (live_status(process) is none) catch _ { false }
}

// None if the kernel doesn't count reads, or won't say.
fn counters_of(pid: Pid, child_faults: Int) -> Counters? {
  var threads = Map<Int, Reads>()
  for thread in try unless_hidden(() => some(procfs.threads(pid))) {
    threads[thread] = unless_hidden(() => procfs.thread_reads(pid, thread)) else continue
  }

  whole = unless_hidden(() => procfs.reads(pid)).map(reads => Whole { reads, child_faults })
  if threads.is_empty() { none } else { Counters { threads, whole } }
}

fn has_children(pid: Pid) -> Bool {
  unless_hidden(() => some(procfs.has_children(pid))) else false
}

spec fn was_seen_gone(process: ProcessId) -> Bool {
  any procfs.status(pid) returned found {
    pid == process.pid
      and if found is some(status) {
        status.start_time != process.start_time
          or (status.state is 'Z' | 'X' and status.threads <= 1)
      }
  }
}

// None if the process has exited.
fn look_again(
  process: ProcessId,
  last: Sighting,
  standing: Standing,
  files: [FileId],
  sees_everyone: Bool,
) -> Sighting? {
  at_first = try live_status(process)
  thread = at_first.stand_in else process.pid
  var cursors = cursors_among(thread, last.cursors.map(cursor => cursor.descriptor), files)
  if cursors.size < last.cursors.size {
    cursors = cursors_among(thread, descriptors_of(thread), files)
  }

  // The counters cover every file, so they're only followed while a watched one is open.
  var counters = if cursors.is_empty() and last.cursors.is_empty() {
    none
  } else {
    counters_of(process.pid, at_first.child_faults)
  }

  // A child may not have been found yet, or may be too brief ever to be.
  may_share_unseen = not sees_everyone
    or at_first.child_faults > 0
    or (counters is not none and has_children(process.pid))

  // This is read last, so that it shows the offsets to have been this process's, and not those of
  // a new one with its pid.
  status = try live_status(process)

  // If it waited for a child meanwhile, there's no telling whether its counters include that child.
  if status.child_faults != at_first.child_faults and edit counters is some(found) {
    found.whole = none
  }

  Sighting {
    name: status.name,
    condition: condition_of(status),
    standing,
    cursors,
    parent: status.parent,
    may_share_unseen,
    counters,
  }
}

fn standings_of(pids: [Pid], edit census: Census?) -> Map<Pid, Standing> {
  edit taken = census else return Map()
  unless_hidden(() => some(taken.standings(pids))) else Map.of(pids, pid => (pid, Standing.hidden))
}

fn set_aside(edit sightings: Map<ProcessId, Sighting>, unread: Set<Handle>) {
  claim every process, seen in sightings {
    every cursor in seen.cursors { not unread.has(Handle(process, cursor)) }
  }

  for process, edit seen in sightings {
    seen.unread = seen.cursors
      .filter(cursor => unread.has(Handle(process, cursor)))
      .map(cursor => cursor.descriptor)
    seen.cursors.retain(cursor => not unread.has(Handle(process, cursor)))
  }
}

// Looks at each process that has been found, and hasn't exited.
pub fn Lookout.look(edit self) -> Map<ProcessId, Sighting> {
  // A process is only forgotten, and its allowance with it, once /proc has shown that it's gone.
  claim every process, _ in old @known { @known.has(process) or was_seen_gone(process) }
  claim if succeeds {
    every process: ProcessId { result.has(process) == @known.has(process) }
  }

  // A process isn't at any offset that this look found another to be moving.
  claim if succeeds {
    last Sharing.find_unread returned unread and every process, seen in result {
      every cursor in seen.cursors { not unread.has(Handle(process, cursor)) }
    }
  }

  // A reader is only free of any job if this look itself has found it so.
  claim if succeeds {
    every process, seen in result {
      if seen.standing is :free { jobs.was_seen_untied(process.pid) }
    }
  }

  standings = standings_of(@known.map((process, _) => process.pid), edit @census)
  var sightings = Map<ProcessId, Sighting>()
  for process, last in @known {
    standing = standings.get(process.pid) else :unchecked

    // A process that's only hidden is kept, or it would come back with a new allowance.
    sighting = look_again(
      process,
      last,
      standing,
      @files,
      sees_everyone: @only.is_empty(),
    ) catch e {
      if is_own_trouble(e) { fail e }
      Sighting { name: last.name, cursors: [] }
    }

    sightings[process] = sighting else continue
  }

  @known = sightings
  unread = @sharing.find_unread(sightings)
  set_aside(edit sightings, unread)
  sightings
}
