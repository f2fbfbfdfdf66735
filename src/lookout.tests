import file_details
import system { FakeDisk }
import tasks
import unix { FakeProcess, FileControl, FileInfo, ProcessControl }
import ./machine { open, put, run }

with Fs, Disk, FileInfo, FileControl = FakeDisk.new(), Process, ProcessControl = FakeProcess.new()

// Watches /strip, which has a second name and a copy.
fn watch(only: [ProcessId] = []) -> Lookout {
  for name in ["strip", "copy"] { put("/{name}", "pixels") }
  file_details.make_hard_link("/strip", at: "/alias")
  Lookout.new([machine.id_of("/strip")], only)
}

fn Lookout.finish_search(edit self) {
  _ = tasks.sleep(search_every)
  @search()
  while not @strangers.unsearched.is_empty() { @search() }
}

fn Lookout.offsets(edit self) -> List<(Int, List<Int>)> {
  @look()
    .map((process, seen) => (Int(process.pid), seen.cursors.map(at => Int(at.offset))))
    .sorted()
}

test "readers of the file are found under any name, but not of a copy, and not writers" {
  var lookout = watch()
  for pid in [10, 11, 12, 13, Process.pid()] { run(pid) }
  open(10, 3, "/strip", offset: 100)
  open(11, 0, "/alias", offset: 200)
  open(12, 3, "/copy")
  open(13, 3, "/strip", flags: "0100002")
  open(Process.pid(), 3, "/strip")
  lookout.finish_search()
  expect lookout.offsets() == [(10, [100]), (11, [200])]
}

test "a file with the same inode on another device isn't the watched one" {
  strip = watch().files[0]
  var lookout = Lookout.new([FileId { ..strip, device: strip.device + 1 }], only: [])
  run(10)
  open(10, 3, "/strip")
  lookout.finish_search()
  expect lookout.offsets() == []
}

test "running out of descriptors isn't taken for a reader's closing its file" {
  var lookout = watch()
  run(10)
  open(10, 3, "/strip")
  lookout.finish_search()
  Fs.read.answer_next(:failed(:too_many))
  expect lookout.look() fails io.Error { reason: :too_many, .. }
  Fs.read.answer_next(:failed(:too_many))
  expect cursors_among(10, [3], lookout.files) fails io.Error { reason: :too_many, .. }
}

test "only the listed processes are looked at, and a hidden one is passed over" {
  var lookout = watch(only: [10, 11, 99].map(pid => ProcessId { pid, start_time: 5 }))
  for pid in [10, 11, 12] {
    run(pid)
    open(pid, 3, "/strip")
  }

  Fs.denied.push("/proc/11/fdinfo")
  lookout.finish_search()
  expect lookout.offsets() == [(10, [0])]
}

test "a process that takes over a listed one's pid isn't looked at" {
  run(10)
  var lookout = watch(only: [identify(10) else panic("it's a process")])
  open(10, 3, "/strip")
  lookout.finish_search()
  expect lookout.offsets() == [(10, [0])]

  run(10, start_time: 6)
  for _ in 0..2 {
    lookout.finish_search()
    expect lookout.offsets() == []
  }
}

test "a process is followed through closing, reopening and hiding, until it exits" {
  var lookout = watch()
  run(10)
  open(10, 3, "/strip", offset: 100)
  lookout.finish_search()

  io.remove("/proc/10/fdinfo/3")
  open(10, 4, "/strip", offset: 7)
  expect lookout.offsets() == [(10, [7])]

  Fs.denied.push("/proc/10/stat")
  expect lookout.offsets() == [(10, [])]
  Fs.denied.clear()

  match each(0..3) {
    0 => io.remove("/proc/10/stat")
    1 => run(10, state: "Z")
    else => run(10, start_time: 6)
  }

  expect lookout.offsets() == []
}

test "a process whose main thread has ended is found and followed through another" {
  var lookout = watch()
  (state, condition) = each(("S", Condition.running), ("T", Condition.stopped))
  run(10, state: "Z", threads: 2)
  run(11, state)
  open(11, 3, "/strip", offset: 100)
  io.make_folders("/proc/10/task/11")
  io.rename("/proc/11/stat", "/proc/10/task/11/stat")
  lookout.finish_search()
  expect lookout.offsets() == [(10, [100])]
  expect lookout.look().map((_, seen) => seen.condition) == [condition]

  run(10, state: "Z")
  expect lookout.offsets() == []
}

// A millisecond passes between readings, so a search gets through one process in each slice.
shared type BusyClock { time: MonotonicTime }

BusyClock is Clock {
  forward now, monotonic_micros

  fn monotonic(edit self) -> MonotonicTime {
    @time += 1ms
    @time
  }
}

test "a reader's new descriptor is found in the middle of a long search, which still ends" {
  var lookout = watch()
  for pid in 10..500 { run(pid) }
  open(499, 3, "/strip", offset: 100)
  with Clock = BusyClock { time: Clock.monotonic() } {
    while lookout.offsets().is_empty() { lookout.search() }
    open(499, 4, "/strip", offset: 7)
    opened = Clock.monotonic()
    while Clock.monotonic() - opened < 270ms { lookout.search() }
    expect lookout.offsets() == [(499, [100, 7])]

    open(10, 3, "/strip")
    for _ in 0..1000 { lookout.search() }
    expect lookout.offsets() == [(10, [0]), (499, [100, 7])]
  }
}

// How many reads of /proc the search makes between two looks.
fn Lookout.cost_of_search(edit self) -> Int {
  earlier = Fs.read.calls.size
  @search()
  Fs.read.calls.size - earlier
}

test "a stranger with many open files isn't searched all at once" {
  var lookout = watch()
  run(10)
  for descriptor in 0..200 { open(10, descriptor, "/copy") }
  with Clock = BusyClock { time: Clock.monotonic() } { expect lookout.cost_of_search() < 30 }
}

type OpenFiles = Int where 0 <= it <= 40
type Processes = List<(OpenFiles, Bool)> where it.size <= 4

test "each slice of a search is short, and every reader is found" (processes: Processes) {
  var lookout = watch(), expected = List<(Int, List<Int>)>()
  run(Process.pid())
  for at, (others, is_reader) in processes {
    run(10 + at)
    for descriptor in 0..others { open(10 + at, descriptor, "/copy") }
    if is_reader {
      for descriptor in [Int(others), 99] { open(10 + at, descriptor, "/strip", offset: 7) }
      expected.push((10 + at, [7, 7]))
    }
  }

  with Clock = BusyClock { time: Clock.monotonic() } {
    for _ in 0..200 { expect lookout.cost_of_search() < 30 }
  }

  expect lookout.offsets() == expected
}

test "a shell's foreground job is told from a script's child and a stopped process" {
  var lookout = watch()
  run(10, foreground: 70)
  run(11, parent: 10, foreground: 70)
  run(12, foreground: 99)
  run(13, state: each("T", "t"))  // By a signal, or by a debugger.
  for pid in 10..=13 { open(pid, 3, "/strip") }
  lookout.finish_search()
  expect lookout.look()
      .map((process, seen) => (process.pid, seen.condition))
      .sorted_by(row => row.0)
    == [(10, :foreground), (11, :running), (12, :running), (13, :stopped)]
}

test "each thread's reads are measured, if the kernel counts them" {
  var lookout = watch()
  for pid in [10, 20] {
    run(pid)
    open(pid, 3, "/strip")
  }

  for thread in [10, 11] {
    io.make_folders("/proc/10/task/{thread}")
    put("/proc/10/task/{thread}/io", "rchar: {thread}\nwchar: 0\nread_bytes: 4\n")
  }

  lookout.finish_search()
  sightings = lookout.look()
  counters = sightings.get(ProcessId { pid: 10, start_time: 5 })?.counters else panic("it has some")
  expect counters.threads.map((thread, reads) => (thread, reads.requested)) == [(10, 10), (11, 11)]
  expect sightings.get(ProcessId { pid: 20, start_time: 5 }) is some(seen) and seen.counters is none
}

test "a process's reads are measured once more after it closes the file, and then no longer" {
  var lookout = watch()
  run(10)
  open(10, 3, "/strip")
  io.make_folders("/proc/10/task/10")
  put("/proc/10/task/10/io", "rchar: 8\nwchar: 0\nread_bytes: 4\n")
  lookout.finish_search()
  io.remove("/proc/10/fdinfo/3")
  for is_measured in [true, false] {
    expect lookout.look().map((_, seen) => seen.counters is not none) == [is_measured]
  }
}

// Process 10 is a shell, and has started the script 11, which has started the reader 12.
fn watch_a_job() -> Lookout {
  var lookout = watch()
  machine.boot()
  run(10, group: 10)
  run(11, parent: 10)
  run(12, parent: 11)
  open(12, 3, "/strip")
  lookout.finish_search()
  lookout
}

fn Lookout.standings(edit self) -> List<Standing> {
  _ = tasks.sleep(25ms)
  @look().map((_, seen) => seen.standing)
}

test "a reader is a job until its script has exited, whether or not that's been waited for" {
  var lookout = watch_a_job()
  expect lookout.standings() == [:job]
  run(12)  // It's been adopted, as when a subshell started it.
  expect lookout.standings() == [:job]
  run(11, state: "Z", parent: 10, threads: 2)
  io.make_folders("/proc/11/task")
  expect lookout.standings() == [:job]

  if each(false, true) { run(11, state: "Z", parent: 10) } else { io.remove_tree("/proc/11") }
  expect lookout.standings() == [:free]
}

test "a reader that becomes a job is seen as one at the next look" {
  var lookout = watch_a_job()
  run(11)
  run(13, parent: 10, group: 10)
  expect lookout.standings() == [:free]
  match each(0..3) {
    0 => run(12, parent: 11, group: 12)
    1 => run(11, group: 11)
    else => run(each(13, 14), parent: 10)  // An old or a new process joins its group.
  }

  expect lookout.standings() == [:job]
}

test "a reader isn't taken to be free if its tie could be out of sight" {
  var lookout = watch_a_job()
  run(11)
  match each(0..4) {
    0 => io.remove_tree("/proc/1")
    1 => Fs.denied.push("/proc/{each(1, 10, 11)}/stat")
    2 => run(11, parent: 0, session: 0)
    else => run(12, group: 0, session: 0)
  }

  expect lookout.standings() == [:hidden]
}

test "nor is one whose parent exits during the look" {
  var lookout = watch_a_job()
  if each(false, true) { run(11, state: "Z", parent: 10) } else { io.remove("/proc/11/stat") }
  expect lookout.standings() == [:unchecked]
}

test "a session that began inside a container has no tie outside it" {
  var lookout = watch_a_job()
  run(12, parent: 0, group: 12, session: 12)
  expect lookout.standings() == [:free]
}

test "a tie is found through a process that has started the reader's session since the last look" {
  var lookout = watch_a_job()
  run(20, group: 5, session: 5)
  _ = lookout.standings()
  run(20, group: 20, session: 20)
  run(21, parent: 20, group: 21, session: 20)
  open(21, 3, "/strip")
  lookout.finish_search()
  expect lookout.standings() == [:job, :job]
}

test "a tie is found even if it has taken over an outsider's pid between two looks" {
  var lookout = watch_a_job()
  run(11)
  run(20, group: 5, session: 5)
  expect lookout.standings() == [:free]
  if each(false, true) {
    run(20, group: 20)
    run(11, parent: 20)
  } else {
    run(20, parent: 10)
    _ = tasks.sleep(15s)
  }

  expect lookout.standings() == [:job]
}

test "processes in other sessions aren't read at each look" {
  var lookout = watch_a_job()
  for pid in 100..200 { run(pid, group: 5, session: 5) }
  _ = lookout.standings()
  earlier = Fs.read.calls.size
  run(11)
  expect lookout.standings() == [:free] and Fs.read.calls.size - earlier < 10
}

test "a huge session is read less often, and nobody is taken to be free in between" {
  var lookout = watch_a_job()
  (parent, first, between) =
    each((10, Standing.job, Standing.job), (1, Standing.free, Standing.unchecked))
  run(11, parent: parent)
  for pid in 100..400 { run(pid) }
  expect lookout.standings() == [first]
  expect lookout.standings() == [between]
  expect lookout.standings() == [first]
}

test "a reader's parent is searched next, and not at the end of a long search" {
  var lookout = watch()
  for pid in 10..500 { run(pid) }
  run(500, parent: 10)
  for pid in [10, 500] { open(pid, 3, "/strip") }
  with Clock = BusyClock { time: Clock.monotonic() } {
    while lookout.offsets().is_empty() { lookout.search() }
    lookout.search()
  }

  expect lookout.offsets() == [(10, [0]), (500, [0])]
}

test "a lone process whose reads aren't counted is a reader, unless it may have unseen company" {
  company = each("none", "child", "unlisted", "sibling")
  listed: List<ProcessId> = [ProcessId { pid: 10, start_time: 5 }]
  var lookout = watch(only: if company == "unlisted" { listed } else { [] })
  holders: List<Int> = if company == "sibling" { [10, 11] } else { [10] }
  for pid in holders {
    run(pid)
    open(pid, 3, "/strip")
    io.make_folders("/proc/{pid}/task/{pid}")
    put("/proc/{pid}/task/{pid}/io", "rchar: 0\nwchar: 0\nread_bytes: 0\n")
  }

  put("/proc/10/task/10/children", if company == "child" { "12 " } else { "" })
  lookout.finish_search()
  _ = lookout.look()
  for pid in holders { machine.seek(pid, 3, 100) }
  expect lookout.look().all((_, seen) => seen.unread == if company == "none" { [] } else { [3] })
}
