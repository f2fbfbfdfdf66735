// These tests pace crop and a detector that has several processes, on a fake /proc. Only the test
// knows which of those read the strip.
import io
import sim
import system { FakeDisk }
import tasks
import unix { FakeProcess, FileControl, FileInfo, Process, ProcessControl }
import ./brakes { Guard }
import ./events { Event }
import ./fleet { Fleet }
import ./grants { Grant, Terms }
import ./lookout { Lookout }
import ./machine { FakeGuard }
import ./policy { Policy }
import ./readers { ProcessId }

with Fs, Disk, FileInfo, FileControl = FakeDisk.new(),
  Guard = FakeGuard.new(),
  Process, ProcessControl = FakeProcess { live_pids: List.filled_by(40, at => 10 + at) }

const interval = 25ms
const tile = 512 << 10  // At one for each look, that's 20 MiB/s.

// What goes down a pipe for each tile.
table Message | size: Int {
  nothing     | 0
  number      | 100
  mask        | tile / 8
  whole       | tile
}

type Shape =
  | boss_reads(task: Message, answer: Message)
  | boss_reads_and_workers_read_other_files
  | boss_reads_every_other_tile
  | workers_read(answer: Message)
  | all_read
  | each_opens_its_own

type Wrappers = Int where 0 <= it <= 2
type Workers = Int where 1 <= it <= 4

// A boss has some idle wrappers above it, and some workers below. All have its descriptor.
data Family {
  shape: Shape,
  wrappers: Wrappers = 0,
  workers: Workers = 1,
  has_late_offsets: Bool = false,  // a tile is often read between a look's offset and its counts
}

data Program {
  parent: Int,
  reads_strip: Bool = false,
  own_offset: Int? = none,  // if it has opened the strip itself
  bytes_read: Int = 0,
  bytes_written: Int = 0,
  is_stopped: Bool = false,
}

const crop = 10
const boss = 20

type World {
  family: Family,
  programs: Map<Int, Program> = Map(),
  workers: List<Int> = [],
  offset: Int = 0,  // of the descriptor that the family shares
  looks: Int = 0,
  lookout: Lookout,
  fleet: Fleet,
  log: List<Event> = [],
}

fn World.start(edit self, pid: Int, take program: Program) {
  io.make_folders("/proc/{pid}/task/{pid}")
  machine.run(pid)
  if pid != crop { machine.open(pid, 3, "/strip") }
  if program.own_offset is not none { machine.open(pid, 4, "/strip") }
  @programs[pid] = program
}

fn World.replace_workers(edit self) {
  for pid in @workers {
    io.remove_tree("/proc/{pid}")
    _ = @programs.swap_remove(pid)
  }

  first = (@workers.last() else boss) + 1
  @workers = List.filled_by(@family.workers, at => first + at)
  for pid in copy @workers {
    @start(pid, Program {
      parent: boss,
      reads_strip: @family.shape is :workers_read(_) | :all_read | :each_opens_its_own,
      own_offset: if @family.shape is :each_opens_its_own { @offset } else { none },
    })
  }
}

fn world_of(family: Family, given: [Grant] = []) -> World {
  sim.set_max_delay(0ms)
  machine.put("/strip", "pixels")
  policy = Policy { lead: 8 << 20, reach: 32 << 20, grants: given, pause_jobs: true }
  lookout = Lookout.new([machine.id_of("/strip")], only: [], finds_jobs: false)
  var world = World { family, lookout, fleet: Fleet.new(policy) }
  world.start(crop, Program { parent: 1, reads_strip: true, own_offset: 0 })
  eldest = boss - family.wrappers
  for pid in eldest..=boss {
    reads_strip = pid == boss and family.shape is not :workers_read(_)
    world.start(pid, Program { parent: if pid == eldest { 1 } else { pid - 1 }, reads_strip })
  }

  world.replace_workers()
  world
}

fn World.send(edit self, message: Message, from: Int, to: Int) {
  @programs[from].bytes_written += message.size
  @programs[to].bytes_read += message.size
}

// False if it's stopped.
fn World.read_tile(edit self, pid: Int, size: Int = tile) -> Bool {
  edit program = @programs[pid]
  if program.is_stopped { return false }
  program.bytes_read += size
  if edit program.own_offset is some(offset) { offset += size } else { @offset += size }
  true
}

fn World.work(edit self) {
  _ = @read_tile(crop, tile * 6 / 10)
  worker = @workers[@looks % @workers.size]
  match @family.shape {
    :boss_reads(task, answer) => if @read_tile(boss) {
      @send(task, from: boss, to: worker)
      @send(answer, from: worker, to: boss)
    }
    :boss_reads_and_workers_read_other_files => if @read_tile(boss) {
      @programs[worker].bytes_read += 2 * tile
    }
    :boss_reads_every_other_tile => if @read_tile(boss, tile / 2) {
      @offset += tile / 2
      @programs[boss].bytes_written += tile / 2
      @programs[worker].bytes_read += tile / 2
    }
    :workers_read(answer) => if @read_tile(worker) { @send(answer, from: worker, to: boss) }
    :all_read => _ = @read_tile(@workers.get(@looks % (@workers.size + 1)) else boss)
    :each_opens_its_own => for pid in @workers + [boss] { _ = @read_tile(pid) }
  }
}

fn World.show_offsets(self) {
  for pid, program in @programs {
    if pid != crop { machine.seek(pid, 3, @offset) }
    if program.own_offset is some(offset) { machine.seek(pid, 4, offset) }
  }
}

fn World.show_processes(self) {
  for pid, program in @programs {
    machine.run(pid, state: if program.is_stopped { "T" } else { "S" }, parent: program.parent)
    counts = "rchar: {program.bytes_read}\nwchar: {program.bytes_written}\nread_bytes: 0\n"
    machine.put("/proc/{pid}/task/{pid}/io", counts)
  }
}

fn World.look(edit self) {
  _ = tasks.sleep(@fleet.next_step(interval) - Clock.monotonic())
  @looks += 1
  is_late = @family.has_late_offsets and @looks % 5 == 1
  if is_late { @show_offsets() }
  @work()
  if not is_late { @show_offsets() }
  @show_processes()

  @lookout.search()
  now = Clock.monotonic()
  @fleet.step(@lookout.look(), now, now, edit @log)
  for sent in Process.sent_signals {
    if edit @programs.get(sent.pid) is some(program) { program.is_stopped = sent.what is :stop }
  }

  Process.sent_signals.clear()
}

// A process that doesn't read the strip is never paused or in a group.
fn World.run(edit self, time: Duration) {
  for _ in 0..time / interval {
    @look()
    for reader in @fleet.readers {
      program = @programs[reader.process.pid]
      expect program.reads_strip or (reader.group is none and not program.is_stopped)
    }
  }
}

fn World.reader(self, pid: Int) -> read readers.Reader {
  @fleet.readers.first_where(each => each.process.pid == pid) else panic("it was found")
}

// Each one that reads has been paced, and is with crop. Nobody has left a group but by exiting.
fn World.expect_paced(self, spared: Int = crop) {
  for pid, program in @programs {
    if not program.reads_strip { continue }
    expect @reader(pid).group is not none and @reader(pid).group == @reader(crop).group
    was_paused = @log.any(event => event.pid == pid and event.change is :paused(_))
    expect was_paused == (pid != crop and pid != spared)
  }

  expect not @log.any(event => event.change is :left(_, why) and why is not :exited)
}

test "those that read the strip are paced, and no others, however a detector is made" (
  family: Family,
) {
  var world = world_of(family)
  world.run(3s)
  world.expect_paced()
  if not world.programs[boss + 1].reads_strip {
    world.replace_workers()
    world.run(1500ms)
    world.expect_paced()
  }
}

test "two workers that read through one descriptor are each paced on their own allowance" {
  spared = ProcessId { pid: each(boss + 1, boss + 2), start_time: 5 }
  given = [Grant { who: :process(spared), terms: Terms { time: 0s } }]
  var world = world_of(Family { shape: :workers_read(:nothing), workers: 2 }, given)
  world.run(10s)
  world.expect_paced(spared.pid)
}

test "a boss that hands its scan over to its workers leaves its group, and is told why" {
  var world = world_of(Family { shape: :boss_reads(:number, :number), workers: each(1, 2) })
  world.run(each(500ms, 3s))
  world.family.shape = :workers_read(:number)

  // Workers that were there all along could just be standing in for the boss while it's paused.
  are_new = each(true, false)
  if are_new { world.replace_workers() }
  for pid in copy world.workers { world.programs[pid].reads_strip = true }
  world.run(if are_new { 750ms } else { 6s })

  world.programs[boss].reads_strip = false
  world.run(2s)
  expect world.log.any(event => {
    event.pid == boss and event.change is :left(_, :broke(:left_it_to_another))
  })

  for pid in world.workers { expect world.reader(pid).group == world.reader(crop).group }
}
