// Helpers for other tests: a guard that always agrees, and a /proc on the fake disk.
import file_details
import io
import ./brakes { Guard }
import ./readers { ProcessId }
import ./scans { FileId }

pub shared type FakeGuard {}

pub fn FakeGuard.new() -> FakeGuard { FakeGuard {} }

pub FakeGuard is Guard {
  fn cover(self, _process: ProcessId, _until: MonotonicTime) -> Guard.cover { :covered }
  fn uncover(self, _process: ProcessId) -> Guard.uncover { :uncovered }
}

pub fn put(path: Path, text: Str) { io.save(path, text, durable: false) }

pub fn run(
  pid: Int,
  state: Str = "R",
  parent: Int = 1,
  group: Int = 70,
  session: Int = 70,
  foreground: Int = -1,
  start_time: Int = 5,
  threads: Int = 1,
) {
  io.make_folders("/proc/{pid}/fdinfo")
  family = "{parent} {group} {session}"
  counters = "0 ".repeat(11)
  put(
    "/proc/{pid}/stat",
    "{pid} (p{pid}) {state} {family} 0 {foreground} {counters}{threads} 0 {start_time} 0\n",
  )
}

pub fn boot() { run(1, parent: 0, group: 1, session: 1) }

// Has a process open a file. Like Linux before 5.14, this gives no inode in fdinfo.
pub fn open(pid: Int, descriptor: Int, file: Path, offset: Int = 0, flags: Str = "0100000") {
  put("/proc/{pid}/fdinfo/{descriptor}", "pos:\t{offset}\nflags:\t{flags}\n")
  io.make_folders("/proc/{pid}/fd")
  file_details.make_symlink(file, at: "/proc/{pid}/fd/{descriptor}")
}

pub fn id_of(file: Path) -> FileId {
  details = file_details.metadata(file, follow: true) else panic("the file exists")
  FileId { device: details.device, inode: details.inode }
}

pub fn seek(pid: Int, descriptor: Int, offset: Int) {
  put("/proc/{pid}/fdinfo/{descriptor}", "pos:\t{offset}\nflags:\t0100000\n")
}
