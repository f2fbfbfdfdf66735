// Reads what Linux says about a process in /proc.
import file_details
import io
import system
import ./meters { Reads }
import ./readers { Pid }
import ./scans { Cursor, FileId, Offset }

// The fields of /proc/PID/stat that matter here.
pub data Status {
  name: Text,
  state: u8,
  parent: Int,
  process_group: Int,
  session: Int,
  foreground_group: Int,  // of its terminal, or -1 if it has none
  child_faults: Int,      // the minor page faults of the children that it has waited for
  threads: Int,           // counting the main one, even if it has ended
  start_time: Int,
  stand_in: Pid? = none,  // a thread that lists its descriptors, if the main one has ended
}

pub fn Status.has_exited(self) -> Bool { @state is 'Z' | 'X' and @threads <= 1 }
pub fn Status.is_stopped(self) -> Bool { @state is 'T' | 't' }

// A process chooses its own name, which may hold spaces, parentheses and bytes that aren't text.
fn parse_status(line: [u8]) -> Status? {
  (head, some(tail)) = line.cut_last(')') else return none
  (_, some(name)) = head.cut('(') else return none
  fields = tail.words().list()
  if fields.size < 20 { return none }

  Status {
    name: name.utf8_lossy(),
    state: try fields[0].first(),
    parent: try fields[1].to_int(),
    process_group: try fields[2].to_int(),
    session: try fields[3].to_int(),
    foreground_group: try fields[5].to_int(),
    child_faults: try fields[8].to_int(),
    threads: try fields[17].to_int(),
    start_time: try fields[19].to_int(),
  }
}

// The value on a line such as "pos:  4096".
fn field(lines: [u8], name: Str) -> [u8]? {
  for line in lines.split('\n') {
    (key, value) = line.cut(':')
    if key == name.bytes { return (try value).trim() }
  }

  none
}

// What /proc/PID/fdinfo/N says of a descriptor. Linux only gives the inode from 5.14.
data ReadOnlyDescriptor { offset: Offset, inode: u64? }

const access_mode = 0o3
const path_only = 0o10000000

// One that's open for writing is left out, since it may be the writer that moves its offset. So is
// one that only names the file (O_PATH), as another convoy's does before it's refused.
fn parse_read_only(lines: [u8]) -> ReadOnlyDescriptor? {
  flags = try (try field(lines, "flags")).parse_digits(8)
  if (flags & (access_mode | path_only)) != 0 { return none }

  offset = try Offset.of(try (try field(lines, "pos")).to_int())
  ReadOnlyDescriptor { offset, inode: field(lines, "ino")?.to_u64() }
}

fn parse_reads(lines: [u8]) -> Reads? {
  Reads {
    requested: try (try field(lines, "rchar")).to_int(),
    from_storage: try (try field(lines, "read_bytes")).to_int(),
    written: try (try field(lines, "wchar")).to_int(),
  }
}

fn numbers_in(folder: Path) -> List<Int> { io.list_names(folder).filter_map(name => name.to_int()) }

pub fn pids() -> List<Pid> { numbers_in("/proc").filter_map(number => Pid.of(number)) }

pub fn descriptors(pid: Pid) -> List<Int> { numbers_in("/proc/{pid}/fdinfo") }

pub fn threads(pid: Int) -> List<Int> { numbers_in("/proc/{pid}/task") }

// Linux lists each thread's apart, and this only asks about the main one's.
pub fn has_children(pid: Pid) -> Bool { not io.read("/proc/{pid}/task/{pid}/children").is_empty() }

pub fn reads(pid: Pid) -> Reads? { parse_reads(io.read("/proc/{pid}/io")) }

pub fn thread_reads(pid: Pid, thread: Int) -> Reads? {
  parse_reads(io.read("/proc/{pid}/task/{thread}/io"))
}

fn read_status(path: Path) -> Status? {
  line = io.read(path) catch io.Error { reason: :missing, .. } { return none }
  parse_status(line) else fail io.error(path, :invalid)
}

// None if there's no such process. One whose main thread has ended looks like a zombie, so its
// state is taken from another thread.
pub fn status(pid: Int) -> Status? {
  own = try read_status("/proc/{pid}/stat")
  if own.state != 'Z' or own.has_exited() { return own }

  thread = threads(pid).filter_map(id => Pid.of(id)).first_where(id => id != pid) else return own
  other = read_status("/proc/{pid}/task/{thread}/stat") else return own
  Status { ..own, state: other.state, stand_in: thread }
}

// Where a descriptor stands, if it's open for reading one of `files`.
pub fn cursor(pid: Pid, descriptor: Int, files: [FileId]) -> Cursor? {
  claim if succeeds and result is some(found) { files.has(found.file) }

  lines = io.read("/proc/{pid}/fdinfo/{descriptor}") catch io.Error { reason: :missing, .. } {
    return none
  }

  opened = try parse_read_only(lines)

  // Ruling out other inodes first keeps this from touching unrelated files, whose disk may hang.
  if opened.inode is some(inode) and not files.any(file => u64.wrap(file.inode) == inode) {
    return none
  }

  // This link leads to the very file that's open, even if it has been renamed or deleted.
  link = system.any_path("/proc/{pid}/fd/{descriptor}")
  target = try file_details.metadata(link, follow: true)
  file = FileId { device: target.device, inode: target.inode }
  if files.has(file) { Cursor { descriptor, file, offset: opened.offset } } else { none }
}

test "a name can't disguise the fields after it" {
  line = "77 (a) Z 1 (b) T 70 75 68 34816 75 4194304 147 9 1 0 0 0 0 0 20 0 1 0 36111 2990080 420\n"
  expect parse_status(line) == Status {
    name: "a) Z 1 (b",
    state: 'T',
    parent: 70,
    process_group: 75,
    session: 68,
    foreground_group: 75,
    child_faults: 9,
    threads: 1,
    start_time: 36111,
  }

  expect parse_status(each("", "77 (a) R 1 2")) is none
}

test parse_read_only {
  "pos:\t4096\nflags:\t0100000\nmnt_id:\t28\nino:\t3\n" => ReadOnlyDescriptor { offset: 4096, inode: 3 }
  "pos:\t4096\nflags:\t02100000\nmnt_id:\t28\n"         => ReadOnlyDescriptor { offset: 4096, inode: none }
  "pos:\t4096\nflags:\t0100001\n"                       => none
  "pos:\t4096\nflags:\t0100002\n"                       => none
  "pos:\t0\nflags:\t012000000\n"                        => none
  "pos:\t-10485760\nflags:\t0100000\n"                  => none
}

expect parse_reads("rchar: 6976\nwchar: 1\nread_bytes: 45056\nwrite_bytes: 2\n")
  == Reads { requested: 6976, from_storage: 45056, written: 1 }
