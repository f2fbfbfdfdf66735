// Tells which readers are a shell's jobs. A stopped job is killed if its script or shell exits.
import io
import ./procfs { Status }
import ./readers { Pid, Standing }

// By process id.
pub type Processes = Map<Int, Status>

// What one member of a process group makes of it. An id from outside this container shows as 0.
fn standing_through(member: Status, processes: Processes) -> Standing {
  if member.process_group == 0 { return :hidden }
  if member.parent == 0 {
    return if member.session == 0 { :hidden } else { :free }
  }

  // If the parent has only just exited, there's no telling who has adopted its children.
  parent = processes.get(member.parent) else return :unchecked
  if parent.has_exited() { return :unchecked }

  is_tie = parent.session == member.session and parent.process_group != member.process_group
  if is_tie { :job } else { :free }
}

// `processes` has to include the reader's whole process group, and the parents of those.
pub fn standing_of(pid: Pid, processes: Processes) -> Standing {
  own = processes.get(pid) else return :unchecked
  var standing = Standing.free
  for _, member in processes {
    if member.process_group != own.process_group or member.has_exited() { continue }
    match standing_through(member, processes) {
      :job => return :job
      :hidden => standing = :hidden
      :unchecked => if standing is :free { standing = :unchecked }
      :free => {}
    }
  }

  standing
}

// A process that exits in the middle of a read makes it fail, and is then missing.
fn status_of(pid: Int) -> Status? {
  procfs.status(pid) catch _ { procfs.status(pid) }
}

// Fails if /proc hides any process, since that one could be a reader's tie.
pub fn census() -> Processes {
  var processes = Map<Int, Status>()
  processes[1] = procfs.status(1) else fail io.error("/proc/1", :missing)
  for pid in procfs.pids() { processes[pid] = status_of(pid) else continue }
  processes
}
