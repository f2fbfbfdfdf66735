// Stops and continues one reader. A guard is told first, and continues it if this program can't.
import unix { ProcessControl }
import ./allowances { Pause }
import ./lookout
import ./readers { ProcessId, Reader }

// The guard gives this program a head start, and still acts within a pause's slack.
pub const grace = 10ms

claim grace < allowances.slack

pub port Guard {
  // Asks the guard to continue the process soon after `until`, or when this program ends.
  cover(process: ProcessId, until: MonotonicTime) within 1s -> covered | lost

  // Tells the guard that the process is running again.
  uncover(process: ProcessId) within 1s -> uncovered | lost
}

pub type Failure = guard_lost | cannot_resume(readers.Pid)

pub type Outcome = paused | gone | refused | too_late

fn cover(process: ProcessId, until: MonotonicTime) {
  claim if succeeds { Guard.cover(process, until) returned :covered }

  if Guard.cover(process, until) is not :covered { fail Failure.guard_lost }
}

// A guard that's lost has nothing to forget, and the next `cover` reports the loss.
fn uncover(process: ProcessId) { _ = Guard.uncover(process) }

// Stops a reader, unless that can't be done before `deadline`.
pub fn pause(edit reader: Reader, planned: Pause, deadline: MonotonicTime) -> Outcome {
  proved require reader.allowance.allows(planned)

  // Only this reader is stopped, and only once the guard has been told when to continue it.
  claim before ProcessControl.signal_exact(pid, start_time, signal) {
    signal is :stop
      and Guard.uncover never called
      and ProcessId { pid, start_time } == old reader.process
      and cover(old reader.process, planned.until) returned _
  }

  // A stop that was delivered stays with the guard, and is always on the reader's account.
  claim before Guard.uncover(process) {
    process == old reader.process and ProcessControl.signal_exact never returned :done
  }

  claim if ProcessControl.signal_exact returned :done { reader.allowance.pause == planned }

  process = reader.process
  cover(process, planned.until)

  // This program may have been held up on the way here, even until the guard has had its turn.
  if Clock.monotonic() >= min(deadline, planned.until + grace) {
    uncover(process)
    return :too_late
  }

  match ProcessControl.signal_exact(process.pid, process.start_time, :stop) {
    :done => {
      reader.allowance.begin(planned)
      :paused
    }
    :failed(cause) => {
      uncover(process)
      if cause is :missing { :gone } else { :refused }
    }
  }
}

// Whether a signal has been delivered, or has found that the process is gone.
spec fn was_continued() -> Bool {
  ProcessControl.signal_exact returned :done
    or ProcessControl.signal_exact returned :failed(:missing)
}

// If this program is late, and the reader is no longer stopped, then the guard has continued it.
// The time since then wasn't a delay.
fn latest_end(process: ProcessId, pause: Pause) -> MonotonicTime {
  has_overrun = Clock.monotonic() > pause.limit() and lookout.may_be_stopped(process)
  if has_overrun { MonotonicTime.distant_future() } else { pause.limit() }
}

// Continues a paused reader, and returns how long it was held. If it's known to have been running
// by `ran_by`, it's only charged up to then.
pub fn resume(edit reader: Reader, ran_by: MonotonicTime? = none) -> Duration {
  require reader.is_paused()
  claim if succeeds { not reader.is_paused() }
  claim ProcessControl.signal_exact(reader.process.pid, reader.process.start_time, :cont) called
  claim before ProcessControl.signal_exact(pid, start_time, signal) {
    signal is :cont and ProcessId { pid, start_time } == old reader.process
  }

  // Neither this program nor the guard forgets a pause until the reader has been continued.
  claim reader.is_paused() or was_continued()
  claim before Guard.uncover(process) { process == old reader.process and was_continued() }

  process = reader.process
  ended_by = ran_by else latest_end(process, reader.allowance.pause else panic("it's paused"))
  if ProcessControl.signal_exact(process.pid, process.start_time, :cont) is :failed(cause)
      and cause is not :missing {
    fail Failure.cannot_resume(process.pid)
  }

  held = reader.allowance.end(min(Clock.monotonic(), ended_by))
  uncover(process)
  held
}
