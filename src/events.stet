// The things that happen to readers, as they're reported.
import ./readers { GroupId, Pid, Reader, Role }
import ./scans { Break }
import ./tallies { Tally }

pub type Departure = broke(Break) | too_slow | out_of_reach | exited

// Why a pause ended.
pub type Release = caught_up | time_up | left_group | may_be_job | exited | shutting_down

pub type Change =
  | joined(GroupId)
  | left(GroupId, Departure)
  | paused(lead: Int)
  | resumed(held: Duration, Release)
  | used_up_allowance
  | used_up_for_now(percent_needed: Int?)
  | refused_signal
  | spared
  | summed_up(Tally, scanning_time: Duration, Role)

pub data Event { name: Text, pid: Pid, change: Change }

pub fn about(reader: Reader, take change: Change) -> Event {
  Event { name: reader.name, pid: reader.process.pid, change }
}

pub fn summing_up(reader: Reader) -> Event {
  about(reader, :summed_up(tallies.of(reader), reader.allowance.scanned, reader.role))
}
