// Words what happened, a line at a time.
import printf
import ./events { Departure, Event, Release }
import ./readers { Condition, GroupId, Reader, Role, Standing }
import ./scans { FileId }
import ./tallies { Tally }

// What the operator called each watched file.
pub type FileNames = Map<FileId, Text>

fn size(bytes: Int) -> Text { printf.format_size(bytes, :binary) }

fn seconds(time: Duration) -> Text { "{time.float_seconds().to_fixed(3)}s" }

// A process chooses its own name, so it could otherwise forge a line or take over the terminal.
fn label(name: Str, pid: Int) -> Text { "{printf.replace_control_chars(name)}[{pid}]" }

fn group_title(group: GroupId, names: FileNames) -> Text {
  name = names.get(group.file) else panic("only watched files have groups")
  "group {group.number} on {printf.replace_control_chars(name)}"
}

table departure_text(departure: Departure) -> Str {
  :broke(:sought_backward)    => "it sought backward"
  :broke(:stalled)            => "it stalled"
  :broke(:changed_files)      => "it changed files"
  :broke(:closed_file)        => "it closed the file"
  :broke(:left_it_to_another) => "another process is reading through its descriptor"
  :too_slow                   => "it's persistently slow"
  :out_of_reach               => "it's out of reach"
  :exited                     => "it exited"
}

table release_text(release: Release) -> Str {
  :caught_up     => "the rear caught up"
  :time_up       => "time is up"
  :left_group    => "it left its group"
  :may_be_job    => "it may have become a job"
  :exited        => "it exited"
  :shutting_down => "convoy is stopping"
}

table role_text(role: Role) -> Str {
  :holds  => "; its offset was never seen to advance"
  :shares => "; it only shared another process's descriptor"
  :scans  => ""
}

fn share_text(held: Duration, scanning_time: Duration) -> Text {
  if scanning_time == 0s { return "" }
  ", {(held * 100 + scanning_time / 2) / scanning_time}% of its scanning time"
}

fn tally_text(tally: Tally, share: Str = "") -> Text {
  pauses = "{tally.pauses.with_noun("pause", "pauses")} ({seconds(tally.held)}{share})"
  reads = tally.reads else return "{pauses}, reads not measured"
  "{pauses}, {size(reads.requested)} read, {size(reads.from_storage)} from storage"
}

pub fn totals_line(heading: Str, tally: Tally) -> Text {
  "{heading}: {tally.readers.with_noun("reader", "readers")}, {tally_text(tally)}"
}

pub fn unmatched_line(name: Str) -> Text {
  "no reader was named {printf.replace_control_chars(name)}"
}

table state_text(is_paused: Bool, condition: Condition, standing: Standing) -> Str {
  true  | _           | _                   => ", paused"
  false | :stopped    | _                   => ", stopped"
  false | :foreground | _                   => ", a foreground job that can't be paused"
  false | :running    | :job                => ", a job that won't be paused"
  false | :running    | :hidden             => ", perhaps a job, so it won't be paused"
  false | :running    | :free or :unchecked => ""
}

data Member { group: GroupId, offset: Int, text: Text }

fn as_member(reader: Reader) -> Member? {
  group = try reader.group
  offset = reader.offset() else panic("a member is scanning")
  speed = reader.speed() else panic("a member's speed is known")
  per_second = size(speed.to_int_clamped(0, Int.max_value()))

  // The look found it stopped by a pause, which may have ended since.
  was_paused = reader.condition is :stopped and not reader.is_stopped_by_another
  condition: Condition = if was_paused { :running } else { reader.condition }
  state = state_text(reader.is_paused(), condition, reader.standing)
  details = "{per_second}/s, {seconds(reader.in_hand())} in hand{state}"
  text = "{label(reader.name, reader.process.pid)} at {size(offset)} ({details})"
  Member { group, offset, text }
}

// A line for each group, which lists its members from the rear to the front.
pub fn group_lines(readers: [Reader], names: FileNames) -> List<Text> {
  members = readers.filter_map(as_member).sorted_by(member => (member.group.number, member.offset))
  members.group_by(member => member.group).map((group, together) => {
    "{group_title(group, names)}: {together.map(member => member.text).join(", ")}"
  })
}

pub fn event_line(event: Event, names: FileNames) -> Text {
  what = match event.change {
    :joined(group) => "joins {group_title(group, names)}"
    :left(group, why) => "leaves group {group.number}: {departure_text(why)}"
    :paused(lead) => "is paused, {size(lead)} ahead"
    :resumed(held, why) => "resumes after {seconds(held)}: {release_text(why)}"
    :used_up_allowance => "has used up its allowance, and won't be paused again"
    :used_up_for_now(none) => "has used up its allowance for now"
    :used_up_for_now(some(percent)) =>
      "has used up its allowance for now: keeping with its group takes about {percent}%"
    :refused_signal => "may not be signaled, and won't be paused"
    :spared => "is a shell's job, and won't be paused: start it with setsid, or give --pause-jobs"
    :summed_up(tally, scanning_time, role) =>
      "in all: {tally_text(tally, share_text(tally.held, scanning_time))}{role_text(role)}"
  }

  "{label(event.name, event.pid)} {what}"
}

// Puts the time since the start before each line.
pub fn stamped(lines: [Text], elapsed: Duration) -> Text {
  lines.map(line => "{seconds(elapsed).pad_start(9)}  {line}\n").join("")
}
