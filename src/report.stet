// Words what happened, a line at a time.
import printf
import ./events { Departure, Event, Release }
import ./readers { GroupId }
import ./scans { FileId }

// What the operator called each watched file.
pub type FileNames = Map<FileId, Text>

pub fn size(bytes: Int) -> Text { printf.format_size(bytes, :binary) }

fn seconds(time: Duration) -> Text { "{time.float_seconds().to_fixed(3)}s" }

// A process chooses its own name, so it could otherwise forge a line or take over the terminal.
fn label(name: Str, pid: Int) -> Text { "{printf.replace_control_chars(name)}[{pid}]" }

fn group_title(group: GroupId, names: FileNames) -> Text {
  name = names.get(group.file) else panic("only watched files have groups")
  "group {group.number} on {printf.replace_control_chars(name)}"
}

table departure_text(departure: Departure) -> Str {
  :broke(:sought_backward) => "it sought backward"
  :broke(:stalled)         => "it stalled"
  :broke(:changed_files)   => "it changed files"
  :broke(:closed_file)     => "it closed the file"
  :too_slow                => "it's persistently slow"
  :out_of_reach            => "it's out of reach"
  :exited                  => "it exited"
}

table release_text(release: Release) -> Str {
  :caught_up     => "the rear caught up"
  :time_up       => "time is up"
  :left_group    => "it left its group"
  :exited        => "it exited"
  :shutting_down => "convoy is stopping"
}

pub fn event_line(event: Event, names: FileNames) -> Text {
  what = match event.change {
    :joined(group) => "joins {group_title(group, names)}"
    :left(group, why) => "leaves group {group.number}: {departure_text(why)}"
    :paused(lead) => "is paused, {size(lead)} ahead"
    :resumed(held, why) => "resumes after {seconds(held)}: {release_text(why)}"
    :used_up_allowance => "has used up its allowance, and won't be paused again"
    :refused_signal => "may not be signaled, and won't be paused"
  }

  "{label(event.name, event.pid)} {what}"
}

// Puts the time since the start before each line.
pub fn stamped(lines: [Text], elapsed: Duration) -> Text {
  lines.map(line => "{seconds(elapsed).pad_start(9)}  {line}\n").join("")
}
