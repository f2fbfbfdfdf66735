const strip = FileId { device: 1, inode: 7 }
const first = GroupId { file: strip, number: 1 }

fn names() -> FileNames { Map.of_pairs([(strip, "strip.raw")]) }

fn line(change: events.Change) -> Text {
  event_line(Event { name: "cloud", pid: 41, change }, names())
}

test line {
  :joined(first)                 => "cloud[41] joins group 1 on strip.raw"
  :left(first, :broke(:stalled)) => "cloud[41] leaves group 1: it stalled"
  :paused(3 << 20)               => "cloud[41] is paused, 3.0 MiB ahead"
  :resumed(1250us, :caught_up)   => "cloud[41] resumes after 0.001s: the rear caught up"
}

test "a process's name can't forge a line" {
  expect not event_line(Event { name: "a\nb", pid: 41, change: :refused_signal }, names()).has('\n')
}

expect stamped(["a", "b"], 1500ms) == "   1.500s  a\n   1.500s  b\n"
