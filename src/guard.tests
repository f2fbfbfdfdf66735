import sim
import sockets { FakeSignals }
import system { FakeStdin, FakeStdout }
import unix { FakeProcess }

with Process, ProcessControl = FakeProcess { live_pids: [10, 11] },
  Stdin = FakeStdin.new(""),
  Stdout = FakeStdout.new(),
  Signals = FakeSignals.new()

fn send_after(time: Duration, message: Message) { Stdin.after(time, "{json.encode(message)}\n") }

fn cover(pid: Pid, wait: Duration) -> Message { :cover(pid, 0, (uptime() + wait).micros()) }

fn woken() -> List<Int> { Process.sent_signals.map(sent => sent.pid) }

test "a pause that ends on time needs nothing from the guard" {
  send_after(0s, cover(10, 500ms))
  send_after(505ms, :uncover(10, 0))
  expect serve() == 0 and woken() == []
}

test "each overdue pause is ended within its slack, and just once" {
  sim.set_max_delay(0ms)  // This checks deadlines to the millisecond.
  send_after(0s, cover(10, 500ms))
  send_after(0s, cover(11, 200ms))
  for pid in [10, 11] { send_after(1m, :uncover(pid, 0)) }
  _ = tasks.all(
    () => serve(),
    () => {
      for (wait, expected) in [(200ms, 0), (24ms, 1), (276ms, 1), (24ms, 2)] {
        _ = tasks.sleep(wait)
        expect woken().size == expected
      }
    },
  )

  expect woken() == [11, 10]
}

test "everyone is woken when the pipe closes, even in the middle of a message" {
  send_after(0s, cover(10, 1h))
  send_after(1s, cover(11, 1h))
  (last_words, exit_code) = each(("", 0), (`{"uncover":[10,`, 0), ("nonsense\n", 1))
  Stdin.after(2s, last_words)
  expect serve() == exit_code and woken() == [10, 11]
}

test "one that was woken on time is woken again at the end, since its stop may have come late" {
  send_after(0s, cover(10, 100ms))
  Stdin.after(1s, "")
  expect serve() == 0 and woken() == [10, 10]
}

test "messages are understood however the pipe cuts them up" {
  messages = [cover(10, 1h), cover(11, 1h), :uncover(10, 0)]
  lines = messages.map(message => "{json.encode(message)}\n").join("")
  cut = each(1..lines.size)
  Stdin.after(0s, lines.bytes[..cut])
  Stdin.after(1s, lines.bytes[cut..])
  expect serve() == 0 and woken() == [11]
}
