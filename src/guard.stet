// The guard is a second copy of this program, in a session of its own. It hears of each pause
// through a pipe, and ends the pause if the first copy is late, frozen or killed.
import exec
import json { Json }
import net
import sockets
import tasks
import unix { Process, ProcessControl }
import ./brakes { Guard, grace }
import ./readers { Pid, ProcessId }

// Times are in microseconds since boot, which is a clock that both processes can read.
type Message = cover(pid: Pid, start_time: Int, until: Int) | uncover(pid: Pid, start_time: Int)

Message is Json

fn uptime() -> Duration { Process.read_clock(:since_boot) / 1000 * 1us }

// The first copy's end of the pipe.
pub type Link { pipe: net.ConnId }

// Returns none unless the guard has started, and has said that it's ready.
pub fn start() -> Link? {
  options = exec.Start {
    input: :pipe,
    output: :pipe,
    group: :new_session,  // out of reach of the terminal's Ctrl-C and Ctrl-Z
    input_permit: exec.any_input(),
  }

  :started(child) = exec.start_detached("/proc/self/exe --guard", options) else return none
  pipe = Exec.stream(child, :input) else panic("the input is a pipe")
  answers = Exec.stream(child, :output) else panic("the output is a pipe")
  var greeting = List<u8>()
  :ok(_) = tasks.limit_waits(10s, () => Net.read(answers, edit greeting, 64)) else return none
  Link { pipe }
}

fn Link.send(self, message: Message) -> Bool {
  match Net.write(@pipe, "{json.encode(message)}\n") {
    :sent => true
    :closed | :timed_out | :canceled | :malformed => false
  }
}

pub Link is Guard {
  fn cover(self, process: ProcessId, until: MonotonicTime) -> Guard.cover {
    due = uptime() + (until - Clock.monotonic())
    if @send(:cover(process.pid, process.start_time, due.micros())) { :covered } else { :lost }
  }

  fn uncover(self, process: ProcessId) -> Guard.uncover {
    if @send(:uncover(process.pid, process.start_time)) { :uncovered } else { :lost }
  }
}

// There's nobody to tell if this fails, and the likely cause is that the process has exited.
fn wake(process: ProcessId) {
  _ = ProcessControl.signal_exact(process.pid, process.start_time, :cont)
}

// The processes that may be paused, and when each is to be woken. One that has been woken stays
// here, with no time, since a first copy that was frozen may only now be about to stop it.
type Watchlist { due: Map<ProcessId, Duration?> = Map(), unread: List<u8> = [] }

fn Watchlist.receive(edit self, bytes: [u8]) {
  @unread.extend(bytes)
  while @unread.find('\n') is some(end) {
    match json.decode<Message>(@unread[..end]) {
      :cover(pid, start_time, until) =>
        @due[ProcessId { pid, start_time }] = some(until * 1us + grace)
      :uncover(pid, start_time) => _ = @due.swap_remove(ProcessId { pid, start_time })
    }

    @unread.remove_range(0, end + 1)
  }
}

// Wakes those that are due, and returns how long it is until the next one.
fn Watchlist.wake_overdue(edit self) -> Duration {
  now = uptime()
  var wait = forever
  for process, edit due in @due {
    time = due else continue
    if time > now {
      wait = min(wait, time - now)
    } else {
      wake(process)
      due = none
    }
  }

  wait
}

fn Watchlist.keep(edit self) {
  loop {
    wait = @wake_overdue()
    match tasks.limit_waits(wait, () => Stdin.read(4096)) {
      :ok(bytes) => @receive(bytes)
      :timed_out => {}
      :closed | :canceled | :failed(_) | :malformed => return
    }
  }
}

// Runs the guard until the first copy closes the pipe, as it does however it ends.
pub fn serve() -> u8 {
  claim before ProcessControl.signal_exact(_, _, signal) { signal is :cont }

  // A service manager signals both copies at once, and the guard has to be the last to go.
  sockets.ignore_signals([:term, :int, :hup, :quit], () => {
    Console.print("ready")
    _ = Stdout.flush()  // If this fails, the first copy gives up and pauses nobody.
    var watchlist = Watchlist {}
    exit_code: u8 = {
      watchlist.keep()
      0
    } catch json.Error(_) {
      1
    }

    for process, _ in watchlist.due { wake(process) }
    exit_code
  })
}
