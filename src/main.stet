// convoy FILE...
//
// Checks the command line, locks the files, starts the guard, and paces the files' readers.
import cli
import io
import settings
import sockets
import system
import unix { ProcessControl }
import ./allowances
import ./brakes { Guard }
import ./fleet { Fleet }
import ./grants { Grant, Request }
import ./guard
import ./lookout
import ./pacing
import ./policy { Distance, Percent, Policy }
import ./readers { Pid, ProcessId }
import ./session { Plan }
import ./watched

// Apart from the guard, only the brakes send signals, and only they talk to the guard.
claim never uses ProcessControl except [brakes.pause, brakes.resume, guard.serve]
claim never uses Guard except [brakes.pause, brakes.resume]

// Every stop comes by this one route, so the claims of all four functions apply to it.
claim never uses brakes.pause except [pacing.pace]
claim never uses pacing.pace except [Fleet.step]
claim never uses Fleet.step except [session.run]

// An allowance is only granted by a step, and only earns by a look at its own reader.
claim never uses allowances.Allowance.grant except [Fleet.step]
claim never uses allowances.Allowance.earn except [readers.Reader.observe]

// There's one session, and it does what the command line says.
claim before session.run(plan) {
  not session.run called
    and any cli.read<Options>(_, _, _, _, _) returned options { options.asks_for(plan) }
}

// It only paces files that this convoy has locked, and the locks are the only sockets that are
// made.
claim before session.run(plan) {
  every file, _ in plan.files { watched.lock(file) returned _ }
}

claim never uses network except [watched.lock, network.io]

const defaults = Policy {}

// Keeps programs that are scanning the same FILE close enough together to share the disk cache.
// A pause can cut a write short or make a wait fail. Unless the program retries, it may die, or its
// output may be lost silently. To spare one, give --allowance NAME=0s.
data Options {
  files: Files,
  pid: List<Pid>,  // pace only this process
  // pause a reader this far ahead of its group's rear
  lead: ByteCount = ByteCount { bytes: defaults.lead },
  // group readers that are at most this far apart
  reach: ByteCount = ByteCount { bytes: defaults.reach },
  // [WHO=]TIME[+PERCENT%]: hold each process, or each with the name or id WHO, for at most TIME
  // plus PERCENT of its scanning time (60s+100% by default)
  allowance: List<Request>,
  min_pause: Allowed = defaults.min_pause,     // hold it for at least this long at a time
  max_pause: PauseLimit = defaults.max_pause,  // hold it for at most this long at a time
  stall: Period = defaults.stall,              // drop a reader that stands still for this long
  // a reader is slow below this share of the fastest's speed
  slow: Percent = defaults.slow_percent,
  patience: Allowed = defaults.patience,  // split off a reader that's slow for this long
  pause_jobs: Bool,                       // pause a shell's jobs too, though that can kill them
  interval: Period = 25ms,                // look at the readers this often
  status: Period = 10s,                   // list the groups and the totals this often
  until_done: Bool,                       // exit when the last reader has closed the files
}
  where min_pause <= max_pause - allowances.slack,
    "--min-pause has to be at least 25ms under --max-pause"

Options is cli.Cli {
  files as "FILE"
  pid as "--pid PID"
  lead as "--lead SIZE"
  reach as "--reach SIZE"
  allowance as "--allowance TERMS"
  slow as "--slow PERCENT"
}

type Files = List<cli.File> where it.size > 0
type Allowed = Duration where it >= 0s, "can't be negative"
type Period = Duration where it >= 1ms, "has to be at least 1ms"
type PauseLimit = Duration where it > allowances.slack, "has to be over 25ms"

data ByteCount { bytes: Distance }

ByteCount is Shown {
  fn text(self) -> Text {
    if @bytes % (1 << 20) == 0 { "{@bytes >> 20}M" } else { "{@bytes}" }
  }
}

ByteCount is FromText {
  misfit = "must be a size above 0, such as 256M or 2G"

  fn read(text: Str) -> ByteCount? {
    ByteCount { bytes: try Distance.of(try settings.SizeBase.binary.parse_size(text)) }
  }
}

fn Options.policy(self, take granted: List<Grant>) -> Policy {
  Policy {
    lead: @lead.bytes,
    reach: @reach.bytes,
    grants: granted,
    min_pause: @min_pause,
    max_pause: @max_pause,
    stall: @stall,
    slow_percent: @slow,
    patience: @patience,
    pause_jobs: @pause_jobs,
  }
}

spec fn Options.asks_for(self, plan: Plan) -> Bool {
  plan.only.map(process => process.pid) == @pid
    and plan.policy.lead == @lead.bytes
    and plan.policy.reach == @reach.bytes
    and plan.policy.grants.map(grant => grant.request()) == @allowance
    and plan.policy.min_pause == @min_pause
    and plan.policy.max_pause == @max_pause
    and plan.policy.stall == @stall
    and plan.policy.slow_percent == @slow
    and plan.policy.patience == @patience
    and plan.policy.pause_jobs == @pause_jobs
    and plan.interval == @interval
    and plan.status_every == @status
    and plan.until_done == @until_done
}

// If the id won't do, this says why on standard error.
fn find_process(pid: Pid) -> ProcessId? {
  claim if result is some(process) { process.pid == pid }

  process = lookout.identify(pid) catch e {
    Log.line("convoy: can't watch process {pid}: {e}")
    return none
  }

  if process is none { Log.line("convoy: {pid} is a thread, and not a process") }
  process
}

fn grant_for(request: Request) -> Grant? {
  claim if result is some(grant) { grant.request() == request }

  who: grants.Who<ProcessId> = match request.who {
    :anyone => :anyone
    :named(name) => :named(name)
    :process(pid) => :process(try find_process(pid))
  }

  Grant { who, terms: request.terms }
}

fn pace(plan: Plan) -> u8 {
  link = guard.start() else return io.report(1, "convoy: the guard process didn't start")
  with Guard = link {
    session.run(plan) catch e {
      return match e {
        brakes.Failure(:guard_lost) =>
          io.report(1, "convoy: stopped, because the guard process is gone")
        brakes.Failure(:cannot_resume(pid)) =>
          io.report(1, "convoy: couldn't send SIGCONT to process {pid}")
        io.Error(cause) => io.report(1, "convoy: {cause}")
      }
    }
  }

  0
}

fn main() -> u8 {
  if Env.args() is [flag] and flag == "--guard" { return guard.serve() }

  options = cli.read<Options>("convoy") catch e { return cli.report(e) }
  given = options.files.map(file => watched.Given { name: file.text(), path: file.path() })
  files = watched.open_all(given) catch e {
    return match e {
      watched.Refusal(:taken(name)) =>
        io.report(1, "convoy: {system.unquoted_line(name)} is already watched by another convoy")
      watched.Refusal(:cannot_lock(name, cause)) =>
        io.report(1, "convoy: can't make the socket that keeps other convoys off {name}: {cause}")
      io.Error(cause) => io.report(2, "convoy: {cause}")
    }
  }

  var only = List<ProcessId>()
  for at, pid in options.pid {
    invariant only.map(process => process.pid) == options.pid[..at]

    only.push(find_process(pid) else return 2)
  }

  var granted = List<Grant>()
  for at, request in options.allowance {
    invariant granted.map(grant => grant.request()) == options.allowance[..at]

    granted.push(grant_for(request) else return 2)
  }

  plan = Plan {
    files: files.names,
    only,
    policy: options.policy(granted),
    interval: options.interval,
    status_every: options.status,
    until_done: options.until_done,
  }

  (exit_code, _) = sockets.until_signal([:int, :term, :hup, :quit], 5s, () => pace(plan))
  _ = take files
  exit_code
}
