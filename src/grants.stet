// The allowances that the operator can give, and which of them a process gets.
import system
import time { parse_duration }
import ./readers { Pid, ProcessId }

// A process starts with `time` in hand, and earns `percent` of its scanning time. That's 0 for a
// total that's never refilled.
pub data Terms { time: Reserve, percent: Rate = 0 }

pub type Reserve = Duration where it >= 0s
pub type Rate = Int where 0 <= it <= 1000

pub const default_terms = Terms { time: 60s, percent: 100 }

pub type Who<Id> = anyone | named(Text) | process(Id)

pub data Grant { who: Who<ProcessId> = :anyone, terms: Terms }

// An id beats a name, which beats an allowance for anyone. One that's for someone else ranks 0.
spec fn Grant.rank(self, process: ProcessId, name: Str) -> Int {
  match @who {
    :process(given) if given == process => 3
    :named(given) if given == name => 2
    :anyone => 1
    else => 0
  }
}

pub fn terms_for(grants: [Grant], process: ProcessId, name: Str) -> Terms {
  // It's the last of those that rank highest, or the default if none applies.
  claim every at, grant in grants {
    rank = grant.rank(process, name)
    wins = rank > 0 and every other_at, other in grants {
      other.rank(process, name) < rank or (other.rank(process, name) == rank and other_at <= at)
    }

    if wins { result == grant.terms }
  }

  claim result == Terms { time: 60s, percent: 100 }
    or any grant in grants { grant.rank(process, name) > 0 }

  grants.last_where(grant => grant.who == :process(process))?.terms
    else grants.last_where(grant => grant.who is :named(given) and given == name)?.terms
    else grants.last_where(grant => grant.who is :anyone)?.terms
    else default_terms
}

// Each name that has an allowance, once.
pub fn names_in(grants: [Grant]) -> List<Text> {
  var names = Set<Text>()
  for grant in grants {
    if grant.who is :named(name) { names.add(name) }
  }

  names.keys()
}

// One use of --allowance, whose process id hasn't been looked up yet.
pub data Request { who: Who<Pid>, terms: Terms }

// What the operator asked for, to get this.
pub spec fn Grant.request(self) -> Request {
  who: Who<Pid> = match @who {
    :anyone => :anyone
    :named(name) => :named(name)
    :process(process) => :process(process.pid)
  }

  Request { who, terms: @terms }
}

pub Request is Shown {
  fn text(self) -> Text {
    earning = if @terms.percent == 0 { "" } else { "+{@terms.percent}%" }
    match @who {
      :anyone => "{@terms.time}{earning}"
      :named(name) => "{name}={@terms.time}{earning}"
      :process(pid) => "{pid}={@terms.time}{earning}"
    }
  }
}

pub Request is FromText {
  misfit = "must be [WHO=]TIME or [WHO=]TIME+PERCENT%, such as cloud=10s+20%. WHO is a name or a process id above 1, and TIME can't be negative. PERCENT is a whole number from 1 to 1000, and needs a TIME of at least 100ms"

  fn read(text: Str) -> Request? {
    match text.cut_last('=') {
      (who, some(terms)) => Request { who: try parse_who(who), terms: try parse_terms(terms) }
      (_, none) => Request { who: :anyone, terms: try parse_terms(text) }
    }
  }
}

// Linux cuts a process's name to this, even inside a character.
const max_name_bytes = 15

fn parse_who(text: Str) -> Who<Pid>? {
  if text.is_empty() { return none }
  if text.bytes.all(byte => byte.is_digit()) { return :process(try Pid.of(try text.to_int())) }
  :named(system.raw_name_bytes(text).first_items(max_name_bytes).utf8_lossy())
}

// Reads TIME or TIME+PERCENT%.
fn parse_terms(text: Str) -> Terms? {
  if text.strip_suffix("%") is some(sum) {
    (start, some(digits)) = sum.cut_last('+') else return none
    terms = Terms { time: try parse_time(start), percent: try Rate.of(try digits.parse_digits(10)) }

    return if terms.time >= 100ms and terms.percent >= 1 { terms } else { none }
  }

  Terms { time: try parse_time(text) }
}

fn parse_time(text: Str) -> Reserve? { Reserve.of(try parse_duration(text)) }
