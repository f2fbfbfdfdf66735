// The allowances that the operator can give, and which of them a process gets.
import time { parse_duration }
import ./readers { ProcessId }

// A process starts with `time` in hand, and earns `percent` of its scanning time. That's 0 for a
// total that's never refilled.
pub data Terms { time: Duration, percent: Rate = 0 }

pub type Rate = Int where 0 <= it <= 1000

pub const default_terms = Terms { time: 60s, percent: 100 }

pub type Who = anyone | named(Text) | process(ProcessId)

pub data Grant { who: Who = :anyone, terms: Terms }

pub fn terms_for(grants: [Grant], process: ProcessId, name: Str) -> Terms {
  grants.last_where(grant => grant.who == :process(process))?.terms
    else grants.last_where(grant => grant.who is :named(given) and given == name)?.terms
    else grants.last_where(grant => grant.who is :anyone)?.terms
    else default_terms
}

pub Terms is Shown {
  fn text(self) -> Text {
    if @percent == 0 { "{@time}" } else { "{@time}+{@percent}%" }
  }
}

pub Terms is FromText {
  misfit = "must be a TIME of 0s or more, or TIME+PERCENT% with at least 100ms and a whole PERCENT from 1 to 1000, such as 10s+20%"

  fn read(text: Str) -> Terms? { parse_terms(text) }
}

// Reads TIME or TIME+PERCENT%.
fn parse_terms(text: Str) -> Terms? {
  if text.strip_suffix("%") is some(sum) {
    (start, some(digits)) = sum.cut_last('+') else return none
    terms = Terms {
      time: try parse_duration(start),
      percent: try Rate.of(try digits.parse_digits(10)),
    }

    return if terms.time >= 100ms and terms.percent >= 1 { terms } else { none }
  }

  total = try parse_duration(text)
  if total >= 0s { Terms { time: total } } else { none }
}
