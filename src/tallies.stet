// The totals that are reported, for one reader or for several.
import ./meters { Reads }
import ./readers { Reader }

pub data Tally { readers: Int = 0, pauses: Int = 0, held: Duration = 0s, reads: Reads? = none }

pub fn of(reader: Reader) -> Tally {
  Tally {
    readers: 1,
    pauses: reader.allowance.pauses,
    held: reader.allowance.spent,
    reads: reader.meter.total,
  }
}

pub fn Tally.plus(self, other: Tally) -> Tally {
  Tally {
    readers: @readers + other.readers,
    pauses: @pauses + other.pauses,
    held: @held + other.held,
    reads: meters.combine(@reads, other.reads),
  }
}
