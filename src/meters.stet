// Adds up how much a process reads, from the kernel's counters.

// In bytes. `requested` is what read calls returned, from the cache or not. `written` is what write
// calls took, which shows whether a process passes on what it reads.
pub data Reads { requested: Int = 0, from_storage: Int = 0, written: Int = 0 }

pub fn Reads.plus(self, other: Reads) -> Reads {
  Reads {
    requested: @requested + other.requested,
    from_storage: @from_storage + other.from_storage,
    written: @written + other.written,
  }
}

// A whole process's counters. They keep the reads of threads that have ended, but they also take in
// those of each child that it waits for, and that child may be a reader too. `child_faults` goes up
// whenever that happens.
pub data Whole { reads: Reads, child_faults: Int }

pub data Counters { threads: Map<Int, Reads>, whole: Whole? = none }

// Counters only go back if a new thread has taken over an old one's id.
fn growth(before: Reads?, now: Reads) -> Reads {
  then = before else return now
  if now.requested < then.requested
      or now.from_storage < then.from_storage
      or now.written < then.written {
    return now
  }

  Reads {
    requested: now.requested - then.requested,
    from_storage: now.from_storage - then.from_storage,
    written: now.written - then.written,
  }
}

pub fn Counters.since(self, before: Counters) -> Reads {
  if before.whole is some(then) and @whole is some(now) and now.child_faults == then.child_faults {
    return growth(then.reads, now.reads)
  }

  var sum = Reads {}
  for thread, now in @threads { sum = sum.plus(growth(before.threads.get(thread), now)) }
  sum
}

pub type Meter {
  pub readonly total: Reads? = none,  // none until there's a measurement
  last: Counters? = none,
}

pub fn Meter.new() -> Meter { Meter {} }

// Counts what was read since the last call, if there were counters both times.
pub fn Meter.record(edit self, counters: Counters?) {
  if @last is some(before) and counters is some(now) { @total = combine(@total, now.since(before)) }
  @last = counters
}

// The sum of those that were measured, or none if neither was.
pub fn combine(a: Reads?, b: Reads?) -> Reads? {
  if a is some(first) and b is some(second) { first.plus(second) } else { a else b }
}
