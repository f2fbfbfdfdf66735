// Adds up how much a process reads, from the kernel's counters.

// In bytes. `requested` is what read calls returned, from the cache or not.
pub data Reads { requested: Int = 0, from_storage: Int = 0 }

pub fn Reads.plus(self, other: Reads) -> Reads {
  Reads {
    requested: @requested + other.requested,
    from_storage: @from_storage + other.from_storage,
  }
}

// The counters of each thread, by its id. A whole process's counters won't do, because they take in
// those of each child that it waits for, and that child may be a reader too.
pub type Counters = Map<Int, Reads>

// Counters only go back if a new thread has taken over an old one's id.
fn growth(before: Reads?, now: Reads) -> Reads {
  then = before else return now
  if now.requested < then.requested or now.from_storage < then.from_storage { return now }
  Reads {
    requested: now.requested - then.requested,
    from_storage: now.from_storage - then.from_storage,
  }
}

pub type Meter {
  pub readonly total: Reads? = none,  // none until there's a measurement
  last: Counters? = none,
}

pub fn Meter.new() -> Meter { Meter {} }

// Counts what was read since the last call, if there were counters both times.
pub fn Meter.record(edit self, counters: Counters?) {
  if @last is some(before) and counters is some(threads) {
    var total = @total else Reads {}
    for thread, now in threads { total = total.plus(growth(before.get(thread), now)) }
    @total = total
  }

  @last = counters
}

// The sum of those that were measured, or none if neither was.
pub fn combine(a: Reads?, b: Reads?) -> Reads? {
  if a is some(first) and b is some(second) { first.plus(second) } else { a else b }
}
