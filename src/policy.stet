// What the operator may tune.
import ./grants { Grant }

pub type Distance = Int where 1 <= it, "has to be at least one byte"
pub type Percent = Int where 1 <= it <= 99

pub data Policy {
  lead: Distance = 256 << 20,  // how far ahead of its group's rear a reader may run freely
  reach: Distance = 1 << 30,   // how far apart readers may be, and still be grouped
  grants: List<Grant> = [],    // the allowances, in the order that they were given
  min_pause: Duration = 0s,
  max_pause: Duration = 500ms,
  stall: Duration = 2s,        // how long a running reader may stand still
  slow_percent: Percent = 50,  // below this share of another's speed, a reader is slow
  patience: Duration = 3s,     // how long a group puts up with a slow reader
  pause_jobs: Bool = false,    // whether a shell's jobs are paused, though that could kill them
}
