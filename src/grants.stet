// The allowances that the operator can give.

// A process starts with `time` in hand, and earns `percent` of its scanning time. That's 0 for a
// total that's never refilled.
pub data Terms { time: Duration, percent: Rate = 0 }

pub type Rate = Int where 0 <= it <= 1000
