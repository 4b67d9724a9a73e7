// Limits a whole day's search for people who could move up their lists, so that it ends in time.
//
// It counts steps and not time, so the same answers from the kitchens give the same plans on any
// machine. A step is about the work of trying one move, of which an ordinary computer does some
// 12,000 in a millisecond.

// For each millisecond until the cutoff.
const careful_steps = 2500
const plain_steps = 1500

// The steps that are left for each way of searching. The careful ones are used first.
pub type Effort { careful: Int, plain: Int, kept_for_later: Int = 0 }

pub fn Effort.unlimited() -> Effort { Effort.for_cutoff(forever) }

pub fn Effort.for_cutoff(cutoff: Duration) -> Effort {
  Effort {
    careful: cutoff.ms().checked_mul(careful_steps) else Int.max_value(),
    plain: cutoff.ms().checked_mul(plain_steps) else Int.max_value(),
  }
}

// Only the last plan is ordered, and any answer may set off another, so each takes just an eighth
// of the plain steps that are left.
pub fn Effort.begin_plan(edit self) { @kept_for_later = @plain - @plain / 8 }

pub fn Effort.is_careful(self) -> Bool { @careful > 0 }

// Whether this plan may search any further.
pub fn Effort.remains(self) -> Bool { @is_careful() or @plain > @kept_for_later }

pub fn Effort.spend(edit self, steps: Int) {
  if @is_careful() { @careful -= steps } else { @plain -= steps }
}
