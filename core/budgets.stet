// Counts the work that an insertion does, so that it can give up.
//
// Only this module can see how much has been spent or is allowed. So all that a limit can do to the
// code that spends it is to stop it, and the same call always stops at the same place.

// A number of steps. A step stands for up to about 4 ns of time and a byte of memory, so a piece of
// work is charged for whichever of the two it uses more of.
pub type WorkLimit = Int where it >= 0

// This is enough for every case in test/large.stet, and stops within about 5 s and 1 GB.
pub const default_work_limit: WorkLimit = 1_000_000_000

pub data OverBudget {}

pub type Budget { limit: WorkLimit?, spent: Int = 0 }

pub fn Budget.new(limit: WorkLimit?) -> Budget { Budget { limit } }

// Counts work that can't be left half done. The next `spend` stops if it was too much.
pub fn Budget.count(edit self, steps: Int) {
  if @limit is not none { @spent += steps }
}

pub fn Budget.spend(edit self, steps: Int) fails OverBudget {
  @count(steps)
  if @limit is some(most) and @spent > most { fail OverBudget {} }
}

// Returns a budget for an attempt that's given up after this many steps. It stops sooner only if
// this one runs out, and then so does `pay_for`.
pub fn Budget.attempt(self, steps: WorkLimit) -> Budget {
  Budget { limit: if @limit is some(most) { min(steps, max(most - @spent, 0)) } else { steps } }
}

pub fn Budget.pay_for(edit self, attempt: Budget) fails OverBudget { @spend(attempt.spent) }

pub spec fn Budget.is_limited(self) -> Bool { @limit is not none }
