// Limits the work of one comparison, which can otherwise be exponential in the patterns' lengths.

// A unit is about one test of a character against a range, or of one position against another.
pub type Budget { pub readonly left: Size }

pub data OverBudget {}

pub fn Budget.new(units: Size) -> Budget {
  claim result.left == units

  Budget { left: units }
}

// Call this before doing the work.
pub fn Budget.spend(edit self, units: Size) fails OverBudget {
  claim fails == (units > old @left)
  claim if succeeds { @left == old @left - units }

  if units > @left { fail OverBudget {} }
  @left -= units
}
