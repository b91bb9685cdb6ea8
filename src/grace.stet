// The time that's added to a case's allowance when its clock starts again with too little left.
//
// A case that's paused for longer may need less grace, or none. If the other kept all of its grace
// through later changes, that pause would have brought the due moment closer. `kept_under` and
// `after_recount` take back what would do that.

import ./history { Terms }

// What graces have given a case since its latest restart. It's `spent` before the case's own time.
pub data GraceTime { given: Duration = 0s, spent: Duration = 0s } where 0s <= spent <= given

// Gives a case that has used this much whatever it lacks of its rule's grace.
pub fn GraceTime.topped_up(self, used: Duration, terms: Terms) -> GraceTime {
  GraceTime { ..self, given: max(@given, needed(used, terms)) }
}

pub fn GraceTime.after_working(self, time: Duration) -> GraceTime {
  require time >= 0s

  GraceTime { ..self, spent: min(@given, @spent + time) }
}

// Keeps what's been spent, and as much of the rest as a grace under these terms would give.
pub fn GraceTime.kept_under(self, used: Duration, terms: Terms) -> GraceTime {
  if @given == @spent { return self }
  GraceTime { ..self, given: min(@given, max(@spent, needed(used, terms))) }
}

pub fn GraceTime.without_unspent(self) -> GraceTime { GraceTime { ..self, given: @spent } }

// Takes off the time that a recount newly sets aside, starting with what's been spent.
pub fn GraceTime.after_recount(self, newly_set_aside: Duration) -> GraceTime {
  if @given == 0s { return self }
  GraceTime { given: max(0s, @given - newly_set_aside), spent: max(0s, @spent - newly_set_aside) }
}

// What graces have to have given in all, for the case to have its rule's grace left.
fn needed(used: Duration, terms: Terms) -> Duration {
  allowed = terms.allowed else return 0s
  if terms.grace > 0s { used - (allowed - terms.grace) } else { 0s }
}
