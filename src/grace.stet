// The time that's added to a case's allowance when its clock starts again with too little left.

import ./history { Terms }

// What graces have given a case since its latest restart.
pub data GraceTime { given: Duration = 0s }

// Gives a case that has used this much whatever it lacks of its rule's grace.
pub fn GraceTime.topped_up(self, used: Duration, terms: Terms) -> GraceTime {
  GraceTime { given: max(@given, needed(used, terms)) }
}

// What graces have to have given in all, for the case to have its rule's grace left.
fn needed(used: Duration, terms: Terms) -> Duration {
  if terms.grace > 0s and terms.allowed is some(allowed) {
    used - (allowed - terms.grace)
  } else {
    0s
  }
}
