// Worked examples of the grace that a case gets when its clock starts again.

import deadlines { Calendar, Policy, Rule, RuleError, Shift, weekdays }
import zone { Zone }

fn rule(name: Str, allowed: Duration?, grace: Duration = 0s) -> Rule {
  Rule { name, when: [("priority", [name])], allowed, grace }
}

fn help_desk(outage_grace: Duration = 15m, idea_grace: Duration = 1h) -> Policy {
  rules = [
    Rule {
      ..rule("outage", 4h, outage_grace),
      calendar: Calendar.always_open(),
      runs_through: ["vendor"],
    },
    rule("normal", 8h, grace: 1h),
    rule("low", 16h),
    rule("idea", none, idea_grace),
  ]

  office = Calendar(Zone.new_utc(), [Shift { days: weekdays, opens: 9h, closes: 17h }])
  Policy(rules, office, ["waiting", "vendor"])
}

test "a grace can't be negative, or longer than the time that its rule allows" {
  expect help_desk(outage_grace: each(5h, 4h + 1us)) fails RuleError.grace_too_long("outage")
  expect help_desk(outage_grace: -1m) fails RuleError.negative_grace("outage")
  expect help_desk(idea_grace: -1m) fails RuleError.negative_grace("idea")
  expect help_desk(outage_grace: each(4h, 0s), idea_grace: 1000h) succeeds
  expect "{RuleError.negative_grace("outage")}" == "the rule outage has a negative grace"
  expect "{RuleError.grace_too_long("outage")}"
    == "the rule outage has a grace that's longer than the time it allows"
}
