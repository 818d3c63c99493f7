import quorum { Rule, majority, replicas }

test "all, any and at-least rules nest" {
  east: Rule = :all_of(replicas(["a", "b"]))
  west: Rule = :at_least(2, replicas(["c", "d", "e"]))
  rule: Rule = :any_of([east, west])
  expect rule.is_met_by(["b", "a"]) and rule.is_met_by(["a", "c", "e"])
  expect not rule.is_met_by(["a", "c"]) and not rule.is_met_by([])
}

test "half isn't a majority" {
  rule = majority(replicas(["a", "b", "c", "d"]))
  expect rule.is_met_by(["a", "b", "d"]) and not rule.is_met_by(["a", "b"])
}

test "a replica has a vote for each time that the rule names it, and not the group" {
  rule: Rule = :at_least(2, replicas(["a", "a", "b", "c"]))
  expect rule.is_met_by(["a"]) and not rule.is_met_by(["b", "b"])
}
