import quorum { Rule, majority, replicas }
import ./fixtures { numbered, of_two_pairs }
import ./generated { Sketch }
import ./model { all_groups, is_minimal, names }

test "the list has each minimal group within the limit once, and no other" (sketch: Sketch) {
  rule = sketch.rule()
  minimal = all_groups().filter(group => is_minimal(group, rule)).sorted()
  expect in_order(rule.minimal_groups()) == minimal
  for limit in 0..=names.size {
    expect in_order(rule.minimal_groups(limit)) == minimal.filter(group => group.size <= limit)
  }
}

fn in_order(groups: [List<Text>]) -> List<List<Text>> {
  groups.map(group => group.sorted()).sorted()
}

test "a replica that's in two majorities makes some of their unions needless" {
  before = majority(replicas(["a", "b", "c"]))
  after = majority(replicas(["b", "c", "d"]))
  expect in_order(Rule.all_of([before, after]).minimal_groups())
    == [["a", "b", "d"], ["a", "c", "d"], ["b", "c"]]
}

test "a branch whose groups are all over the limit isn't searched" {
  crowd = majority(replicas(numbered(101)))
  rule: Rule = :any_of([crowd, :replica("leader")])
  expect rule.minimal_groups(max_group_size: 50, max_steps: 10) == [["leader"]]
  expect rule.minimal_groups(max_group_size: 51, max_steps: 500) fails :too_many_steps(500)
}

test "thresholds at the ends of Int are handled" {
  limit: Size? = each(none, some(3))
  expect Rule.at_least(Int.min_value(), replicas(names)).minimal_groups(limit) == [[]]
  expect Rule.at_least(Int.max_value(), replicas(names)).minimal_groups(limit).is_empty()
}

test "nested thresholds at the ends of Int are handled" {
  limit: Size? = each(none, some(3))
  expect of_two_pairs(Int.min_value()).minimal_groups(limit) == [[]]
  expect of_two_pairs(Int.max_value()).minimal_groups(limit).is_empty()
}
