import quorum { outages_up_to }
import ./model { all_groups, group_of }

test "every outage of up to k names is listed, the smaller ones first" {
  up_to_two: List<List<Text>> = [["a"], ["b"], ["c"], ["a", "b"], ["a", "c"], ["b", "c"]]
  expect outages_up_to(2, ["a", "b", "c"]) == up_to_two
  expect outages_up_to(each(3, 5, Int.max_value()), ["a", "b", "c"])
    == up_to_two + [["a", "b", "c"]]
}

test "there are no outages of no replicas" {
  expect outages_up_to(each(0, -1, Int.min_value()), ["a", "b", "c"]).is_empty()
  expect outages_up_to(2, []).is_empty()
}

test "the names keep their own order, and a repeated one counts once" {
  expect outages_up_to(2, ["c", "a", "c", "b", "a"])
    == [["c"], ["a"], ["b"], ["c", "a"], ["c", "b"], ["a", "b"]]
}

test "the list is what sorting all the small enough groups gives" {
  (names, most) = (group_of(each(0..64)), each(0..=7))
  small = all_groups().filter(group => 1 <= group.size <= most and group.all(n => names.has(n)))
  expect outages_up_to(most, names) == small.sorted().sorted_by(group => group.size)
}
