import quorum { Miss, Rule, Setup, find_miss, majority, replicas, tune }
import ./fixtures { numbered, of_two_pairs, usual_setup, wrapped }
import ./generated { Sketch }
import ./model { all_groups, is_minimal, names }
import ./readings { is_near }

test "a pair is found exactly when some split of the replicas serves both rules" (
  a: Sketch,
  b: Sketch,
) {
  (reads, writes) = (a.rule(), b.rule())
  can_miss = all_groups().any(group => {
    reads.is_met_by(group) and writes.is_met_by(names.filter(name => not group.has(name)))
  })

  found = find_miss(reads, writes)
  expect (found is not none) == can_miss
  if found is some(miss) {
    expect is_minimal(miss.read_group, reads) and is_minimal(miss.write_group, writes)
    expect not miss.read_group.any(name => miss.write_group.has(name))
  }
}

test "counted groups overlap exactly when their sizes add up to more than the replicas" {
  (read_size, write_size) = (each(1..=6), each(1..=6))
  writers = replicas(each(names, names.reversed()))  // Their parts needn't line up.
  found = find_miss(:at_least(read_size, replicas(names)), :at_least(write_size, writers))
  expect (found is none) == (read_size + write_size > 6)
}

test "two halves miss each other" {
  half: Rule = :at_least(2, replicas(["a", "b", "c", "d"]))
  expect find_miss(half, half) == Miss { read_group: ["a", "b"], write_group: ["c", "d"] }
}

test "a rule that needs nobody misses everything" {
  expect find_miss(:all_of([]), :replica("a")) == Miss { read_group: [], write_group: ["a"] }
}

test "a search that runs out of steps doesn't pass the rules" {
  parts = wrapped(names)
  (forward, backward) = (majority(parts), majority(parts.reversed()))
  expect find_miss(forward, backward, max_steps: 10) fails :too_many_steps(10)
}

test "thresholds at the ends of Int are compared" {
  (least, most) = (Rule.at_least(Int.min_value(), []), Rule.at_least(Int.max_value(), []))
  expect find_miss(least, least) == Miss { read_group: [], write_group: [] }
  expect find_miss(most, most) is none and find_miss(least, most) is none
}

test "nested thresholds at the ends of Int are compared" {
  (least, most) = (of_two_pairs(Int.min_value()), of_two_pairs(Int.max_value()))
  expect find_miss(least, least) == Miss { read_group: [], write_group: [] }
  expect find_miss(most, most) is none
  expect find_miss(least, most) is none and find_miss(most, least) is none
}

test "nested reads at the ends of Int are refused with a pair, or for having no groups" {
  all: List<Text> = ["a", "b", "c", "d"]
  (writes, limit) = (Rule.all_of(replicas(all)), each(none, some(Size(3))))
  least = usual_setup(of_two_pairs(Int.min_value()), writes, max_group_size: limit)
  expect tune(least) fails :groups_miss(miss) and miss == Miss { read_group: [], write_group: all }
  expect tune(Setup { ..least, reads: of_two_pairs(Int.max_value()) }) fails :no_groups(:read)
}

test "nested majorities of 15 in opposite orders are searched, unless the steps run out" {
  parts = wrapped(numbered(15))
  setup = usual_setup(majority(parts), majority(parts.reversed()))
  plan = tune(setup)
  expect plan.groups(:read).size == 6435 and plan.groups(:write).size == 6435
  expect is_near(plan.report().max_requests(), 1875.0)
  expect tune(Setup { ..setup, max_steps: 1000 }) fails :too_many_steps(1000)
}
