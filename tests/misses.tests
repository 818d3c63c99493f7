import quorum { Miss, Rule, find_miss, majority, replicas }
import ./model { Sketch, all_groups, is_minimal, names }

test "a pair is found exactly when some split of the replicas serves both rules" (
  a: Sketch,
  b: Sketch,
) {
  (reads, writes) = (a.rule(), b.rule())
  can_miss = all_groups().any(group => {
    reads.is_met_by(group) and writes.is_met_by(names.filter(name => not group.has(name)))
  })

  found = find_miss(reads, writes)
  expect (found is not none) == can_miss
  if found is some(miss) {
    expect is_minimal(miss.read_group, reads) and is_minimal(miss.write_group, writes)
    expect not miss.read_group.any(name => miss.write_group.has(name))
  }
}

test "counted groups overlap exactly when their sizes add up to more than the replicas" {
  (read_size, write_size) = (each(1..=6), each(1..=6))
  found = find_miss(:at_least(read_size, replicas(names)), :at_least(write_size, replicas(names)))
  expect (found is none) == (read_size + write_size > 6)
}

test "two halves miss each other" {
  half: Rule = :at_least(2, replicas(["a", "b", "c", "d"]))
  expect find_miss(half, half) == Miss { read_group: ["a", "b"], write_group: ["c", "d"] }
}

test "a rule that needs nobody misses everything" {
  expect find_miss(:all_of([]), :replica("a")) == Miss { read_group: [], write_group: ["a"] }
}

test "a search that runs out of steps doesn't pass the rules" {
  rule = majority(replicas(names))
  expect find_miss(rule, rule, max_steps: 10) fails :too_many_steps(10)
}
