import quorum {
  Group, Miss, Probability, Problem, Replica, Rule, Setup, Side, majority, replicas, tune,
}
import ./fixtures { even_setup, numbered, usual_setup }
import ./generated { Cluster }
import ./model { all_groups, is_minimal }

test "a plan lists each side's minimal groups, with probabilities that add up to one" (
  cluster: Cluster,
) {
  setup = cluster.setup()
  plan = tune(setup)
  for (side, rule) in [(Side.read, setup.reads), (Side.write, setup.writes)] {
    groups = plan.groups(side)
    limit = setup.max_group_size else setup.replicas.size
    expect groups.map(group => group.members).sorted()
      == all_groups().filter(group => group.size <= limit and is_minimal(group, rule)).sorted()

    var total: Probability = 0
    for group in groups { total += group.probability }
    expect total == 1
  }
}

fn read_one_write_all() -> Setup {
  even_setup(:any_of(replicas(["a", "b"])), :all_of(replicas(["a", "b"])))
}

test "reads are spread by capacity" {
  pair: List<Replica> = [Replica { name: "a", capacity: 300 }, Replica { name: "b", capacity: 100 }]
  plan = tune(Setup { ..read_one_write_all(), replicas: pair, read_share: 1.0 })
  expect plan.groups(:read)
    == [Group { members: ["a"], probability: 0.75 }, Group { members: ["b"], probability: 0.25 }]
}

test "reads stay away from a replica that's slow to write" {
  pair: List<Replica> = [
    Replica { name: "a", capacity: 100 },
    Replica { name: "b", capacity: 100, write_capacity: 50 },
  ]

  plan = tune(Setup { ..read_one_write_all(), replicas: pair })
  expect plan.groups(:read).map(group => group.probability) == [1, 0]
}

test "a pair that misses is refused, even if both groups are over the size limit" {
  reads: Rule = :any_of([:replica("a"), :all_of(replicas(["b", "c", "d"]))])
  writes: Rule = :any_of([:all_of(replicas(["a", "b"])), :all_of(replicas(["a", "e", "f"]))])
  setup = Setup { ..even_setup(reads, writes), max_group_size: each(none, some(2), some(0)) }
  miss = Miss { read_group: ["b", "c", "d"], write_group: ["a", "e", "f"] }
  expect tune(setup) fails :groups_miss(found) and found == miss
  expect "{Problem.groups_miss(miss)}" == "read group [b, c, d] misses write group [a, e, f]"
}

test "two writes may miss each other" {
  plan = tune(even_setup(:all_of(replicas(["a", "b"])), :any_of(replicas(["a", "b"]))))
  expect plan.groups(:write).size == 2
}

test "a side with no groups is refused" {
  expect tune(Setup { ..read_one_write_all(), max_group_size: 1 }) fails :no_groups(:write)
  expect tune(even_setup(:any_of([]), :replica("a"))) fails :no_groups(:read)
  expect tune(even_setup(:all_of([]), :any_of([]))) fails :no_groups(:write)
}

test "a share outside 0 to 1 is refused" {
  read_share = each(-0.01, 1.01, F64.infinity(), 0.0 / 0.0)
  expect tune(Setup { ..read_one_write_all(), read_share }) fails :bad_read_share
}

test "bad replicas are refused" {
  setup = read_one_write_all()
  a = Replica { name: "a" }
  bad = each(Replica { name: "b", capacity: 0 }, Replica { name: "b", write_capacity: -1 })
  expect tune(Setup { ..setup, replicas: [a, bad] }) fails :bad_capacity("b")
  expect tune(Setup { ..setup, replicas: [a, a] }) fails :repeated_replica("a")
  expect tune(Setup { ..setup, replicas: [a] }) fails :unknown_replica("b")
}

test "rules with too many groups are refused" {
  rule = majority(replicas(numbered(101)))
  expect tune(Setup { ..even_setup(rule, rule), max_steps: 1000 }) fails :too_many_steps(1000)
}

test "a refusal says what's wrong" {
  rule = majority(replicas(["a", "b", "c"]))
  var idle_b = usual_setup(rule)
  idle_b.replicas[1].capacity = 0
  (setup, text) = each(
    (usual_setup(rule, names: ["a", "b", "c", "a"]), "replica a is listed twice"),
    (idle_b, "the capacities of replica b have to be at least 1"),
    (Setup { ..usual_setup(rule), read_share: 2.0 }, "read_share has to be from 0 to 1"),
    (
      usual_setup(rule, max_group_size: 1),
      "no group meets the read rule, or none within max_group_size",
    ),
  )

  expect tune(setup) fails problem and "{problem}" == text
}
