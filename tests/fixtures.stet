// The names, rules and setups that the tests and the scripts share.

import quorum { Replica, Rule, Setup, majority, outages_up_to, replicas }
import random

pub const five: List<Text> = ["a", "b", "c", "d", "e"]

// Returns n0, n1 and so on.
pub fn numbered(count: Size, prefix: Str = "n", first: Int = 0) -> List<Text> {
  List.filled_by(count, i => "{prefix}{first + i}")
}

// Returns each zone's replicas, such as e1, e2 and e3 for the label e.
pub fn zones(labels: [Text], size: Size) -> List<List<Text>> {
  labels.map(label => numbered(size, label, first: 1))
}

pub const three_zones: List<List<Text>> = zones(["e", "w", "n"], 3)

// A majority of these zones' majorities has 428,750 groups.
pub const five_zones: List<List<Text>> = zones(five, 7)

// Returns a majority of each zone's replicas.
pub fn majorities(zoned: [List<Text>]) -> List<Rule> { zoned.map(zone => majority(replicas(zone))) }

// Returns a part for each name that means just that replica. A rule of these is nested, so it goes
// through the general listing and search, where a rule of plain replicas goes by votes.
pub fn wrapped(names: [Text]) -> List<Rule> { names.map(name => :all_of([:replica(name)])) }

// Needs this many of two parts: both a and b, and both c and d.
pub fn of_two_pairs(need: Int) -> Rule {
  :at_least(need, [:all_of(replicas(["a", "b"])), :all_of(replicas(["c", "d"]))])
}

// A group is the hub a and one other, or else all the others.
pub fn wheel() -> Rule {
  rim = replicas(["b", "c", "d"])
  :any_of([:all_of([:replica("a"), :any_of(rim)]), :all_of(rim)])
}

// A node is outvoted only by both of its subtrees. The nodes are numbered as in a heap.
pub fn tree(node: Int, levels: Int) -> Rule {
  root = Rule.replica("t{node}")
  if levels <= 1 { return root }

  // allow(may-not-terminate): each subtree has one level fewer.
  :at_least(2, [root, tree(2 * node, levels - 1), tree(2 * node + 1, levels - 1)])
}

// Returns a part for each vote. The first weight is n0's, the second is n1's, and so on.
pub fn ballots(weights: [Int]) -> List<Rule> {
  var parts = List<Rule>()
  for at, weight in weights { parts += List.filled(weight, Rule.replica("n{at}")) }
  parts
}

pub fn shuffled_ballots(weights: [Int], edit rng: random.Rng) -> List<Rule> {
  var parts = ballots(weights)
  rng.shuffle(edit parts)
  parts
}

// Each replica serves 1,000, and 0.9 of the requests are reads. By default the writes have the same
// rule as the reads, and the replicas are the ones that the rules name, in that order.
pub fn usual_setup(
  reads: Rule,
  writes: Rule? = none,
  names: List<Text>? = none,
  max_group_size: Size? = none,
  max_steps: Size = quorum.default_max_steps,
  outages: [List<Text>] = [],
) -> Setup {
  write_rule = writes else reads
  members = names else Rule.all_of([reads, write_rule]).names()
  Setup {
    replicas: members.map(name => Replica { name, capacity: 1000 }),
    reads,
    writes: write_rule,
    read_share: 0.9,
    max_group_size,
    max_steps,
    outages,
  }
}

// Returns a setup whose replicas all have a capacity of 1, and whose requests are half reads.
pub fn even_setup(reads: Rule, writes: Rule) -> Setup {
  all = Rule.all_of([reads, writes]).names().sorted()
  Setup { replicas: all.map(name => Replica { name }), reads, writes, read_share: 0.5 }
}

// Each single is prepared, and then each zone.
pub fn three_zone_setup() -> Setup {
  rule = majority(majorities(three_zones))
  usual_setup(rule, outages: outages_up_to(1, rule.names()) + three_zones)
}

// Each single is prepared.
pub fn majority_with_singles(members: [Text]) -> Setup {
  usual_setup(majority(replicas(members)), outages: outages_up_to(1, members))
}

// The last of the five is a hundred times slower than the others.
pub fn one_slow_replica() -> Setup {
  var setup = majority_with_singles(five)
  setup.replicas[4].capacity = 10
  setup
}
