// The names, rules and setups that the tests and the scripts share.

import quorum { Replica, Rule, Setup, majority, outages_up_to, replicas }

pub const five: List<Text> = ["a", "b", "c", "d", "e"]

pub const zones: List<List<Text>> = [["e1", "e2", "e3"], ["w1", "w2", "w3"], ["n1", "n2", "n3"]]

pub fn numbered(count: Size) -> List<Text> { List.filled_by(count, i => "n{i}") }

// A group is the hub a and one other, or else all the others.
pub fn wheel() -> Rule {
  rim = replicas(["b", "c", "d"])
  :any_of([:all_of([:replica("a"), :any_of(rim)]), :all_of(rim)])
}

// A node is outvoted only by both of its subtrees. The nodes are numbered as in a heap.
pub fn tree(node: Int, levels: Int) -> Rule {
  root = Rule.replica("t{node}")
  if levels <= 1 { return root }

  // allow(may-not-terminate): each subtree has one level fewer.
  :at_least(2, [root, tree(2 * node, levels - 1), tree(2 * node + 1, levels - 1)])
}

// Returns a setup whose replicas all have a capacity of 1, and whose requests are half reads.
pub fn even_setup(reads: Rule, writes: Rule) -> Setup {
  all = Rule.all_of([reads, writes]).names().sorted()
  Setup { replicas: all.map(name => Replica { name }), reads, writes, read_share: 0.5 }
}

// Returns the setup of the outage tests, where each replica serves 1,000 and 0.9 are reads.
pub fn outage_setup(rule: Rule, outages: [List<Text>]) -> Setup {
  members = rule.names().map(name => Replica { name, capacity: 1000 })
  Setup { replicas: members, reads: rule, writes: rule, read_share: 0.9, outages }
}

// Each single is prepared, and then each zone.
pub fn three_zones() -> Setup {
  rule = majority(zones.map(zone => majority(replicas(zone))))
  outage_setup(rule, outages_up_to(1, rule.names()) + zones)
}

// Each single is prepared.
pub fn majority_with_singles(members: [Text]) -> Setup {
  outage_setup(majority(replicas(members)), outages_up_to(1, members))
}

// The last of the five is a hundred times slower than the others.
pub fn one_slow_replica() -> Setup {
  var setup = majority_with_singles(five)
  setup.replicas[4].capacity = 10
  setup
}
