// Generated rules over a few replicas, and a slow, plain model of what they mean.

import quorum {
  Group, Miss, Plan, Replica, Rule, Setup, Side, majority, outages_up_to, replicas, tune,
}
import random
import ./systems { dual }

pub const names: List<Text> = ["a", "b", "c", "d", "e", "f"]

// A generated rule. Its numbers are folded into range, so that names often repeat and most
// thresholds can be met. A few need none of their parts, or more than they have.
pub type Sketch =
  | one(u8)
  | flat(u8, u8)
  | nested(u8, List<Sketch>)
  | both(Sketch, Sketch)
  | tangled(u32)  // The other cases tend to be small, so this grows a larger rule from a seed.

pub fn Sketch.rule(self) -> Rule {
  match self {
    :one(pick) => :replica(names[Int(pick) % names.size])
    :flat(pick, bits) => counting(pick, group_of(Int(bits)).map(name => Rule.replica(name)))
    :nested(pick, parts) => counting(pick, parts.first_items(4).map(part => part.rule()))
    :both(left, right) => :all_of([left.rule(), right.rule()])
    :tangled(seed) => {
      var rng = random.new(seed)
      grow(3, edit rng)
    }
  }
}

fn grow(depth: Int, edit rng: random.Rng) -> Rule {
  if depth == 0 { return :replica(names[rng.below(names.size)]) }
  parts = List.filled_by(rng.between(2, 4), _ => grow(rng.below(depth), edit rng))
  :at_least(rng.between(1, parts.size), parts)
}

fn counting(pick: u8, take parts: List<Rule>) -> Rule {
  match pick {
    0 => :any_of(parts)
    254 => :at_least(0, parts)
    255 => :at_least(parts.size + 1, parts)
    else => :at_least(1 + Int(pick) % max(parts.size, 1), parts)
  }
}

// Returns the names whose bits are set.
pub fn group_of(bits: Int) -> List<Text> {
  var group = List<Text>()
  for at, name in names {
    if (bits >> at) & 1 == 1 { group.push(name) }
  }

  group
}

pub fn all_groups() -> List<List<Text>> { List.filled_by(1 << names.size, bits => group_of(bits)) }

pub fn is_minimal(group: [Text], rule: Rule) -> Bool {
  rule.is_met_by(group)
    and group.all(dropped => not rule.is_met_by(group.filter(name => name != dropped)))
}

// Whether the groups share no member, and each satisfies its rule with no member to spare.
pub fn is_minimal_pair(miss: Miss, setup: Setup) -> Bool {
  is_minimal(miss.read_group, setup.reads)
    and is_minimal(miss.write_group, setup.writes)
    and not miss.read_group.any(name => miss.write_group.has(name))
}

// A generated setup, whose rules always overlap.
pub data Cluster { seed: u32, capacities: [(u8, u8?); 6], share: u8, limit: u8? }

pub fn Cluster.setup(self) -> Setup {
  reads = Sketch.tangled(@seed).rule()
  writes = dual(reads)
  least_limit = max(smallest_size(reads), smallest_size(writes))
  Setup {
    replicas: List.filled_by(names.size, i => Replica {
      name: names[i],
      capacity: Int(@capacities[i].0) + 1,
      write_capacity: @capacities[i].1.map(capacity => Int(capacity) + 1),
    }),
    reads,
    writes,
    read_share: F64(@share) / 255.0,
    max_group_size: @limit.map(extra => Size(least_limit + Int(extra) % 2)),
  }
}

// Returns the least capacity for this side among these replicas, or 1 if there are none.
pub fn slowest(setup: Setup, side: Side, members: [Text]) -> F64 {
  capacities = setup.replicas.filter(replica => members.has(replica.name)).map(replica => {
    if side is :read { replica.capacity } else { replica.write_capacity else replica.capacity }
  })

  F64(capacities.min() else 1)
}

fn smallest_size(rule: Rule) -> Size {
  sizes = all_groups().filter(group => rule.is_met_by(group)).map(group => group.size)
  sizes.min() else panic("some group meets the rule")
}

// Returns a setup whose replicas all have a capacity of 1, and whose requests are half reads.
pub fn even_setup(reads: Rule, writes: Rule) -> Setup {
  all = Rule.all_of([reads, writes]).names().sorted()
  Setup { replicas: all.map(name => Replica { name }), reads, writes, read_share: 0.5 }
}

pub fn numbered(count: Size) -> List<Text> { List.filled_by(count, i => "n{i}") }

pub fn is_near(a: F64, b: F64) -> Bool { (a - b).abs() <= 1e-9 * b.abs() }

// Returns the setup of the outage tests, where each replica serves 1,000 and 0.9 are reads.
pub fn outage_setup(rule: Rule, outages: [List<Text>]) -> Setup {
  members = rule.names().map(name => Replica { name, capacity: 1000 })
  Setup { replicas: members, reads: rule, writes: rule, read_share: 0.9, outages }
}

pub const five: List<Text> = ["a", "b", "c", "d", "e"]

// A group is the hub a and one other, or else all the others.
pub fn wheel() -> Rule {
  rim = replicas(["b", "c", "d"])
  :any_of([:all_of([:replica("a"), :any_of(rim)]), :all_of(rim)])
}

pub const zones: List<List<Text>> = [["e1", "e2", "e3"], ["w1", "w2", "w3"], ["n1", "n2", "n3"]]

// Each single is prepared, and then each zone.
pub fn three_zones() -> Setup {
  rule = majority(zones.map(zone => majority(replicas(zone))))
  outage_setup(rule, outages_up_to(1, rule.names()) + zones)
}

// Each single is prepared.
pub fn majority_with_singles(members: [Text]) -> Setup {
  outage_setup(majority(replicas(members)), outages_up_to(1, members))
}

// The last of the five is a hundred times slower than the others.
pub fn one_slow_replica() -> Setup {
  var setup = majority_with_singles(five)
  setup.replicas[4].capacity = 10
  setup
}

pub fn requests(plan: Plan, down: [Text]) -> F64 { plan.report(down).max_requests().round() }

// Returns both sides' groups, with the probabilities that a draw starts from.
pub fn listing(plan: Plan, down: [Text]) -> List<List<Group>> {
  Side.all.map(side => plan.groups_when_down(side, down))
}

pub fn main_listing(plan: Plan) -> List<List<Group>> { Side.all.map(side => plan.groups(side)) }

// Returns the listing of a plan with no outages, once it's been retuned for these replicas.
pub fn retuned_listing(setup: Setup, down: [Text]) -> List<List<Group>> {
  var plan = tune(Setup { ..setup, outages: [] })
  plan.retune(down)
  main_listing(plan)
}
