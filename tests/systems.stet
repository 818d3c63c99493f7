// Generated setups of any size, and limits on their best load that don't come from the package.
// Both the tests and the scripts use this.

import quorum { Plan, Replica, Rule, Setup }
import random
import ./fixtures { numbered }

// Returns nested rules that overlap, over `count` replicas that each rule names once. The numbers
// lean toward what's hard on floats: ties, huge ratios, and a side with almost no traffic.
pub fn random_setup(count: Size, edit rng: random.Rng) -> Setup {
  names = numbered(count)
  reads = random_rule(names, edit rng)
  spread = Spread.all[rng.below(Spread.all.size)]
  digits = rng.between(1, 9)
  writes_differ = rng.chance(0.3)
  replicas = names.map(name => Replica {
    name,
    capacity: spread.capacity(digits, edit rng),
    write_capacity: if writes_differ { spread.capacity(digits, edit rng) } else { none },
  })

  Setup { replicas, reads, writes: dual(reads), read_share: random_share(edit rng) }
}

// Names each replica once for each time that it's in the list.
pub fn random_rule(names: [Text], edit rng: random.Rng) -> Rule {
  if names.size == 1 { return :replica(names[0]) }
  var parts = List<Rule>(), at = 0
  while at < names.size {
    size = min(rng.between(1, names.size / 2), names.size - at)

    // allow(may-not-terminate): each part has at most half of the names.
    parts.push(random_rule(names[at..at + size], edit rng))
    at += size
  }

  match rng.below(4) {
    0 => :any_of(parts)
    1 => :all_of(parts)
    else => :at_least(rng.between(1, parts.size), parts)
  }
}

// Returns the rule that a group overlaps every group of this one.
pub fn dual(rule: Rule) -> Rule {
  match rule {
    :replica(name) => :replica(name)
    :all_of(parts) => :any_of(parts.map(part => dual(part)))
    :any_of(parts) => :all_of(parts.map(part => dual(part)))
    :at_least(need, parts) => :at_least(parts.size - need + 1, parts.map(part => dual(part)))
  }
}

type Spread = equal | small | nearly_equal | two_tiers | three_tiers | powers_of_ten | anything

fn Spread.capacity(self, digits: Int, edit rng: random.Rng) -> Int {
  match self {
    :equal => 1
    :small => rng.between(1, 3)
    :nearly_equal => 10.pow(digits) + rng.below(3)
    :two_tiers => 10.pow(digits * rng.below(2))
    :three_tiers => 10.pow(digits * rng.below(3))
    :powers_of_ten => 10.pow(rng.between(0, 2 * digits))
    :anything => 10.0.pow(F64(2 * digits) * rng.float()).to_int() else panic("it's below 10^18")
  }
}

fn random_share(edit rng: random.Rng) -> F64 {
  smaller = match rng.below(8) {
    0 => 0.0
    1 => 0.5
    2..=4 => 10.0.powi(-rng.between(1, 16))
    else => 10.0.pow(-13.0 * rng.float())
  }

  if rng.chance(0.5) { smaller } else { 1.0 - smaller }
}

// Whether the peak load is within a millionth of the bound, and both are within the limits that
// `most_traffic` gives. The limits meet if one side has all the traffic, or both sides are alike.
pub fn is_best(plan: Plan, setup: Setup, down: [Text]) -> Bool {
  up = setup.replicas.filter(replica => not down.has(replica.name))
  reading = Map.of(up, replica => (replica.name, F64(replica.capacity)))
  writing = Map.of(up, replica => (replica.name, F64(replica.write_capacity else replica.capacity)))
  read_load = setup.read_share / most_traffic(setup.reads, reading)
  write_load = (1.0 - setup.read_share) / most_traffic(setup.writes, writing)

  report = plan.report(down)
  0.0 <= report.possible_improvement() < 1e-6
    and report.peak_load >= max(read_load, write_load) * (1.0 - 1e-12)
    and report.lower_bound <= (read_load + write_load) * (1.0 + 1e-12)
}

// Returns how many requests one side could serve by itself, if its rule names no replica twice.
// This is a formula, which looks at no groups.
fn most_traffic(rule: Rule, capacities: Map<Text, F64>) -> F64 {
  (need, parts) = match rule {
    :replica(name) => return capacities.get(name) else 0.0
    :all_of(parts) => (parts.size, parts)
    :any_of(parts) => (1, parts)
    :at_least(need, parts) => (need, parts)
  }

  // A request has to use `used` of the parts that are left when the fastest `need - used` aren't
  // counted. The tightest of those limits can be reached.
  slowest_first = parts.map(part => most_traffic(part, capacities)).sorted_by(traffic => traffic)
  var most = F64.infinity()
  for used in 1..=need {
    var total = 0.0
    for traffic in slowest_first[..parts.size - (need - used)] { total += traffic }
    most = min(most, total / F64(used))
  }

  most
}
