// Rules and setups over the model's six replicas, for tests to take as parameters.

import quorum { Replica, Rule, Setup }
import random
import ./model { group_of, names, smallest_size }
import ./systems { dual }

// A generated rule. Its numbers are folded into range, so that names often repeat and most
// thresholds can be met. A few need none of their parts, or more than they have.
pub type Sketch =
  | one(u8)
  | flat(u8, u8)
  | nested(u8, List<Sketch>)
  | both(Sketch, Sketch)
  | tangled(u32)  // The other cases tend to be small, so this grows a larger rule from a seed.

pub fn Sketch.rule(self) -> Rule {
  match self {
    :one(pick) => :replica(names[Int(pick) % names.size])
    :flat(pick, bits) => counting(pick, group_of(Int(bits)).map(name => Rule.replica(name)))
    :nested(pick, parts) => counting(pick, parts.first_items(4).map(part => part.rule()))
    :both(left, right) => :all_of([left.rule(), right.rule()])
    :tangled(seed) => {
      var rng = random.new(seed)
      grow(3, edit rng)
    }
  }
}

fn grow(depth: Int, edit rng: random.Rng) -> Rule {
  if depth == 0 { return :replica(names[rng.below(names.size)]) }
  parts = List.filled_by(rng.between(2, 4), _ => grow(rng.below(depth), edit rng))
  :at_least(rng.between(1, parts.size), parts)
}

fn counting(pick: u8, take parts: List<Rule>) -> Rule {
  match pick {
    0 => :any_of(parts)
    254 => :at_least(0, parts)
    255 => :at_least(parts.size + 1, parts)
    else => :at_least(1 + Int(pick) % max(parts.size, 1), parts)
  }
}

// A generated setup, whose rules always overlap.
pub data Cluster { seed: u32, capacities: [(u8, u8?); 6], share: u8, limit: u8? }

pub fn Cluster.setup(self) -> Setup {
  reads = Sketch.tangled(@seed).rule()
  writes = dual(reads)
  least_limit = max(smallest_size(reads), smallest_size(writes))
  Setup {
    replicas: List.filled_by(names.size, i => Replica {
      name: names[i],
      capacity: Int(@capacities[i].0) + 1,
      write_capacity: @capacities[i].1.map(capacity => Int(capacity) + 1),
    }),
    reads,
    writes,
    read_share: F64(@share) / 255.0,
    max_group_size: @limit.map(extra => Size(least_limit + Int(extra) % 2)),
  }
}
