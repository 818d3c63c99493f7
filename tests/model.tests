// Generated rules over a few replicas, and a slow, plain model of what they mean.

import quorum { Rule }

pub const names: List<Text> = ["a", "b", "c", "d", "e", "f"]

// A generated rule. Its numbers are folded into range, so that names often repeat and most
// thresholds can be met. A few need none of their parts, or more than they have.
pub type Sketch = one(u8) | flat(u8, u8) | nested(u8, List<Sketch>) | both(Sketch, Sketch)

pub fn Sketch.rule(self) -> Rule {
  match self {
    :one(pick) => :replica(names[Int(pick) % names.size])
    :flat(pick, bits) => counting(pick, group_of(Int(bits)).map(name => Rule.replica(name)))
    :nested(pick, parts) => counting(pick, parts.first_items(4).map(part => part.rule()))
    :both(left, right) => :all_of([left.rule(), right.rule()])
  }
}

fn counting(pick: u8, take parts: List<Rule>) -> Rule {
  match pick {
    0 => :any_of(parts)
    254 => :at_least(0, parts)
    255 => :at_least(parts.size + 1, parts)
    else => :at_least(1 + Int(pick) % max(parts.size, 1), parts)
  }
}

// Returns the names whose bits are set.
pub fn group_of(bits: Int) -> List<Text> {
  var group = List<Text>()
  for at, name in names {
    if (bits >> at) & 1 == 1 { group.push(name) }
  }

  group
}

pub fn all_groups() -> List<List<Text>> { List.filled_by(1 << names.size, bits => group_of(bits)) }

pub fn is_minimal(group: [Text], rule: Rule) -> Bool {
  rule.is_met_by(group)
    and group.all(dropped => not rule.is_met_by(group.filter(name => name != dropped)))
}
