// The rules that say which groups of replicas are sufficient.

part of quorum

// Rules nest freely, and may name a replica more than once.
pub type Rule = replica(Text) | all_of(List<Rule>) | any_of(List<Rule>) | at_least(Int, List<Rule>)

// What a rule means. Every claim about a group is stated in these terms.
pub spec fn satisfies(group: [Text], rule: Rule) -> Bool {
  match rule {
    :replica(name) => group.has(name)
    :all_of(parts) => parts.count(part => satisfies(group, part)) == parts.size
    :any_of(parts) => parts.count(part => satisfies(group, part)) > 0
    :at_least(need, parts) => parts.count(part => satisfies(group, part)) >= need
  }
}

// The group is sufficient, and no smaller part of it is.
pub spec fn is_minimal_for(group: [Text], rule: Rule) -> Bool {
  satisfies(group, rule) and every smaller: List<Text> {
    if is_part_of(smaller, group) and satisfies(smaller, rule) { is_part_of(group, smaller) }
  }
}

// The list has each minimal group that's within the limit, once, and nothing else.
pub spec fn lists_minimal(groups: [List<Text>], rule: Rule, limit: Size?) -> Bool {
  (every at, group in groups {
    is_minimal_for(group, rule)
      and is_within_limit(group, limit)
      and group.all_distinct(name => name)
      and every before in 0..at { not have_same_members(groups[before], group) }
  })
    and every wanted: List<Text> {
      if is_minimal_for(wanted, rule) and is_within_limit(wanted, limit) {
        any group in groups { have_same_members(group, wanted) }
      }
    }
}

pub spec fn is_within_limit(group: [Text], limit: Size?) -> Bool {
  if limit is some(most) { group.size <= most }
}

pub spec fn is_part_of(small: [Text], large: [Text]) -> Bool {
  every name in small { large.has(name) }
}

pub spec fn have_same_members(a: [Text], b: [Text]) -> Bool {
  is_part_of(a, b) and is_part_of(b, a)
}

// Returns a rule for each name, as in `:at_least(2, replicas(["a", "b", "c"]))`.
pub fn replicas(names: [Text]) -> List<Rule> { names.map(name => :replica(name)) }

// Returns the rule that more than half of the parts are met.
pub fn majority(take parts: List<Rule>) -> Rule { :at_least(parts.size / 2 + 1, parts) }

// Whether the group is sufficient, as when deciding if enough replicas have answered.
pub fn Rule.is_met_by(self, group: [Text]) -> Bool {
  claim result == satisfies(group, self)

  match self {
    :replica(name) => group.has(name)
    :all_of(parts) => parts.all(part => part.is_met_by(group))
    :any_of(parts) => parts.any(part => part.is_met_by(group))
    :at_least(need, parts) => parts.count(part => part.is_met_by(group)) >= need
  }
}

// Returns the replicas that the rule names, each once, in the order that they first appear.
pub fn Rule.names(self) -> List<Text> {
  var names = Set<Text>()
  @add_names_to(edit names)
  names.keys()
}

fn Rule.add_names_to(self, edit names: Set<Text>) {
  match self {
    :replica(name) => _ = names.add(name)
    :all_of(parts) | :any_of(parts) | :at_least(_, parts) => {
      for part in parts { part.add_names_to(edit names) }
    }
  }
}

// Returns the sufficient groups that have no member to spare, and at most `max_group_size` members.
pub fn Rule.minimal_groups(
  self,
  max_group_size: Size? = none,
  max_steps: Size = default_max_steps,
) -> List<List<Text>> fails Problem {
  claim if succeeds { lists_minimal(result, self, max_group_size) }

  (roster, formula, sets) = @listing(max_group_size, max_steps)
  groups = sets.map(set => roster.names_of(set))
  proof naming.listing_in_names(roster, self, formula, max_group_size, sets, groups)
  groups
}

// Returns the minimal groups as sets, which take far less memory than names, with the roster that
// numbers their members and the formula that they meet.
fn Rule.listing(self, max_group_size: Size?, max_steps: Size) -> (Roster, Formula, List<BitSet>)
    fails Problem {
  roster = Roster(@names())
  compiled = roster.compile(self)
  sets = list_minimal(compiled, max_group_size, max_steps)
  (roster, compiled.formula, sets)
}
