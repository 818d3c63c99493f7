// Drawing a group around the replicas that are down.

part of quorum

// Returns one of a side's groups at random, with no member that's in `down`. The members are in
// the order of the setup's replicas. A draw only reads the plan, so tasks can share one.
pub fn Plan.draw(self, side: Side, down: [Text], edit rng: random.Rng) -> List<Text> fails Problem {
  claim if succeeds { @can_use(result, side, down) }
  claim if fails Problem.over_size_limit(group) { @can_use(group, side, down) }
  claim if fails Problem.too_many_down(_) { @has_no_quorum(side, down) }
  claim (fails Problem.unknown_replica(_)) == any name in down { not @roster.names.has(name) }

  groups = @menu(side).groups
  down_set = @roster.set_of(down)
  at = @odds(side).draw(groups, down_set, edit rng) else fail @outage(side, down, down_set)
  @roster.names_of(groups[at])
}

// The group satisfies the side's rule, and none of its members is down.
pub spec fn Plan.can_use(self, group: [Text], side: Side, down: [Text]) -> Bool {
  satisfies(group, @rule(side)) and not overlap(group, down)
}

pub spec fn Plan.has_no_quorum(self, side: Side, down: [Text]) -> Bool {
  every group: List<Text> { not @can_use(group, side, down) }
}

// Returns what a draw chooses from, or fails with the reason why there's nothing.
fn Plan.candidates(self, side: Side, down: [Text]) -> List<Candidate> fails Problem {
  down_set = @roster.set_of(down)
  candidates = @odds(side).candidates(@menu(side).groups, down_set)
  if candidates.is_empty() { fail @outage(side, down, down_set) }
  candidates
}

// Says why no listed group is up. The list stops at the size limit, so this asks the rule.
fn Plan.outage(self, side: Side, down: [Text], down_set: BitSet) -> Problem {
  proved require @roster.agree(down_set, down)
  claim result is :over_size_limit(_) | :too_many_down(_)
  claim if result is :over_size_limit(group) {
    @can_use(group, side, down)
  } else {
    @has_no_quorum(side, down)
  }

  formula = @menu(side).formula
  up = down_set.complement(@roster.names.size)
  if formula.is_met_by(up) { return :over_size_limit(@roster.names_of(formula.trim(up))) }
  prove every group: List<Text> { not @can_use(group, side, down) } by {
    if not overlap(group, down) { more_members_hold(formula, @roster.known(group), up) }
  }

  :too_many_down(side)
}
