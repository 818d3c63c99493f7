// Drawing a group around the replicas that are down.

part of quorum

// Returns one of a side's groups at random, with no member that's in `down`. The members are in
// the order of the setup's replicas. A draw only reads the plan, so tasks can share one.
pub fn Plan.draw(self, side: Side, down: [Text], edit rng: random.Rng) -> List<Text> fails Problem {
  claim if succeeds { @can_use(result, side, down) }
  claim if fails Problem.over_size_limit(group) { @can_use(group, side, down) }
  claim if fails Problem.too_many_down(_) { @has_no_quorum(side, down) }

  candidates = @candidates(side, down)
  @roster.names_of(@menu(side).groups[pick(candidates, edit rng).group])
}

// The group satisfies the side's rule, and none of its members is down.
pub spec fn Plan.can_use(self, group: [Text], side: Side, down: [Text]) -> Bool {
  satisfies(group, @rule(side)) and not overlap(group, down)
}

pub spec fn Plan.has_no_quorum(self, side: Side, down: [Text]) -> Bool {
  every group: List<Text> { not @can_use(group, side, down) }
}

// Returns what a draw chooses from, or fails with the reason why there's nothing.
fn Plan.candidates(self, side: Side, down: [Text]) -> List<Candidate> fails Problem {
  menu = @menu(side)
  down_set = @roster.set_of(down)
  candidates = @odds(side).candidates(menu.groups, down_set)
  if not candidates.is_empty() { return candidates }

  // The list stops at the size limit, so only the rule can say whether any group is up.
  up = down_set.complement(@roster.names.size)
  if menu.formula.is_met_by(up) {
    fail :over_size_limit(@roster.names_of(menu.formula.trim(up)))
  }

  prove every group: List<Text> { not @can_use(group, side, down) } by {
    if not overlap(group, down) {
      prove @roster.agree(@roster.known(group), group)
      more_members_hold(menu.formula, @roster.known(group), up)
    }
  }

  fail :too_many_down(side)
}
