// Drawing a group around the replicas that are down.

part of quorum

// Returns one of a side's groups at random, with no member that's in `down`. The members are in
// the order of the setup's replicas. A draw only reads the plan, so tasks can share one.
pub fn Plan.draw(self, side: Side, down: [Text], edit rng: random.Rng) -> List<Text> fails Problem {
  claim if succeeds {
    @can_draw(result, side, down) and is_minimal_for(result, @rule(side))
  }

  claim if fails problem { @is_true_reason(problem, side, down) }
  claim balance never called
  claim (fails Problem.unknown_replica(_)) == any name in down { not @replica_names().has(name) }

  menu = @menu(side)
  down_set = @roster.set_of(down)
  at = menu.draw(@tuning(down_set).odds(side), :avoiding(down_set), edit rng)
    else fail @reason_for_no_group(side, down, down_set)
  group = @roster.names_of(menu.groups[at])
  proof naming.minimal_in_names(@roster, @rule(side), menu.formula, menu.groups[at], group)
  group
}

// The group satisfies the side's rule, and none of its members is down.
pub spec fn Plan.can_use(self, group: [Text], side: Side, down: [Text]) -> Bool {
  satisfies(group, @rule(side)) and not overlap(group, down)
}

pub spec fn Plan.can_draw(self, group: [Text], side: Side, down: [Text]) -> Bool {
  @can_use(group, side, down) and is_within_limit(group, @size_limit())
}

// The problem really does stop a draw for this side. No other kind of problem ever does.
pub spec fn Plan.is_true_reason(self, problem: Problem, side: Side, down: [Text]) -> Bool {
  match problem {
    :unknown_replica(name) => down.has(name) and not @replica_names().has(name)
    :too_many_down(named) => named == side
      and every group: List<Text> { not @can_use(group, side, down) }
    :over_size_limit(offered) => @can_use(offered, side, down)
      and is_minimal_for(offered, @rule(side))
      and every group: List<Text> { not @can_draw(group, side, down) }
    else => false
  }
}

pub spec fn Plan.stops_a_side(self, problem: Problem, down: [Text]) -> Bool {
  @is_true_reason(problem, :read, down) or @is_true_reason(problem, :write, down)
}

pub spec fn Plan.can_draw_both(self, down: [Text]) -> Bool {
  is_part_of(down, @replica_names())
    and (any group: List<Text> { @can_draw(group, :read, down) })
    and any group: List<Text> { @can_draw(group, :write, down) }
}
