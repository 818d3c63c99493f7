// Redrawing a group when some of its members have stopped answering.

part of quorum

// Returns the group with one stand-in for each member that's in `down`, in the order of the setup's
// replicas. Where that makes no listed group, it gets the fewest stand-ins that complete one. The
// members that are up stay even if they're no longer needed, unless the size limit has no room for
// them all. Like a draw, it only reads the plan.
pub fn Plan.redraw(
  self,
  side: Side,
  group: [Text],
  down: [Text],
  edit rng: random.Rng,
) -> List<Text> fails Problem {
  claim if succeeds { @can_use(result, side, down) }
  claim if succeeds {
    is_within_limit(result, @size_limit()) or have_same_members(result, group)
  }

  claim if @can_use(group, side, down) and is_part_of(group + down, @replica_names()) {
    succeeds and have_same_members(result, group)
  }

  // A member that's up is only dropped if the group and its stand-ins are too many for the limit.
  claim if succeeds and any name in group { not down.has(name) and not result.has(name) } {
    is_minimal_for(result, @rule(side)) and any whole: List<Text> {
      whole.all_distinct(name => name)
        and not is_within_limit(whole, @size_limit())
        and every name in whole { result.has(name) or group.has(name) and not down.has(name) }
    }
  }

  claim if fails problem {
    @is_true_reason(problem, side, down)
      or problem is :unknown_replica(name) and group.has(name) and not @replica_names().has(name)
  }

  claim (fails Problem.unknown_replica(_)) == not is_part_of(group + down, @replica_names())
  claim balance never called

  menu = @menu(side)
  earlier = @roster.set_of(group)
  down_set = @roster.set_of(down)
  prove earlier.has_any(down_set) == overlap(group, down)
  if not earlier.has_any(down_set) and menu.formula.is_met_by(earlier) {
    return @roster.names_of(earlier)
  }

  var kept = copy earlier
  kept.remove_all(down_set)
  closest = closest_groups(menu.groups, kept, earlier.count(), down_set)
  at = menu.draw(@tuning(down_set).odds(side), :among(closest, kept), edit rng)
    else fail @reason_for_no_group(side, down, down_set)
  chosen = menu.groups[at]
  proof naming.minimal_in_names(@roster, menu.rule, menu.formula, chosen, @roster.names_of(chosen))

  var joined = copy chosen
  joined.add_all(kept)
  proof more_members_hold(menu.formula, chosen, joined)
  members = @roster.names_of(joined)

  // Each member is either in the chosen group or was kept, so none is down.
  prove are_apart(joined, down_set)
  prove every name in members {
    @roster.names_of(chosen).has(name) or group.has(name) and not down.has(name)
  }

  if @max_group_size is some(limit) and members.size > limit { return @roster.names_of(chosen) }
  members
}
