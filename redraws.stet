// Redrawing a group when some of its members have stopped answering.

part of quorum

// Returns the group with one stand-in for each member that's in `down`, in the order of the setup's
// replicas. Where that makes no listed group, it gets the fewest stand-ins that complete one. The
// members that are up stay even if they're no longer needed, unless the size limit has no room for
// them all. Like a draw, it only reads the plan.
pub fn Plan.redraw(
  self,
  side: Side,
  group: [Text],
  down: [Text],
  edit rng: random.Rng,
) -> List<Text> fails Problem {
  menu = @menu(side)
  earlier = @roster.set_of(group)
  down_set = @roster.set_of(down)
  if not earlier.has_any(down_set) and menu.formula.is_met_by(earlier) {
    return @roster.names_of(earlier)
  }

  var kept = copy earlier
  kept.remove_all(down_set)
  closest = closest_groups(menu.groups, kept, earlier.count(), down_set)
  if closest.is_empty() { fail @reason_for_no_group(side, down, down_set) }
  chosen = menu.groups[@odds(side, down_set).draw_among(closest, edit rng)]

  var whole = copy chosen
  whole.add_all(kept)
  members = @roster.names_of(whole)
  if @max_group_size is some(limit) and members.size > limit { return @roster.names_of(chosen) }
  members
}
