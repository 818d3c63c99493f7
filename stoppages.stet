// Whether the service can go on while some replicas are down, and if not, why.

part of quorum

// Returns the set of these replicas, or fails as a draw for either side would.
fn Plan.survivable_set(self, down: [Text]) -> BitSet fails Problem {
  claim if fails problem { @stops_a_side(problem, down) }
  claim if succeeds { @roster.agree(result, down) and @can_draw_both(down) }

  down_set = @roster.set_of(down)
  if @stoppage(down, down_set) is some(stoppage) { fail stoppage.reason }
  down_set
}

fn Plan.check_survives(self, outages: [BitSet]) fails Problem {
  claim if succeeds {
    every set in outages {
      every names: List<Text> {
        if @roster.agree(set, names) and is_part_of(names, @roster.names) { @can_draw_both(names) }
      }
    }
  }

  claim if fails problem {
    problem is :unsurvivable(names, stoppage)
      and stoppage.is_true(@reads.rule, @writes.rule, @max_group_size, names)
      and any set in outages { @roster.spells(set, names) }
  }

  for outage in outages {
    down = @roster.names_of(outage)
    if @stoppage(down, outage) is some(stoppage) { fail :unsurvivable(down, stoppage) }
  }

  // The check was of the set's own spelling, and holds for any order or repeats of its names.
  prove every set in outages {
    every names: List<Text> {
      if @roster.agree(set, names) and is_part_of(names, @roster.names) { @can_draw_both(names) }
    }
  } by {
    fewer_down_can_draw(self, names, @roster.names_of(set))
  }
}

proof fn fewer_down_can_draw(plan: Plan, fewer: [Text], down: [Text]) {
  require is_part_of(fewer, down), plan.can_draw_both(down)
  claim plan.can_draw_both(fewer)
}

// Returns none if each side has a listed group that's up. If neither has, it's about the reads.
fn Plan.stoppage(self, down: [Text], down_set: BitSet) -> Stoppage? {
  proved require @roster.agree(down_set, down), is_part_of(down, @roster.names)
  claim match result {
    some(found) => found.is_true(@reads.rule, @writes.rule, @max_group_size, down)
      and @stops_a_side(found.reason, down)
    none => @can_draw_both(down)
  }

  @side_stoppage(:read, down, down_set) else @side_stoppage(:write, down, down_set)
}

fn Plan.side_stoppage(self, side: Side, down: [Text], down_set: BitSet) -> Stoppage? {
  proved require @roster.agree(down_set, down)
  claim match result {
    some(found) => found.side == side
      and found.reason is :over_size_limit(_) | :too_many_down(_)
      and @is_true_reason(found.reason, side, down)
    none => any group: List<Text> { @can_draw(group, side, down) }
  }

  if @menu(side).groups.first_where(group => not group.has_any(down_set)) is some(up) {
    prove @can_draw(@roster.names_of(up), side, down)
    return none
  }

  Stoppage { side, reason: @reason_for_no_group(side, down, down_set) }
}

// Says why no listed group is up. The list stops at the size limit, so this asks the rule.
fn Plan.reason_for_no_group(self, side: Side, down: [Text], down_set: BitSet) -> Problem {
  proved require @roster.agree(down_set, down)
  proved require every group in @menu(side).groups { group.has_any(down_set) }
  claim result is :over_size_limit(_) | :too_many_down(_)
  claim @is_true_reason(result, side, down)

  menu = @menu(side)
  prove every group: List<Text> { not @can_draw(group, side, down) } by {
    naming.listing_covers_names(@roster, menu.rule, menu.formula, @max_group_size, menu.groups)
    prove if not overlap(group, down) { are_apart(@roster.known(group), down_set) }
  }

  up = down_set.complement(@roster.names.size)
  if menu.formula.is_met_by(up) {
    minimal = menu.formula.trim(up)
    offered = @roster.names_of(minimal)
    proof naming.minimal_in_names(@roster, menu.rule, menu.formula, minimal, offered)
    return :over_size_limit(offered)
  }

  prove every group: List<Text> { not @can_use(group, side, down) } by {
    if not overlap(group, down) { more_members_hold(menu.formula, @roster.known(group), up) }
  }

  :too_many_down(side)
}
