// Lists the groups that each side of a setup has to choose from.

part of quorum

// If both sides would be refused, it's for the reads.
fn Setup.menus(self, roster: Roster, reads: Compiled, writes: Compiled) -> (Menu, Menu)
    fails Problem {
  proved require roster.compiles(@reads, reads), roster.compiles(@writes, writes)
  claim if fails problem {
    problem is :too_many_steps(_) or problem is :no_groups(side) and @has_no_groups(side)
  }

  // The steps of votes can be counted without keeping a group, so too many write groups are refused
  // before the read groups take any memory. Reads that have no group still come first.
  if reads.votes is some(read_votes)
      and writes.votes is some(write_votes)
      and Ranking(read_votes).has_group(@max_group_size) {
    Ranking(write_votes).check_steps(@max_group_size, @max_steps)
  }

  (@menu(:read, roster, reads), @menu(:write, roster, writes))
}

fn Setup.menu(self, side: Side, roster: Roster, compiled: Compiled) -> Menu fails Problem {
  proved require roster.compiles(if side is :read { @reads } else { @writes }, compiled)
  claim if fails problem {
    problem is :too_many_steps(_)
      or problem is :no_groups(named) and named == side and @has_no_groups(side)
  }

  (rule, share) = match side {
    :read => (@reads, @read_share)
    :write => (@writes, 1.0 - @read_share)
  }

  formula = compiled.formula
  groups = list_minimal(compiled, @max_group_size, @max_steps)
  if groups.is_empty() {
    proof naming.listing_covers_names(roster, rule, formula, @max_group_size, groups)
    fail :no_groups(side)
  }

  capacities = @replicas.map(replica => replica.capacity_for(side))
  costs = capacities.map(capacity => share / F64(capacity))
  Menu { rule, formula, groups, capacities: Capacities(capacities), costs }
}
