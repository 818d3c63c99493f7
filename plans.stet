// A tuned plan, the groups that it lists, and tuning it again.

part of quorum

pub type Plan {
  roster: Roster,
  max_group_size: Size?,
  reads: Menu,
  writes: Menu,
  main: Tuning,  // This is for when no outage fits.
  outages: List<Outage>,
}
  claim @roster.translates(@reads.rule, @reads.formula)
  claim @roster.translates(@writes.rule, @writes.formula)
  claim is_listing(@reads.groups, @reads.formula, @roster.names.size, @max_group_size)
  claim is_listing(@writes.groups, @writes.formula, @roster.names.size, @max_group_size)
  claim always_overlap(@reads.rule, @writes.rule)
  claim @main.is_for(@reads, @writes)
  claim every outage in @outages {
    if outage.preparation is :tuned(tuning) { tuning.is_for(@reads, @writes) }
  }

// Both sides' probabilities, which are tuned together.
type Tuning { reads: Odds, writes: Odds }

spec fn Tuning.is_for(self, reads: Menu, writes: Menu) -> Bool {
  @reads.group_count == reads.groups.size and @writes.group_count == writes.groups.size
}

// The members are in the order of the setup's replicas.
pub data Group { members: List<Text>, probability: Probability }

pub fn Plan.rule(self, side: Side) -> read Rule { @menu(side).rule }

pub spec fn Plan.replica_names(self) -> [Text] { @roster.names }

pub spec fn Plan.size_limit(self) -> Size? { @max_group_size }

// Returns all of a side's minimal groups within the size limit. Most have a probability of zero,
// since the best balance needs few, and are kept for when replicas are down.
pub fn Plan.groups(self, side: Side) -> List<Group> {
  claim result.sum(group => group.probability.units) == Probability(1).units
  claim every group in result { group.probability >= 0 }
  claim lists_minimal(result.map(group => group.members), @rule(side), @size_limit())

  @groups_with(side, @main.odds(side))
}

// Returns the same groups, with the probabilities that a draw starts from when these replicas are
// down. The groups that the draw would then leave out are still there.
pub fn Plan.groups_when_down(self, side: Side, down: [Text]) -> List<Group> fails Problem {
  claim fails == any name in down { not @replica_names().has(name) }
  claim if succeeds {
    result.sum(group => group.probability.units) == Probability(1).units
      and (every group in result { group.probability >= 0 })
      and lists_minimal(result.map(group => group.members), @rule(side), @size_limit())
  }

  @groups_with(side, @tuning(@roster.set_of(down)).odds(side))
}

fn Plan.groups_with(self, side: Side, odds: Odds) -> List<Group> {
  proved require odds.group_count == @menu(side).groups.size
  claim result.sum(group => group.probability.units) == Probability(1).units
  claim every group in result { group.probability >= 0 }
  claim lists_minimal(result.map(group => group.members), @rule(side), @size_limit())

  probabilities = odds.probabilities()
  menu = @menu(side)
  var groups = List<Group>()
  for at, set in menu.groups {
    invariant groups.sum(group => group.probability.units)
      == probabilities[..at].sum(each => each.units)
    invariant groups.size == at

    groups.push(Group { members: @roster.names_of(set), probability: probabilities[at] })
  }

  spec members = groups.map(group => group.members)
  proof naming.listing_in_names(
    @roster, menu.rule, menu.formula, @max_group_size, menu.groups, members,
  )
  groups
}

// Tunes the probabilities for the groups that avoid these replicas, which suits an outage that
// lasts, and prepares each of the setup's outages on top of it. No group or outage is forgotten, so
// `retune([])` undoes it, and a draw still has to be told who's down. It fails if a draw for either
// side would, and then changes nothing.
pub fn Plan.retune(edit self, down: [Text]) fails Problem {
  claim @rule(:read) == (old self).rule(:read) and @rule(:write) == (old self).rule(:write)
  claim @size_limit() == (old self).size_limit() and @replica_names() == (old self).replica_names()
  claim if fails { identical(self, old self) }
  claim if fails problem { (old self).stops_a_side(problem, down) }
  claim if succeeds { (old self).can_draw_both(down) and @is_prepared_for(down) }
  claim @outages.size == (old @outages).size
  claim every at, outage in @outages { identical(outage.own, (old @outages)[at].own) }

  down_set = @survivable_set(down)
  @main = best_tuning(@reads, @writes, down_set)
  @outages = @prepare_all(@outages.map(outage => outage.own), down_set)
}

// Each side needs a group that's up.
fn best_tuning(reads: Menu, writes: Menu, down: BitSet) -> Tuning {
  best = balance(reads.demand(down), writes.demand(down))
  Tuning {
    reads: Odds(reads.groups.size, best.reads),
    writes: Odds(writes.groups.size, best.writes),
  }
}

fn Plan.menu(self, side: Side) -> read Menu {
  match side {
    :read => @reads
    :write => @writes
  }
}

fn Tuning.odds(self, side: Side) -> read Odds {
  match side {
    :read => @reads
    :write => @writes
  }
}
