// The attempts to settle whether two rules overlap. Each returns a verdict, or none if it doesn't
// suit these rules or runs out of steps. misses.stet has their order, and the reasons for it.

part of quorum

// `apart` holds a minimal group of each rule, with no member in common.
type Verdict = overlap | apart(List<Text>, List<Text>)

spec fn Verdict.is_true(self, first: Rule, second: Rule) -> Bool {
  match self {
    :overlap => always_overlap(first, second)
    :apart(one, other) =>
      is_minimal_for(one, first) and is_minimal_for(other, second) and not overlap(one, other)
  }
}

// Returns the verdict for the same rules in the other order.
fn Verdict.swapped(self) -> Verdict {
  match self {
    :overlap => :overlap
    :apart(one, other) => :apart(other, one)
  }
}

// Two rules, compiled for a roster of the first's replicas and then the second's.
type Rivals {
  first_rule: read Rule,
  second_rule: read Rule,
  roster: Roster,
  first: Compiled,
  second: Compiled,
}
  claim @roster.compiles(@first_rule, @first) and @roster.compiles(@second_rule, @second)

fn Rivals.new(first_rule: Rule, second_rule: Rule) -> Rivals fails Problem {
  roster = Roster(first_rule.names()).including(second_rule.names())
  (first, second) = (roster.compile(first_rule), roster.compile(second_rule))
  Rivals { first_rule, second_rule, roster, first, second }
}

spec fn Rivals.bear_out(self, attempt: Verdict?) -> Bool {
  if attempt is some(verdict) { verdict.is_true(@first_rule, @second_rule) }
}

fn Rivals.divide_votes(self) -> Verdict? {
  claim @bear_out(result)

  taken = split_votes(try @first.votes, try @second.votes) else return @verdict_of(none)
  free = taken.complement(@second.width)
  if not (@first.formula.is_met_by(taken) and @second.formula.is_met_by(free)) {
    panic("the split serves both")
  }

  @verdict_of(Split { taken, free })
}

fn Rivals.search_first_by_votes(self, max_steps: Size) -> Verdict? {
  claim @bear_out(result)

  found = search_votes(Ranking(try @first.votes), @second, max_steps) catch _ { return none }
  @verdict_of(found)
}

fn Rivals.search_first_by_parts(self, max_steps: Size) -> Verdict? {
  claim @bear_out(result)

  // With one vote for each replica, the search by votes has already gone in the written order.
  if @first.votes is some(votes) and not votes.is_weighted() { return none }
  found = search_parts(@first.formula, @second, max_steps) catch _ { return none }
  @verdict_of(found)
}

// This only suits votes whose groups can all be listed, and then it can't run out of steps.
// It compiles the rules again, since the order of the roster decides which pair is given.
fn Rivals.search_second_by_votes(self, max_steps: Size) -> Verdict? fails Problem {
  claim if succeeds { @bear_out(result) }
  claim if fails problem { problem is :repeated_replica(_) | :unknown_replica(_) }

  Ranking(try @second.votes).check_steps(none, max_steps) catch _ { return none }
  Rivals(@second_rule, @first_rule).search_first_by_votes(max_steps)?.swapped()
}

// Takes a split of the replicas that meets both rules, or none if there's no such split.
fn Rivals.verdict_of(self, found: Split?) -> Verdict {
  proved require is_answer(found, @first.formula, @second)
  claim result.is_true(@first_rule, @second_rule)

  split = found else {
    prove every one: List<Text> {
      every other: List<Text> {
        if satisfies(one, @first_rule) and satisfies(other, @second_rule) { overlap(one, other) }
      }
    } by {
      prove not are_apart(@roster.known(one), @roster.known(other))
    }

    return :overlap
  }

  (first_set, second_set) = (@first.formula.trim(split.taken), @second.formula.trim(split.free))
  (one, other) = (@roster.names_of(first_set), @roster.names_of(second_set))

  // Each set is minimal, and so its names are.
  proof naming.minimal_in_names(@roster, @first_rule, @first.formula, first_set, one)
  proof naming.minimal_in_names(@roster, @second_rule, @second.formula, second_set, other)
  :apart(one, other)
}

// Looks for a listed group of the rule that misses a group of the rival. It can't show that they
// overlap, so it returns none if there's no such group, or the rule can't be listed.
fn Setup.try_listed(self, rule: Rule, rival: Rule) -> Verdict? fails Problem {
  claim if succeeds and result is some(verdict) { verdict.is_true(rule, rival) }
  claim if succeeds
      and result is none
      and rule.minimal_groups(@max_group_size, @max_steps) returns groups {
    not any_misses(groups, rival)
  }

  claim if fails problem { problem is :repeated_replica(_) | :unknown_replica(_) }

  (own, own_formula, sets) = rule.listing(@max_group_size, @max_steps) catch :too_many_steps(_) {
    return none
  }

  roster = own.including(rival.names())
  formula = roster.formula_of(rival)
  for at, set in sets {
    invariant every before in sets[..at] {
      not holds(formula, before.complement(roster.names.size))
    }

    free = set.complement(roster.names.size)
    if formula.is_met_by(free) {
      needed = formula.trim(free)
      (group, other) = (own.names_of(set), roster.names_of(needed))

      // Each set is minimal, and so its names are.
      proof naming.minimal_in_names(own, rule, own_formula, set, group)
      proof naming.minimal_in_names(roster, rival, formula, needed, other)
      return :apart(group, other)
    }
  }

  // Any group within the limit has a listed one inside it, which leaves too few for the rival.
  prove every group: List<Text> {
    every other: List<Text> {
      if satisfies(group, rule)
          and is_within_limit(group, @max_group_size)
          and satisfies(other, rival) {
        overlap(group, other)
      }
    }
  } by {
    naming.listing_covers_names(own, rule, own_formula, @max_group_size, sets)
    prove every set in sets {
      if is_within(set, own.known(group)) { overlap(group, other) }
    } by {
      if not overlap(group, other) {
        more_members_hold(formula, roster.known(other), set.complement(roster.names.size))
      }
    }
  }

  none
}
