// The check that every read group overlaps every write group.

part of quorum

// A read group and a write group that have no member in common. Both are minimal.
pub data Miss { read_group: List<Text>, write_group: List<Text> }

pub spec fn overlap(a: [Text], b: [Text]) -> Bool {
  any name in a { b.has(name) }
}

pub spec fn Miss.is_allowed_by(self, reads: Rule, writes: Rule) -> Bool {
  is_minimal_for(@read_group, reads)
    and is_minimal_for(@write_group, writes)
    and not overlap(@read_group, @write_group)
}

pub spec fn always_overlap(reads: Rule, writes: Rule) -> Bool {
  every read_group: List<Text> {
    every write_group: List<Text> {
      if satisfies(read_group, reads) and satisfies(write_group, writes) {
        overlap(read_group, write_group)
      }
    }
  }
}

// One of the groups misses a group of the rule, of any size.
pub spec fn any_misses(groups: [List<Text>], rule: Rule) -> Bool {
  any group in groups {
    any other: List<Text> { satisfies(other, rule) and not overlap(group, other) }
  }
}

// Returns a read group and a write group that miss each other, or none if the rules allow no such
// pair. To check that any two writes overlap, pass the write rule twice.
pub fn find_miss(reads: Rule, writes: Rule, max_steps: Size = default_max_steps) -> Miss?
    fails Problem {
  claim if succeeds and result is some(miss) { miss.is_allowed_by(reads, writes) }
  claim if succeeds and result is none { always_overlap(reads, writes) }
  claim if fails problem {
    problem is :too_many_steps(_) | :repeated_replica(_) | :unknown_replica(_)
  }

  search_miss(reads, writes, max_steps) catch :too_many_steps(limit) {
    // Votes whose groups can all be listed settle it in any order, if the search goes by those.
    roster = Roster(writes.names())
    votes = roster.compile(writes).votes else fail :too_many_steps(limit)
    Ranking(votes).check_steps(none, max_steps)
    swapped = try search_miss(writes, reads, max_steps)
    Miss { read_group: swapped.write_group, write_group: swapped.read_group }
  }
}

// Where it has to search, it goes through the read groups.
fn search_miss(reads: Rule, writes: Rule, max_steps: Size) -> Miss? fails Problem {
  claim if succeeds and result is some(miss) { miss.is_allowed_by(reads, writes) }
  claim if succeeds and result is none { always_overlap(reads, writes) }
  claim if fails problem {
    problem is :too_many_steps(_) | :repeated_replica(_) | :unknown_replica(_)
  }

  roster = Roster(reads.names()).including(writes.names())
  (read_rule, write_rule) = (roster.compile(reads), roster.compile(writes))
  pair = find_apart(read_rule, write_rule, roster.everyone(), max_steps)
  (read_set, write_set) = pair else {
    prove every read_group: List<Text> {
      every write_group: List<Text> {
        if satisfies(read_group, reads) and satisfies(write_group, writes) {
          overlap(read_group, write_group)
        }
      }
    } by {
      prove not are_apart(roster.known(read_group), roster.known(write_group))
    }

    return none
  }

  miss = Miss { read_group: roster.names_of(read_set), write_group: roster.names_of(write_set) }

  // Each set is minimal, and so its names are.
  proof naming.minimal_in_names(roster, reads, read_rule.formula, read_set, miss.read_group)
  proof naming.minimal_in_names(roster, writes, write_rule.formula, write_set, miss.write_group)
  miss
}

// Only the search can pass the rules, since it covers the groups over the size limit too. But it
// may run out of steps among those, so then each side's list is tried against the other's rule.
fn Setup.check_overlap(self) fails Problem {
  claim if succeeds { always_overlap(@reads, @writes) }
  claim if fails Problem.groups_miss(miss) { miss.is_allowed_by(@reads, @writes) }
  claim never fails Problem.no_groups(_)
  claim never fails Problem.unsurvivable(_, _)
  claim if @reads.minimal_groups(@max_group_size, @max_steps) returns groups {
    if any_misses(groups, @writes) { fails problem and problem.is_pair_or_bad_input() }
  }

  claim if @writes.minimal_groups(@max_group_size, @max_steps) returns groups {
    if any_misses(groups, @reads) { fails problem and problem.is_pair_or_bad_input() }
  }

  found = find_miss(@reads, @writes, @max_steps) catch :too_many_steps(limit) {
    if @find_listed_miss(@reads, @writes) is some((read_group, write_group)) {
      fail :groups_miss(Miss { read_group, write_group })
    }

    if @find_listed_miss(@writes, @reads) is some((write_group, read_group)) {
      fail :groups_miss(Miss { read_group, write_group })
    }

    fail :too_many_steps(limit)
  }

  if found is some(miss) { fail :groups_miss(miss) }
  proof overlap_leaves_no_miss(@reads, @writes)
}

// As a lemma, this saves the proof of `check_overlap` a long search.
proof fn overlap_leaves_no_miss(reads: Rule, writes: Rule) {
  require always_overlap(reads, writes)
  claim every groups: List<List<Text>> {
    every limit: Size? {
      (if lists_minimal(groups, reads, limit) { not any_misses(groups, writes) })
        and if lists_minimal(groups, writes, limit) { not any_misses(groups, reads) }
    }
  }
}

// Returns a listed group of the rule, and a minimal group of the rival that it misses. Returns none
// if there's no such pair, or the rule can't be listed.
fn Setup.find_listed_miss(self, rule: Rule, rival: Rule) -> (List<Text>, List<Text>)?
    fails Problem {
  claim if succeeds and result is some((group, other)) {
    is_minimal_for(group, rule) and is_minimal_for(other, rival) and not overlap(group, other)
  }

  claim if succeeds
      and result is none
      and rule.minimal_groups(@max_group_size, @max_steps) returns groups {
    not any_misses(groups, rival)
  }

  claim if fails problem { problem is :repeated_replica(_) | :unknown_replica(_) }

  (own, own_formula, sets) = rule.listing(@max_group_size, @max_steps) catch :too_many_steps(_) {
    return none
  }

  roster = own.including(rival.names())
  formula = roster.formula_of(rival)
  for at, set in sets {
    invariant every before in sets[..at] {
      not holds(formula, before.complement(roster.names.size))
    }

    free = set.complement(roster.names.size)
    if formula.is_met_by(free) {
      needed = formula.trim(free)
      (group, other) = (own.names_of(set), roster.names_of(needed))

      // Each set is minimal, and so its names are.
      proof naming.minimal_in_names(own, rule, own_formula, set, group)
      proof naming.minimal_in_names(roster, rival, formula, needed, other)
      return (group, other)
    }
  }

  // Any group within the limit has a listed one inside it, which leaves too few for the rival.
  prove every group: List<Text> {
    every other: List<Text> {
      if satisfies(group, rule)
          and is_within_limit(group, @max_group_size)
          and satisfies(other, rival) {
        overlap(group, other)
      }
    }
  } by {
    naming.listing_covers_names(own, rule, own_formula, @max_group_size, sets)
    prove holds(formula, roster.known(other))
    prove every set in sets {
      if is_within(set, own.known(group)) { overlap(group, other) }
    } by {
      prove not holds(formula, set.complement(roster.names.size))
      if not overlap(group, other) {
        more_members_hold(formula, roster.known(other), set.complement(roster.names.size))
      }
    }
  }

  none
}
