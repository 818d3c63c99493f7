// The check that every read group overlaps every write group.

part of quorum

// A read group and a write group that have no member in common. Both are minimal.
pub data Miss { read_group: List<Text>, write_group: List<Text> }

pub spec fn overlap(a: [Text], b: [Text]) -> Bool {
  any name in a { b.has(name) }
}

pub spec fn Miss.is_allowed_by(self, reads: Rule, writes: Rule) -> Bool {
  is_minimal_for(@read_group, reads)
    and is_minimal_for(@write_group, writes)
    and not overlap(@read_group, @write_group)
}

pub spec fn always_overlap(reads: Rule, writes: Rule) -> Bool {
  every read_group: List<Text> {
    every write_group: List<Text> {
      if satisfies(read_group, reads) and satisfies(write_group, writes) {
        overlap(read_group, write_group)
      }
    }
  }
}

// One of the groups misses a group of the rule, of any size.
pub spec fn any_misses(groups: [List<Text>], rule: Rule) -> Bool {
  any group in groups {
    any other: List<Text> { satisfies(other, rule) and not overlap(group, other) }
  }
}

// Returns a read group and a write group that miss each other, or none if the rules allow no such
// pair. To check that any two writes overlap, pass the write rule twice.
pub fn find_miss(reads: Rule, writes: Rule, max_steps: Size = default_max_steps) -> Miss?
    fails Problem {
  claim if succeeds and result is some(miss) { miss.is_allowed_by(reads, writes) }
  claim if succeeds and result is none { always_overlap(reads, writes) }
  claim if fails problem {
    problem is :too_many_steps(_) | :repeated_replica(_) | :unknown_replica(_)
  }

  match settle(reads, writes, max_steps) else fail :too_many_steps(max_steps) {
    :overlap => none
    :apart(read_group, write_group) => Miss { read_group, write_group }
  }
}

// Tries each attempt in turn until one gives a verdict, and returns none if none does. The order
// decides which pair a caller gets, and each search has all of `max_steps` to itself.
fn settle(reads: Rule, writes: Rule, max_steps: Size) -> Verdict? fails Problem {
  claim if succeeds and result is some(verdict) { verdict.is_true(reads, writes) }
  claim if fails problem { problem is :repeated_replica(_) | :unknown_replica(_) }

  // Rules that are laid out alike usually need no search, however many groups they have.
  if overlap_by_counting(reads, writes) { return :overlap }
  rivals = Rivals(reads, writes)

  // Nor do two rules of votes, and those always get their verdict here.
  rivals.divide_votes()
    // Reads that only count votes are searched by replica, so that their order doesn't matter.
    else rivals.search_first_by_votes(max_steps)
    // Any reads can be searched as they're written. For votes, that order may just be luckier.
    else rivals.search_first_by_parts(max_steps)
    // The reads have too many groups, but the writes may be votes with few.
    else rivals.search_second_by_votes(max_steps)
}

// Only `settle` can pass the rules, since it covers the groups over the size limit too. But it may
// run out of steps among those, so then each side's list is tried against the other's rule.
fn Setup.check_overlap(self) fails Problem {
  claim if succeeds { always_overlap(@reads, @writes) }
  claim if fails Problem.groups_miss(miss) { miss.is_allowed_by(@reads, @writes) }
  claim never fails Problem.no_groups(_)
  claim never fails Problem.unsurvivable(_, _)
  claim if @reads.minimal_groups(@max_group_size, @max_steps) returns groups {
    if any_misses(groups, @writes) { fails problem and problem.is_pair_or_bad_input() }
  }

  claim if @writes.minimal_groups(@max_group_size, @max_steps) returns groups {
    if any_misses(groups, @reads) { fails problem and problem.is_pair_or_bad_input() }
  }

  verdict = settle(@reads, @writes, @max_steps)
    else @try_listed(@reads, @writes)
    else @try_listed(@writes, @reads)?.swapped()
    else fail :too_many_steps(@max_steps)
  if verdict is :apart(read_group, write_group) {
    fail :groups_miss(Miss { read_group, write_group })
  }

  proof overlap_leaves_no_miss(@reads, @writes)
}

// As a lemma, this saves the proof of `check_overlap` a long search.
proof fn overlap_leaves_no_miss(reads: Rule, writes: Rule) {
  require always_overlap(reads, writes)
  claim every groups: List<List<Text>> {
    every limit: Size? {
      (if lists_minimal(groups, reads, limit) { not any_misses(groups, writes) })
        and if lists_minimal(groups, writes, limit) { not any_misses(groups, reads) }
    }
  }
}
