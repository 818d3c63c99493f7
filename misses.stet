// The check that every read group overlaps every write group.

part of quorum

// A read group and a write group that have no member in common. Both are minimal.
pub data Miss { read_group: List<Text>, write_group: List<Text> }

pub spec fn overlap(a: [Text], b: [Text]) -> Bool {
  any name in a { b.has(name) }
}

pub spec fn Miss.is_allowed_by(self, reads: Rule, writes: Rule) -> Bool {
  satisfies(@read_group, reads)
    and satisfies(@write_group, writes)
    and not overlap(@read_group, @write_group)
}

pub spec fn always_overlap(reads: Rule, writes: Rule) -> Bool {
  every read_group: List<Text> {
    every write_group: List<Text> {
      if satisfies(read_group, reads) and satisfies(write_group, writes) {
        overlap(read_group, write_group)
      }
    }
  }
}

// One of the groups misses a group of the rule, of any size.
pub spec fn any_misses(groups: [List<Text>], rule: Rule) -> Bool {
  any group in groups {
    any other: List<Text> { satisfies(other, rule) and not overlap(group, other) }
  }
}

// Returns a read group and a write group that miss each other, or none if the rules allow no such
// pair. To check that any two writes overlap, pass the write rule twice.
pub fn find_miss(reads: Rule, writes: Rule, max_steps: Size = default_max_steps) -> Miss?
    fails Problem {
  claim if succeeds and result is some(miss) { miss.is_allowed_by(reads, writes) }
  claim if succeeds and result is none { always_overlap(reads, writes) }

  roster = Roster(Rule.all_of([reads, writes]).names())
  read_formula = roster.formula_of(reads)
  write_formula = roster.formula_of(writes)
  pair = find_apart(read_formula, write_formula, roster.everyone(), max_steps)
  (read_set, write_set) = pair else {
    prove every read_group: List<Text> {
      every write_group: List<Text> {
        if satisfies(read_group, reads) and satisfies(write_group, writes) {
          overlap(read_group, write_group)
        }
      }
    } by {
      prove roster.agree(roster.known(read_group), read_group)
      prove roster.agree(roster.known(write_group), write_group)
      prove holds(read_formula, roster.known(read_group))
      prove holds(write_formula, roster.known(write_group))
      prove is_within(roster.known(write_group), roster.everyone())
      prove not are_apart(roster.known(read_group), roster.known(write_group))
    }

    return none
  }

  Miss { read_group: roster.names_of(read_set), write_group: roster.names_of(write_set) }
}
