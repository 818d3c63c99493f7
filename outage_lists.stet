// Lists of outages: making one for a setup, and reading the one that a setup gives.

part of quorum

// Returns every outage of 1 to `most` of these replicas: smaller ones first, and then in the order
// of the names. A repeated name counts once.
pub fn outages_up_to(most: Int, names: [Text]) -> List<List<Text>> {
  distinct = Set.of(names).keys()
  var outages = List<List<Text>>(), choices: List<List<Int>> = [[]]
  for _ in 0..min(most, distinct.size) {
    choices = with_one_more(choices, distinct.size)
    for choice in choices { outages.push(choice.map(at => distinct[at])) }
  }

  outages
}

// A choice is a rising list of positions below `count`. Returns each way to add one to the end.
fn with_one_more(choices: [List<Int>], count: Size) -> List<List<Int>> {
  var longer = List<List<Int>>()
  for choice in choices {
    first_free = if choice.last() is some(last) { last + 1 } else { 0 }
    for next in first_free..count { longer.push(choice + [next]) }
  }

  longer
}

// Returns each different outage that isn't empty, at the place where it first appears.
fn distinct_outages(roster: Roster, outages: [List<Text>]) -> List<BitSet> fails Problem {
  claim if fails { fails Problem.unknown_replica(_) }
  claim if succeeds {
    every outage in outages {
      is_part_of(outage, roster.names)
        and (outage.is_empty() or any set in result { roster.agree(set, outage) })
    }
  }

  claim if succeeds {
    every set in result {
      any outage in outages { roster.agree(set, outage) }
    }
  }

  claim if succeeds {
    every set in result {
      every names: List<Text> {
        if roster.spells(set, names) { outages.any(named => have_same_members(named, names)) }
      }
    }
  }

  var sets = List<BitSet>(), seen = Set<List<Text>>()
  for at, outage in outages {
    invariant every names in seen {
      any set in sets { roster.agree(set, names) }
    }

    invariant every done in outages[..at] {
      is_part_of(done, roster.names)
        and (done.is_empty() or any set in sets { roster.agree(set, done) })
    }

    set = roster.set_of(outage)
    if not outage.is_empty() and seen.add(roster.names_of(set)) { sets.push(set) }
  }

  sets
}
