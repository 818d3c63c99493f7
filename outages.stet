// The outages that a setup names, and what a plan prepares for them.

part of quorum

// `down` has the outage's own replicas and those that the plan is retuned for, and `size` is how
// many those are. Unless it's set aside, it fits when all of them are down.
type Outage { own: BitSet, down: BitSet, size: Size, preparation: Preparation }

type Preparation = tuned(Tuning) | set_aside(Stoppage)

// Returns every outage of 1 to `most` of these replicas: smaller ones first, and then in the order
// of the names. A repeated name counts once.
pub fn outages_up_to(most: Int, names: [Text]) -> List<List<Text>> {
  distinct = Set.of(names).keys()
  var outages = List<List<Text>>(), choices: List<List<Int>> = [[]]
  for _ in 0..min(most, distinct.size) {
    choices = with_one_more(choices, distinct.size)
    for choice in choices { outages.push(choice.map(at => distinct[at])) }
  }

  outages
}

// A choice is a rising list of positions below `count`. Returns each way to add one to the end.
fn with_one_more(choices: [List<Int>], count: Size) -> List<List<Int>> {
  var longer = List<List<Int>>()
  for choice in choices {
    first_free = if choice.last() is some(last) { last + 1 } else { 0 }
    for next in first_free..count { longer.push(choice + [next]) }
  }

  longer
}

// Returns each different outage that isn't empty, at the place where it first appears.
fn distinct_outages(roster: Roster, outages: [List<Text>]) -> List<BitSet> fails Problem {
  var sets = List<BitSet>(), seen = Set<List<Text>>()
  for outage in outages {
    set = roster.set_of(outage)
    if not outage.is_empty() and seen.add(roster.names_of(set)) { sets.push(set) }
  }

  sets
}

fn Plan.check_survives(self, outages: [BitSet]) fails Problem {
  for outage in outages {
    if @stoppage(outage) is some(stoppage) {
      fail :unsurvivable(@roster.names_of(outage), stoppage)
    }
  }
}

// Returns none if each side has a listed group that's up. If neither has, it's about the reads.
fn Plan.stoppage(self, down: BitSet) -> Stoppage? {
  for side in [Side.read, Side.write] {
    if @menu(side).groups.all(group => group.has_any(down)) {
      return Stoppage { side, reason: @reason_for_no_group(side, @roster.names_of(down), down) }
    }
  }

  none
}

fn Plan.prepare(self, own: BitSet, retuned_for: BitSet) -> Outage {
  var down = copy own
  down.add_all(retuned_for)
  preparation: Preparation = match @stoppage(down) {
    some(stoppage) => :set_aside(stoppage)
    none => :tuned(best_tuning(@reads, @writes, down))
  }

  Outage { own, down, size: down.count(), preparation }
}

// Returns the tuning of the fitting outage with the most replicas, which is the first on a tie.
fn best_fit(outages: [Outage], down: BitSet) -> read Tuning? {
  var best: read Tuning? = none, most = 0
  for outage in outages {
    :tuned(tuning) = outage.preparation else continue
    if outage.size > most and down.has_all(outage.down) {
      best = tuning
      most = outage.size
    }
  }

  best
}
