// The outages that a setup names, and what a plan prepares for them.

part of quorum

// `down` has the outage's own replicas and those that the plan is retuned for, and `size` is how
// many those are. Unless it's set aside, it fits when all of them are down.
type Outage { own: BitSet, down: BitSet, size: Size, preparation: Preparation }
  claim @size == @down.count()

type Preparation = tuned(Tuning) | set_aside(Stoppage)

// Each outage has these replicas added to its own, and is only set aside if that stops a side.
pub spec fn Plan.is_prepared_for(self, retuned_for: [Text]) -> Bool {
  every outage in @outages {
    (every number, name in @roster.names {
      outage.down.has(number) == (outage.own.has(number) or retuned_for.has(name))
    }) and @is_true_preparation(outage.preparation, @roster.names_of(outage.down))
  }
}

spec fn Plan.is_true_preparation(self, preparation: Preparation, down: [Text]) -> Bool {
  match preparation {
    :tuned(_) => @can_draw_both(down)
    :set_aside(stoppage) => stoppage.is_true(@reads.rule, @writes.rule, @max_group_size, down)
  }
}

// Returns every outage of 1 to `most` of these replicas: smaller ones first, and then in the order
// of the names. A repeated name counts once.
pub fn outages_up_to(most: Int, names: [Text]) -> List<List<Text>> {
  distinct = Set.of(names).keys()
  var outages = List<List<Text>>(), choices: List<List<Int>> = [[]]
  for _ in 0..min(most, distinct.size) {
    choices = with_one_more(choices, distinct.size)
    for choice in choices { outages.push(choice.map(at => distinct[at])) }
  }

  outages
}

// A choice is a rising list of positions below `count`. Returns each way to add one to the end.
fn with_one_more(choices: [List<Int>], count: Size) -> List<List<Int>> {
  var longer = List<List<Int>>()
  for choice in choices {
    first_free = if choice.last() is some(last) { last + 1 } else { 0 }
    for next in first_free..count { longer.push(choice + [next]) }
  }

  longer
}

// Returns each different outage that isn't empty, at the place where it first appears.
fn distinct_outages(roster: Roster, outages: [List<Text>]) -> List<BitSet> fails Problem {
  claim if fails { fails Problem.unknown_replica(_) }
  claim if succeeds {
    every outage in outages {
      is_part_of(outage, roster.names)
        and (outage.is_empty() or any set in result { roster.agree(set, outage) })
    }
  }

  claim if succeeds {
    every set in result {
      any outage in outages { roster.agree(set, outage) }
    }
  }

  claim if succeeds {
    every set in result {
      every names: List<Text> {
        if roster.spells(set, names) { outages.any(named => have_same_members(named, names)) }
      }
    }
  }

  var sets = List<BitSet>(), seen = Set<List<Text>>()
  for at, outage in outages {
    invariant every names in seen {
      any set in sets { roster.agree(set, names) }
    }

    invariant every done in outages[..at] {
      is_part_of(done, roster.names)
        and (done.is_empty() or any set in sets { roster.agree(set, done) })
    }

    set = roster.set_of(outage)
    if not outage.is_empty() and seen.add(roster.names_of(set)) { sets.push(set) }
  }

  sets
}

fn Plan.prepare_all(self, outages: [BitSet]) -> List<Outage> {
  claim every outage in result {
    (every number: Int { outage.down.has(number) == outage.own.has(number) })
      and (if outage.preparation is :tuned(tuning) { tuning.is_for(@reads, @writes) })
      and @is_true_preparation(outage.preparation, @roster.names_of(outage.down))
  }

  outages.map(own => @prepare(own, BitSet.new()))
}

fn Plan.prepare(self, own: BitSet, retuned_for: BitSet) -> Outage {
  claim identical(result.own, own)
  claim every number: Int {
    result.down.has(number) == (own.has(number) or retuned_for.has(number))
  }

  claim if result.preparation is :tuned(tuning) { tuning.is_for(@reads, @writes) }
  claim @is_true_preparation(result.preparation, @roster.names_of(result.down))

  var down = copy own
  down.add_all(retuned_for)
  preparation: Preparation = match @stoppage(@roster.names_of(down), down) {
    some(stoppage) => :set_aside(stoppage)
    none => :tuned(best_tuning(@reads, @writes, down))
  }

  Outage { own, down, size: down.count(), preparation }
}

// Returns the tuning of the fitting outage with the most replicas, which is the first on a tie.
fn best_fit(outages: [Outage], down: BitSet) -> read Tuning? {
  claim (result is none) == every outage in outages { not outage.fits(down) }
  claim if result is some(chosen) {
    any at, outage in outages {
      outage.preparation is :tuned(tuning)
        and identical(tuning, chosen)
        and is_best_fit(outages, at, down)
    }
  }

  var best: read Tuning? = none, most = -1
  spec var place = 0
  for at, outage in outages {
    invariant match best {
      none => most == -1 and every done in outages[..at] { not done.fits(down) }
      some(chosen) => is_best_fit(outages[..at], place, down)
        and most == outages[place].size
        and outages[place].preparation is :tuned(its)
        and identical(its, chosen)
    }

    :tuned(tuning) = outage.preparation else continue
    if outage.size > most and down.has_all(outage.down) {
      best = tuning
      most = outage.size
      spec place = at
    }
  }

  best
}

spec fn Outage.fits(self, down: BitSet) -> Bool {
  @preparation is :tuned(_) and is_within(@down, down)
}

spec fn is_best_fit(outages: [Outage], best: Int, down: BitSet) -> Bool {
  0 <= best < outages.size and outages[best].fits(down) and every at, rival in outages {
    if rival.fits(down) {
      rival.size < outages[best].size or rival.size == outages[best].size and best <= at
    }
  }
}
