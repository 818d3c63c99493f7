// Chooses the prepared outage that best fits the replicas that are down.

part of quorum

// Returns the tuning that draws, reports and listings start from while these replicas are down.
fn Plan.tuning(self, down: BitSet) -> read Tuning {
  claim result.is_for(@reads, @writes)

  best_fit(@outages, down) else @main
}

// Returns the tuning of the fitting outage with the most replicas, which is the first on a tie.
fn best_fit(outages: [Outage], down: BitSet) -> read Tuning? {
  claim (result is none) == every outage in outages { not outage.fits(down) }
  claim if result is some(chosen) {
    any at, outage in outages {
      outage.preparation is :tuned(tuning)
        and identical(tuning, chosen)
        and is_best_fit(outages, at, down)
    }
  }

  var best: read Tuning? = none, most = -1
  spec var place = 0
  for at, outage in outages {
    invariant match best {
      none => most == -1 and every done in outages[..at] { not done.fits(down) }
      some(chosen) => is_best_fit(outages[..at], place, down)
        and most == outages[place].size
        and outages[place].preparation is :tuned(its)
        and identical(its, chosen)
    }

    :tuned(tuning) = outage.preparation else continue
    if outage.size > most and down.has_all(outage.down) {
      best = tuning
      most = outage.size
      spec place = at
    }
  }

  best
}

spec fn Outage.fits(self, down: BitSet) -> Bool {
  @preparation is :tuned(_) and is_within(@down, down)
}

spec fn is_best_fit(outages: [Outage], best: Int, down: BitSet) -> Bool {
  0 <= best < outages.size and outages[best].fits(down) and every at, rival in outages {
    if rival.fits(down) {
      rival.size < outages[best].size or rival.size == outages[best].size and best <= at
    }
  }
}
