// What a plan prepares for each of its outages.

part of quorum

// `down` has the outage's own replicas and those that the plan is retuned for, and `size` is how
// many those are. Unless it's set aside, it fits when all of them are down.
type Outage { own: BitSet, down: BitSet, size: Size, preparation: Preparation }
  claim @size == @down.count()

type Preparation = tuned(Tuning) | set_aside(Stoppage)

// Each outage has these replicas added to its own, and is only set aside if that stops a side.
pub spec fn Plan.is_prepared_for(self, retuned_for: [Text]) -> Bool {
  every outage in @outages {
    (every number, name in @roster.names {
      outage.down.has(number) == (outage.own.has(number) or retuned_for.has(name))
    }) and @is_true_preparation(outage.preparation, @roster.names_of(outage.down))
  }
}

spec fn Plan.is_true_preparation(self, preparation: Preparation, down: [Text]) -> Bool {
  match preparation {
    :tuned(_) => @can_draw_both(down)
    :set_aside(stoppage) => stoppage.is_true(@reads.rule, @writes.rule, @max_group_size, down)
  }
}

// Prepares each outage on top of the replicas that the plan is retuned for. `tune` and `retune`
// both end with this, and a new plan is retuned for nobody.
fn Plan.prepare_all(self, outages: [BitSet], retuned_for: BitSet) -> List<Outage> {
  claim result.size == outages.size
  claim every at, outage in result { identical(outage.own, outages[at]) }
  claim every outage in result {
    (every number: Int {
      outage.down.has(number) == (outage.own.has(number) or retuned_for.has(number))
    })
      and (if outage.preparation is :tuned(tuning) { tuning.is_for(@reads, @writes) })
      and @is_true_preparation(outage.preparation, @roster.names_of(outage.down))
  }

  outages.map(own => @prepare(own, retuned_for))
}

fn Plan.prepare(self, own: BitSet, retuned_for: BitSet) -> Outage {
  claim identical(result.own, own)
  claim every number: Int {
    result.down.has(number) == (own.has(number) or retuned_for.has(number))
  }

  claim if result.preparation is :tuned(tuning) { tuning.is_for(@reads, @writes) }
  claim @is_true_preparation(result.preparation, @roster.names_of(result.down))

  var down = copy own
  down.add_all(retuned_for)
  preparation: Preparation = match @stoppage(@roster.names_of(down), down) {
    some(stoppage) => :set_aside(stoppage)
    none => :tuned(best_tuning(@reads, @writes, down))
  }

  Outage { own, down, size: down.count(), preparation }
}
