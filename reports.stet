// The loads that a plan's draws cause, and how far they are from the best possible.

part of quorum

// A load is the part of a replica's capacity that's used for each request that the whole service
// gets in a unit of time. So at 2,000 requests, a load of 0.0004 keeps the replica 80% busy.
pub data ReplicaLoad {
  name: Text,
  read_chance: F64,  // The chance that it's in a read's group.
  write_chance: F64,
  load: F64,
}

pub data Report {
  replicas: List<ReplicaLoad>,  // These are in the setup's order.
  peak_load: F64,  // The busiest replica's load.
  lower_bound: F64,  // No probabilities for the listed groups that are up give a lower peak.
}

// Returns how many requests the service can take before its busiest replica is full.
pub fn Report.max_requests(self) -> F64 { 1.0 / @peak_load }

// Returns the most that other probabilities could take off the peak load, as a part of it.
pub fn Report.possible_improvement(self) -> F64 { 1.0 - @lower_bound / @peak_load }

// Returns the loads to expect from drawing with these replicas down, and fails if a draw for either
// side would. Finding the bound takes about as long as tuning the probabilities.
pub fn Plan.report(self, down: [Text] = []) -> Report fails Problem {
  claim if fails problem { @stops_a_side(problem, down) }
  claim if succeeds { @can_draw_both(down) }

  down_set = @survivable_set(down)
  loads = @loads(@tuning(down_set), down_set)
  best = balance(@reads.demand(down_set), @writes.demand(down_set))
  Report { peak_load: peak_of(loads), replicas: loads, lower_bound: best.lower_bound }
}

// An outage's own replicas are in the order of the setup's replicas.
pub data OutageEntry { replicas: List<Text>, outlook: Outlook }

// The most requests that the service can take in an outage, or why the outage is set aside. Both
// suppose that the replicas which the plan is retuned for are down too.
pub type Outlook = max_requests(F64) | set_aside(Stoppage)

// Returns an entry for each of the setup's outages, in the setup's order. It tunes nothing.
pub fn Plan.overview(self) -> List<OutageEntry> {
  claim balance never called

  @outages.map(outage => OutageEntry {
    replicas: @roster.names_of(outage.own),
    outlook: @outlook(outage),
  })
}

fn Plan.outlook(self, outage: Outage) -> Outlook {
  match outage.preparation {
    :set_aside(stoppage) => :set_aside(stoppage)
    :tuned(tuning) => :max_requests(1.0 / peak_of(@loads(tuning, outage.down)))
  }
}

// Returns the loads that draws from this tuning cause. Each side needs a group that's up.
fn Plan.loads(self, tuning: Tuning, down: BitSet) -> List<ReplicaLoad> {
  read_chances = @reads.chances(tuning.reads, down)
  write_chances = @writes.chances(tuning.writes, down)
  var loads = List<ReplicaLoad>()
  for number, name in @roster.names {
    (read_chance, write_chance) = (read_chances[number], write_chances[number])
    load = read_chance * @reads.costs[number] + write_chance * @writes.costs[number]
    loads.push(ReplicaLoad { name, read_chance, write_chance, load })
  }

  loads
}

fn peak_of(loads: [ReplicaLoad]) -> F64 {
  var peak = 0.0
  for replica in loads { peak = max(peak, replica.load) }
  peak
}
