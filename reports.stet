// The loads that a plan's draws cause, and how far they are from the best possible.

part of quorum

// A load is the part of a replica's capacity that's used for each request that the whole service
// gets in a unit of time. So at 2,000 requests, a load of 0.0004 keeps the replica 80% busy.
pub data ReplicaLoad {
  name: Text,
  read_chance: F64,  // The chance that it's in a read's group.
  write_chance: F64,
  load: F64,
}

pub data Report {
  replicas: List<ReplicaLoad>,  // These are in the setup's order.
  peak_load: F64,  // The busiest replica's load.
  lower_bound: F64,  // No probabilities for the listed groups that are up give a lower peak.
}

// Returns how many requests the service can take before its busiest replica is full.
pub fn Report.max_requests(self) -> F64 { 1.0 / @peak_load }

// Returns the most that other probabilities could take off the peak load, as a part of it.
pub fn Report.possible_improvement(self) -> F64 { 1.0 - @lower_bound / @peak_load }

// Returns the loads to expect from drawing with these replicas down, and fails if a draw for either
// side would. Finding the bound takes about as long as tuning the probabilities.
pub fn Plan.report(self, down: [Text] = []) -> Report fails Problem {
  claim if fails problem { @stops_a_side(problem, down) }
  claim if succeeds { @can_draw_both(down) }

  read_chances = @chances(:read, down)
  write_chances = @chances(:write, down)
  var loads = List<ReplicaLoad>(), peak_load = 0.0
  for number, name in @roster.names {
    (read_chance, write_chance) = (read_chances[number], write_chances[number])
    load = read_chance * @reads.costs[number] + write_chance * @writes.costs[number]
    loads.push(ReplicaLoad { name, read_chance, write_chance, load })
    peak_load = max(peak_load, load)
  }

  down_set = @roster.set_of(down)
  best = balance(@reads.demand(down_set), @writes.demand(down_set))
  Report { replicas: loads, peak_load, lower_bound: best.lower_bound }
}

// Returns each replica's chance of being in a draw.
fn Plan.chances(self, side: Side, down: [Text]) -> List<F64> fails Problem {
  var weights = List.filled(@roster.names.size, 0), total = 0
  for candidate in @candidates(side, down) {
    total += candidate.weight
    for member in @menu(side).groups[candidate.group].iter() { weights[member] += candidate.weight }
  }

  weights.map(weight => F64(weight) / F64(total))
}
