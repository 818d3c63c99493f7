// Works out how often to pick each sufficient group of replicas, so that the busiest carries little
// load, and draws groups around the replicas that are down.

pub module

part misses, problems, rules

import ./core/formula { are_apart, holds, is_within }
import ./core/listing { list_minimal }
import ./core/overlap { find_apart }
import ./core/roster { Roster }

// This is enough for majorities of 23 replicas, which have 1.35 million groups on each side.
pub const default_max_steps = 10_000_000
