// Works out how often to pick each sufficient group of replicas, so that the busiest carries little
// load, and draws groups around the replicas that are down.

pub module

part attempts, draws, fitting, menus, misses, outage_lists, outages, plans, problems, redraws
part reports, rules, stoppages

import bitset { BitSet }
import random
import ./core/balance { balance }
import ./core/capacities { Capacities }
import ./core/compiled { Compiled }
import ./core/counting { overlap_by_counting }
import ./core/formula { Formula, are_apart, holds, is_within, more_members_hold }
import ./core/knapsack { split_votes }
import ./core/listing { is_listing, list_minimal }
import ./core/menu { Menu }
import ./core/naming
import ./core/odds { Odds }
import ./core/probability as exact
import ./core/ranking { Ranking }
import ./core/roster { Roster }
import ./core/split { Split, is_answer, search_parts, search_votes }
import ./core/stand_ins { closest_groups }

// This is enough for majorities of 23 replicas, which have 1.35 million groups on each side.
pub const default_max_steps = 10_000_000

pub type Side = read | write

// A decimal with 15 places. `F64(probability)` converts it.
pub type Probability = exact.Probability

// A capacity is how many requests the replica can serve in some unit of time, the same for all.
pub data Replica {
  name: Text,
  capacity: Int = 1,
  // This is for a replica whose writes cost more or less than its reads.
  write_capacity: Int? = none,
}

pub data Setup {
  replicas: List<Replica>,
  reads: Rule,
  writes: Rule,
  read_share: F64,  // The part of all requests that are reads, from 0 to 1.
  max_group_size: Size? = none,  // Groups with more members than this aren't listed or drawn.
  max_steps: Size = default_max_steps,  // This limits each search through a rule's groups.
  outages: List<List<Text>> = [],  // Each is a set of replicas that may go down together.
}

// Checks the rules, lists their minimal groups, and gives each group the probability that leaves
// the busiest replica with the least load. Then it does the same for each outage.
pub fn tune(setup: Setup) -> Plan fails Problem {
  claim if succeeds {
    result.rule(:read) == setup.reads
      and result.rule(:write) == setup.writes
      and result.size_limit() == setup.max_group_size
      and result.replica_names() == setup.replicas.map(replica => replica.name)
  }

  claim if succeeds { always_overlap(setup.reads, setup.writes) }
  claim if fails Problem.groups_miss(miss) { miss.is_allowed_by(setup.reads, setup.writes) }
  claim if fails Problem.no_groups(side) { setup.has_no_groups(side) }
  claim if succeeds { result.is_prepared_for([]) }
  claim if succeeds {
    every outage in setup.outages { result.can_draw_both(outage) }
  }

  claim if fails Problem.unsurvivable(outage, stoppage) {
    stoppage.is_true(setup.reads, setup.writes, setup.max_group_size, outage)
      and setup.outages.any(named => have_same_members(named, outage))
  }

  // If a group that can be listed misses the other side, only a bad number or name hides the pair.
  claim if setup.reads.minimal_groups(setup.max_group_size, setup.max_steps) returns groups {
    if any_misses(groups, setup.writes) { fails problem and problem.is_pair_or_bad_input() }
  }

  claim if setup.writes.minimal_groups(setup.max_group_size, setup.max_steps) returns groups {
    if any_misses(groups, setup.reads) { fails problem and problem.is_pair_or_bad_input() }
  }

  setup.check_numbers()
  roster = Roster(setup.replicas.map(replica => replica.name))
  (read_rule, write_rule) = (roster.compile(setup.reads), roster.compile(setup.writes))
  setup.check_overlap()

  (reads, writes) = setup.menus(roster, read_rule, write_rule)
  outages = distinct_outages(roster, setup.outages)
  main = best_tuning(reads, writes, BitSet.new())
  var plan = Plan { roster, max_group_size: setup.max_group_size, reads, writes, main, outages: [] }
  plan.check_survives(outages)

  // An empty outage isn't checked, and needn't be, since each side has a group.
  proof can_draw_with_all_up(plan)
  prove every outage in setup.outages { plan.can_draw_both(outage) }
  plan.outages = plan.prepare_all(outages, BitSet.new())
  plan
}

proof fn can_draw_with_all_up(plan: Plan) {
  require not plan.reads.groups.is_empty(), not plan.writes.groups.is_empty()
  claim plan.can_draw_both([])

  prove plan.can_draw(plan.roster.names_of(plan.reads.groups[0]), :read, [])
  prove plan.can_draw(plan.roster.names_of(plan.writes.groups[0]), :write, [])
}

pub spec fn Setup.has_no_groups(self, side: Side) -> Bool {
  rule = if side is :read { @reads } else { @writes }
  every group: List<Text> {
    not (satisfies(group, rule) and is_within_limit(group, @max_group_size))
  }
}

fn Setup.check_numbers(self) fails Problem {
  if not (0.0 <= @read_share <= 1.0) { fail :bad_read_share }
  for replica in @replicas {
    if replica.capacity < 1 or replica.capacity_for(:write) < 1 { fail :bad_capacity(replica.name) }
  }
}

fn Replica.capacity_for(self, side: Side) -> Int {
  match side {
    :read => @capacity
    :write => @write_capacity else @capacity
  }
}
