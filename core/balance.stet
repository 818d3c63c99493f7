// Chooses how much to use each group, so that the busiest replica has the least load.
//
// As a linear program, it maximizes the traffic that the replicas can serve. There's a row for each
// replica, whose load may be at most 1, and a last row which says that the write groups have to
// keep up with the read groups. Floats are only trusted to propose weights and prices: the bound
// holds for any prices, so an inexact solution shows up as a gap and not as a wrong bound.

import bitset { BitSet }
import math
import ./simplex { Simplex }

// A column has to gain more than this to be worth a pivot.
const least_gain = 1e-11

// A replica whose cost is this many times the bottleneck's could take almost none of the traffic,
// and would swamp the other numbers in the matrix. It's left out, and the bound allows for that.
// Each one that's left out widens the gap by about the inverse of this, and there may be thousands.
const max_relative_cost = 1e12

// The costliest replicas only join once the others are balanced. Otherwise their groups look the
// most attractive whenever their price is zero, and each pivot gains almost nothing.
const cost_stages = [1e3, 1e6, 1e9, max_relative_cost]

// An amount below this is rounding error, since each side's amounts add up to at least a half.
const least_amount = 1e-13

// The method takes a few pivots for each row. This only ends a run that rounding keeps going.
const max_pivots_per_row = 200

// The reads or the writes. A replica's cost is its load if it were in every group that's drawn.
// At least one group has to avoid the `excluded` replicas.
pub data Demand { groups: [BitSet], costs: List<F64>, excluded: BitSet }

// `group` is a position in a Demand's groups. Only the ratios of a side's amounts matter.
pub data Weight { group: Size, amount: F64 }

// No weights give the busiest replica a load below `lower_bound`.
pub data Balance { reads: List<Weight>, writes: List<Weight>, lower_bound: F64 }

type Column = reading(Size) | writing(Size)

pub fn balance(reads: Demand, writes: Demand) -> Balance {
  balance_within(reads, writes, max_pivots_per_row * (reads.costs.size + 1))
}

fn balance_within(reads: Demand, writes: Demand, max_pivots: Int) -> Balance {
  require reads.costs.size == writes.costs.size
  claim not result.reads.is_empty() and not result.writes.is_empty()

  // In these units the best load is between 1 / replicas and 2, whatever the capacities are.
  unit = max(reads.bottleneck(), writes.bottleneck())
  simplex = solve(reads, writes, unit, max_pivots)

  var read_weights = List<Weight>(), write_weights = List<Weight>()
  for (column, amount) in simplex.amounts() {
    if amount < least_amount { continue }
    match column {
      :reading(group) => read_weights.push(Weight { group, amount })
      :writing(group) => write_weights.push(Weight { group, amount })
    }
  }

  // A run that ended early may have nothing for a side. Any group is safe, and the gap will show.
  if read_weights.is_empty() { read_weights.push(reads.first_group()) }
  if write_weights.is_empty() { write_weights.push(writes.first_group()) }

  solved = simplex.prices()
  prices = List.filled_by(reads.costs.size, i => {
    max(solved[i], 0.0) + reads.deterrent(i, unit) + writes.deterrent(i, unit)
  })

  Balance {
    reads: read_weights,
    writes: write_weights,
    lower_bound: lower_bound(reads, writes, prices),
  }
}

fn solve(reads: Demand, writes: Demand, unit: F64, max_pivots: Int) -> Simplex<Column> {
  var simplex = Simplex<Column>.new(List.filled(reads.costs.size, 1.0) + [0.0])
  var pivots = 0
  for max_cost in cost_stages {
    (scaled_reads, scaled_writes) = (reads.scaled(unit, max_cost), writes.scaled(unit, max_cost))
    while pivots < max_pivots and improve(edit simplex, scaled_reads, scaled_writes) { pivots += 1 }
  }

  simplex
}

// Makes one pivot, or returns false if none would gain anything.
fn improve(edit simplex: Simplex<Column>, reads: Demand, writes: Demand) -> Bool {
  prices = simplex.prices()
  cheapest_row = prices.find_min_by(price => price) else panic("there's always a last row")
  if -prices[cheapest_row] > least_gain { return simplex.relax(cheapest_row) }

  last_row = reads.costs.size
  (read_group, read_price) = reads.cheapest(prices)
  (write_group, write_price) = writes.cheapest(prices)
  read_gain = 1.0 - read_price - prices[last_row]
  write_gain = prices[last_row] - write_price
  if max(read_gain, write_gain) <= least_gain {
    false
  } else if read_gain > write_gain {
    simplex.enter(:reading(read_group), 1.0, reads.loads(read_group) + [1.0])
  } else {
    simplex.enter(:writing(write_group), 0.0, writes.loads(write_group) + [-1.0])
  }
}

// The busiest replica's load is at least any weighted mean of the loads. With the prices as the
// weights, that mean is least when each side only uses its cheapest group.
fn lower_bound(reads: Demand, writes: Demand, prices: [F64]) -> F64 {
  total = math.sum(prices)
  if total == 0.0 { return 0.0 }
  mean = (reads.cheapest(prices).1 + writes.cheapest(prices).1) / total

  // No term is negative, so this covers the rounding of each cost, product and sum.
  mean * (1.0 - F64(2 * prices.size + 16) * F64.epsilon())
}

// Returns the group whose loads cost the least at these prices, and what they cost.
fn Demand.cheapest(self, prices: [F64]) -> (Size, F64) {
  cheapest_of(@groups, List.filled_by(@costs.size, i => {
    if @excluded.has(i) { F64.infinity() } else { prices[i] * @costs[i] }
  }))
}

fn cheapest_of(groups: [BitSet], charges: [F64]) -> (Size, F64) {
  // Tuning and the bound both rely on this, so they'd still agree if it missed a group.
  claim every group in groups { not (price_of(group, charges) < result.1) }
  claim result.1 == F64.infinity()
    or result.0 < groups.size and result.1 == price_of(groups[result.0], charges)

  var best: Size = 0, best_price = F64.infinity()
  for at, group in groups {
    price = price_of(group, charges)
    if price < best_price { (best, best_price) = (at, price) }
  }

  (best, best_price)
}

inline fn price_of(group: BitSet, charges: [F64]) -> F64 {
  var price = 0.0
  for member in group.iter() { price += charges[member] }
  price
}

// Returns a cost that some member of every group reaches.
fn Demand.bottleneck(self) -> F64 {
  var least = F64.infinity()
  for group in @groups {
    if group.has_any(@excluded) { continue }
    var most = 0.0
    for member in group.iter() { most = max(most, @costs[member]) }
    least = min(least, most)
  }

  least
}

fn Demand.first_group(self) -> Weight {
  at = @groups.find_where(group => not group.has_any(@excluded))
  Weight { group: at else panic("some group avoids the excluded replicas"), amount: 1.0 }
}

fn Demand.loads(self, group: Size) -> List<F64> {
  List.filled_by(@costs.size, i => if @groups[group].has(i) { @costs[i] } else { 0.0 })
}

fn Demand.scaled(self, unit: F64, max_cost: F64) -> Demand {
  var excluded = copy @excluded
  for replica in 0..@costs.size {
    if @costs[replica] / unit > max_cost { excluded.add(replica) }
  }

  Demand { groups: @groups, costs: @costs.map(cost => cost / unit), excluded }
}

// Returns a price for a replica that was left out, which keeps its groups from being the cheapest.
fn Demand.deterrent(self, replica: Size, unit: F64) -> F64 {
  if @costs[replica] / unit > max_relative_cost { unit / @costs[replica] } else { 0.0 }
}
