// The revised simplex method, which maximizes a total gain while each row stays within its limit.
// It never sees the whole matrix: the caller reads the prices, and offers a column that's worth
// more than it costs.

import math
import random

// A smaller pivot may be nothing but rounding error.
const least_pivot = 1e-9

// Equal capacities make many rows tie, and ties let the method go in circles. So while it chooses
// pivots, each limit is raised by a different amount, up to this.
const max_nudge = 1e-9

// A variable of the current solution. `id` is the caller's, or none for a row's unused room.
type Variable<Id: Plain> { id: Id?, gain: F64, nudged_amount: F64, inverse_row: List<F64> }

pub type Simplex<Id: Plain> { limits: List<F64>, basis: List<Variable<Id>> }

// Starts with no columns, so no limit may be negative.
pub fn Simplex.new(take limits: List<F64>) -> Simplex<Id> {
  var rng = random.new(0), basis = List<Variable<Id>>()
  for row, limit in limits {
    nudged_amount = limit + max_nudge * (1.0 + rng.float()) / 2.0
    basis.push(Variable { id: none, gain: 0.0, nudged_amount, inverse_row: unit(limits.size, row) })
  }

  Simplex { limits, basis }
}

// Returns how much the gain would rise for each unit that's added to each row's limit.
pub fn Simplex.prices(self) -> List<F64> {
  var prices = List.filled(@limits.size, 0.0)
  for variable in @basis { add_scaled(edit prices, variable.gain, variable.inverse_row) }
  prices
}

// Uses as much of this column as the limits allow. Returns false, and changes nothing, if no limit
// holds it back.
pub fn Simplex.enter(edit self, id: Id?, gain: F64, column: [F64]) -> Bool {
  rates = @basis.map(variable => math.dot(variable.inverse_row, column))
  leaving = @first_to_run_out(rates) else return false
  pivot = rates[leaving]
  entering = Variable {
    id,
    gain,
    nudged_amount: @basis[leaving].nudged_amount / pivot,
    inverse_row: @basis[leaving].inverse_row.map(entry => entry / pivot),
  }

  for row, rate in rates {
    @basis[row].nudged_amount -= rate * entering.nudged_amount
    add_scaled(edit @basis[row].inverse_row, -rate, entering.inverse_row)
  }

  @basis[leaving] = entering
  true
}

// Stops filling a row to its limit, which gains something if its price is negative.
pub fn Simplex.relax(edit self, row: Size) -> Bool { @enter(none, 0.0, unit(@limits.size, row)) }

// Returns the columns in use and how much of each, for the true limits.
pub fn Simplex.amounts(self) -> List<(Id, F64)> {
  @basis.filter_map(variable => (try variable.id, math.dot(variable.inverse_row, @limits)))
}

fn Simplex.first_to_run_out(self, rates: [F64]) -> Size? {
  var first: Size? = none, least_room = F64.infinity()
  for row, rate in rates {
    if rate > least_pivot and @basis[row].nudged_amount / rate < least_room {
      first = row
      least_room = @basis[row].nudged_amount / rate
    }
  }

  first
}

fn unit(size: Size, at: Size) -> List<F64> {
  List.filled_by(size, i => if i == at { 1.0 } else { 0.0 })
}

simd fn add_scaled(edit target: [F64], factor: F64, source: [F64]) {
  require target.size == source.size

  if factor == 0.0 { return }
  for i in 0..target.size { target[i] += factor * source[i] }
}
