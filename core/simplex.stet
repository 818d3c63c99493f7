// The revised simplex method, which maximizes a total gain while each row stays within its limit.
// It never sees the whole matrix: the caller reads the prices, and offers a column that's worth
// more than it costs.

import math
import random

// A smaller pivot may be nothing but rounding error.
const least_pivot = 1e-9

// Equal capacities make many rows tie, and ties let the method go in circles. So while it chooses
// pivots, each limit is raised by a different amount, up to this.
const max_nudge = 1e-9

// A variable of the current solution. `id` is the caller's, or none for a row's unused room. Its
// column and gain have been divided by `scale`.
type Variable<Id: Plain> {
  id: Id?,
  gain: F64,
  scale: F64,
  column: List<F64>,
  nudged_amount: F64,
  inverse_row: List<F64>,
}

pub type Simplex<Id: Plain> { limits: List<F64>, basis: List<Variable<Id>> }

// Starts with no columns, so no limit may be negative.
pub fn Simplex.new(take limits: List<F64>) -> Simplex<Id> {
  var rng = random.new(0), basis = List<Variable<Id>>()
  for row, limit in limits {
    nudged_amount = limit + max_nudge * (1.0 + rng.float()) / 2.0
    column = unit(limits.size, row)
    basis.push(Variable {
      id: none,
      gain: 0.0,
      scale: 1.0,
      column,
      nudged_amount,
      inverse_row: column,
    })
  }

  Simplex { limits, basis }
}

// Returns how much the gain would rise for each unit that's added to each row's limit.
pub fn Simplex.prices(self) -> List<F64> {
  var prices = List.filled(@limits.size, 0.0)
  for variable in @basis { add_scaled(edit prices, variable.gain, variable.inverse_row) }

  // Each column in use should cost just what it gains. This corrects them as `express` does.
  missed = @basis.map(variable => variable.gain - math.dot(variable.column, prices))
  for row, variable in @basis { add_scaled(edit prices, missed[row], variable.inverse_row) }
  prices
}

// Uses as much of this column as the limits allow. Returns false, and changes nothing, if no limit
// holds it back.
pub fn Simplex.enter(edit self, id: Id?, gain: F64, entries: [F64]) -> Bool {
  // With no entry above 1, an error in an amount can't cause a larger one in a row.
  var scale = 1.0
  for entry in entries { scale = max(scale, entry.abs()) }
  column = entries.map(entry => entry / scale)

  rates = @express(column)
  leaving = @first_to_run_out(rates) else return false
  nudged_amount = @basis[leaving].nudged_amount / rates[leaving]
  inverse_row = @basis[leaving].inverse_row.map(entry => entry / rates[leaving])
  for row, rate in rates {
    @basis[row].nudged_amount -= rate * nudged_amount
    add_scaled(edit @basis[row].inverse_row, -rate, inverse_row)
  }

  @basis[leaving] = Variable { id, gain: gain / scale, scale, column, nudged_amount, inverse_row }
  true
}

// Stops filling a row to its limit, which gains something if its price is negative.
pub fn Simplex.relax(edit self, row: Size) -> Bool { @enter(none, 0.0, unit(@limits.size, row)) }

// Returns the columns in use and how much of each, for the true limits.
pub fn Simplex.amounts(self) -> List<(Id, F64)> {
  var amounts = List<(Id, F64)>()
  for row, amount in @express(@limits) {
    if @basis[row].id is some(id) { amounts.push((id, amount / @basis[row].scale)) }
  }

  amounts
}

// Returns the amounts of the basis's columns that add up to the target. Each pivot adds error to
// the inverse, so a second pass solves for what the first one missed.
fn Simplex.express(self, target: [F64]) -> List<F64> {
  var amounts = @basis.map(variable => math.dot(variable.inverse_row, target)), missed = copy target
  for row, variable in @basis { add_scaled(edit missed, -amounts[row], variable.column) }
  for row, variable in @basis { amounts[row] += math.dot(variable.inverse_row, missed) }
  amounts
}

fn Simplex.first_to_run_out(self, rates: [F64]) -> Size? {
  var first: Size? = none, least_room = F64.infinity()
  for row, rate in rates {
    if rate > least_pivot and @basis[row].nudged_amount / rate < least_room {
      first = row
      least_room = @basis[row].nudged_amount / rate
    }
  }

  first
}

fn unit(size: Size, at: Size) -> List<F64> {
  List.filled_by(size, i => if i == at { 1.0 } else { 0.0 })
}

simd fn add_scaled(edit target: [F64], factor: F64, source: [F64]) {
  require target.size == source.size

  if factor == 0.0 { return }
  for i in 0..target.size { target[i] += factor * source[i] }
}
