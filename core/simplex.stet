// The revised simplex method, which maximizes a total gain while each row stays within its limit.
// It never sees the whole matrix: the caller reads the prices, and offers a column that's worth
// more than it costs.
//
// It works in wide floats. A side with a billionth of the traffic has real pivots that are as small
// as an F64's rounding errors, so no threshold could tell the two apart.

import random
import ./wide { Wide }

// A smaller pivot may be nothing but rounding error.
const least_pivot = 1e-16

// Equal capacities make many rows tie, and ties let the method go in circles. So each limit is
// raised by a different amount, up to this.
const max_nudge = 1e-18

// A pivot may take a variable this far below zero. It's put back, at the cost of such an error.
const max_overshoot = 1e-13

// A variable of the current solution. `id` is the caller's, or none for a row's unused room. Its
// column and gain have been divided by `scale`.
type Variable<Id: Plain> { id: Id?, scale: F64, amount: Wide, inverse_row: List<Wide> }

// One of a column's entries that isn't zero.
type Entry { row: Size, value: Wide }

pub type Simplex<Id: Plain> { basis: List<Variable<Id>>, wide_prices: List<Wide>, rng: random.Rng }

// Starts with no columns, so no limit may be negative.
pub fn Simplex.new(limits: [F64]) -> Simplex<Id> {
  var rng = random.new(0), basis = List<Variable<Id>>()
  for row, limit in limits {
    amount = Wide(limit).plus_product(Wide(1.0), nudge(edit rng))
    inverse_row = unit(limits.size, row).map(entry => Wide(entry))
    basis.push(Variable { id: none, scale: 1.0, amount, inverse_row })
  }

  Simplex { basis, wide_prices: List.filled(limits.size, Wide(0.0)), rng }
}

// Returns how much the gain would rise for each unit that's added to each row's limit.
pub fn Simplex.prices(self) -> List<F64> { @wide_prices.map(price => price.high) }

// Uses as much of this column as the limits allow. Returns false, and changes nothing, if no limit
// holds it back.
pub fn Simplex.enter(edit self, id: Id?, gain: F64, entries: [F64]) -> Bool {
  scale = scale_of(entries)
  var column = List<Entry>()
  for row, entry in entries {
    if entry != 0.0 { column.push(Entry { row, value: Wide(entry / scale) }) }
  }

  rates = @basis.map(variable => dot(column, variable.inverse_row))
  leaving = @first_to_run_out(rates) else return false
  amount = @basis[leaving].amount.over(rates[leaving])
  inverse_row = @basis[leaving].inverse_row.map(entry => entry.over(rates[leaving]))
  for row, rate in rates {
    left = @basis[row].amount.plus_product(rate.negated(), amount)
    @basis[row].amount = if left.high > 0.0 { left } else { rebound(left, edit @rng) }
    add_scaled(edit @basis[row].inverse_row, rate.negated(), inverse_row)
  }

  // The prices move until this column costs just what it gains, like the others in use.
  profit = Wide(gain / scale).plus_product(Wide(-1.0), dot(column, @wide_prices))
  add_scaled(edit @wide_prices, profit, inverse_row)
  @basis[leaving] = Variable { id, scale, amount, inverse_row }
  true
}

// Stops filling a row to its limit, which gains something if its price is negative.
pub fn Simplex.relax(edit self, row: Size) -> Bool { @enter(none, 0.0, unit(@basis.size, row)) }

// Returns the columns in use and how much of each.
pub fn Simplex.amounts(self) -> List<(Id, F64)> {
  @basis.filter_map(variable => (try variable.id, variable.amount.high / variable.scale))
}

// Returns a variable that reaches zero first as a column enters, give or take `max_overshoot`. Of
// those it picks the largest pivot, since a few tiny ones would use up all the digits (Harris).
fn Simplex.first_to_run_out(self, rates: [Wide]) -> Size? {
  var room = F64.infinity()
  for row, rate in rates {
    if rate.high <= least_pivot { continue }
    room = min(room, (@basis[row].amount.high + max_overshoot) / rate.high)
  }

  var first: Size? = none, pivot = least_pivot
  for row, rate in rates {
    if rate.high > pivot and @basis[row].amount.high / rate.high <= room {
      (first, pivot) = (row, rate.high)
    }
  }

  first
}

// Returns a new amount for a variable that has gone below zero. If that were zero, a circle of
// pivots could overshoot by the same amount forever. This way it grows until it's too large to
// pass.
fn rebound(amount: Wide, edit rng: random.Rng) -> Wide {
  nudge(edit rng).plus_product(amount, Wide(-2.0))
}

fn nudge(edit rng: random.Rng) -> Wide { Wide(max_nudge * (1.0 + rng.float()) / 2.0) }

// With no entry above 1, an error in an amount can't cause a larger one in a row. The scale is a
// power of two, so that dividing by it is exact.
fn scale_of(entries: [F64]) -> F64 {
  var largest = 1.0
  for entry in entries { largest = max(largest, entry.abs()) }
  1.0.ldexp(largest.frexp().1)
}

fn unit(size: Size, at: Size) -> List<F64> {
  List.filled_by(size, i => if i == at { 1.0 } else { 0.0 })
}

fn dot(column: [Entry], values: [Wide]) -> Wide {
  var total = Wide(0.0)
  for entry in column {
    if values[entry.row].high != 0.0 { total = total.plus_product(entry.value, values[entry.row]) }
  }

  total
}

simd fn add_scaled(edit target: [Wide], factor: Wide, source: [Wide]) {
  require target.size == source.size

  if factor.high == 0.0 { return }
  for i in 0..target.size { target[i] = target[i].plus_product(factor, source[i]) }
}
