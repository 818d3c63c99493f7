// Probabilities are decimals and not floats, so that they can add up to exactly one.

import math

pub type Probability = Decimal(15)

// The number of units in a probability of one.
const certain = 1_000_000_000_000_000

// Below this many units, one more could matter: the group may have a replica that's so slow that
// its share already fills it.
const few_units = 1e9

// Returns probabilities in proportion to the amounts, of which none is negative and some is
// positive.
pub fn normalize(amounts: [F64]) -> List<Probability> {
  claim result.size == amounts.size and is_distribution(result)

  total = math.sum(amounts)
  apportion(amounts.map(amount => {
    exact = amount / total * F64(certain)

    // A small share is rounded down, with room for the unit that `apportion` may carry to it.
    units = if exact < few_units { max(exact.floor() - 1.0, 0.0) } else { exact.round() }
    Size(units.to_int(0, certain) else panic("an amount is a part of the total"))
  }))
}

pub spec fn is_distribution(probabilities: [Probability]) -> Bool {
  probabilities.sum(each => each.units) == certain and every each in probabilities { each >= 0 }
}

// What one share loses by rounding down is carried to the next.
fn apportion(weights: [Size]) -> List<Probability> {
  claim result.size == weights.size and is_distribution(result)
  claim every at, weight in weights {
    if weight == 0 { result[at] == 0 }
  }

  total = weights.sum()
  if total == 0 { panic("some weight is positive") }
  var shares = List<Probability>(), carry: i128 = 0
  for at, weight in weights {
    invariant shares.size == at and 0 <= carry < total
    invariant shares.sum(each => each.units) * total + carry == certain * weights[..at].sum()
    invariant every i in 0..at { shares[i] >= 0 and (weights[i] > 0 or shares[i] == 0) }

    due = i128(weight) * certain + carry
    shares.push(Probability.units(Int(due / total)))
    carry = due % total
  }

  shares
}
