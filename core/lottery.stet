// Picks one of several candidates at random, by weight. Each holds as many tickets as its weight,
// and one ticket is drawn, so the chances are exact.

import random

// A group's position, and its chance relative to the other candidates'.
pub data Candidate { group: Size, weight: Int } where weight > 0

pub fn pick(candidates: [Candidate], edit rng: random.Rng) -> Candidate {
  require not candidates.is_empty()
  claim candidates.has(result)

  candidates[holder(candidates, ticket_below(total_weight(candidates), edit rng))]
}

// A weight may be a capacity of any size, so two of them needn't add up in an Int.
pub fn total_weight(candidates: [Candidate]) -> i128 {
  var total: i128 = 0
  for each in candidates { total += each.weight }
  total
}

// Each number from 0 to `count - 1` is equally likely.
fn ticket_below(count: i128, edit rng: random.Rng) -> i128 {
  if Int.of(count) is some(few) { return rng.below(few) }

  // `below` only takes an Int, so a larger ticket is drawn in two halves. The high half is at most
  // the count's, and the low half is any 64 bits. A ticket that comes out too large is drawn again,
  // which happens at most half of the time.
  high_halves = Int(count >> 64) + 1
  loop {
    ticket = (i128(rng.below(high_halves)) << 64) + rng.next()
    if ticket < count { return ticket }
  }
}

// Each candidate holds a run of as many tickets as its weight. Returns the position of this one's.
fn holder(candidates: [Candidate], ticket: i128) -> Size {
  require ticket >= 0
  claim result < candidates.size
  claim 0 <= ticket - candidates[..result].sum(each => each.weight) < candidates[result].weight

  var left = ticket
  for at, each in candidates {
    if left < each.weight { return at }
    left -= each.weight
  }

  panic("the ticket is below the sum of the weights")
}
