// The search for a rule that only counts votes. It takes the replicas with the most votes first,
// whatever order they're written in.

part of split

// Takes a group with enough of the votes, or returns none if each one leaves too few for the rival.
pub fn search_votes(ranking: Ranking, rival: Compiled, max_steps: Size) -> Split? fails Problem {
  claim if succeeds {
    every formula: Formula {
      if is_count_of(formula, ranking.need, ranking.voters) { is_answer(result, formula, rival) }
    }
  }

  claim if fails { fails Problem.too_many_steps(_) }

  var budget = Budget(max_steps)
  start = try Split.start(rival)
  start.take_votes(ranking, 0, ranking.need, rival.formula, edit budget)
}

// Takes `need` more votes from the voters at `at` and after. It follows the branches that listing
// them does, or fewer, so it can't run out of steps where that wouldn't.
fn Split.take_votes(
  self,
  ranking: Ranking,
  at: Size,
  need: Int,
  rival: Formula,
  edit budget: Budget,
) -> Split? fails Problem {
  proved require @leaves_room(rival), at <= ranking.voters.size
  claim if succeeds and result is some(end) {
    end.leaves_room(rival)
      and is_within(@taken, end.taken)
      and votes_of(ranking.voters[at..], end.taken) >= need
  }

  claim if succeeds and result is none {
    every group: BitSet {
      if votes_of(ranking.voters[at..], group) >= need { blocks(group, rival, @free) }
    }
  }

  claim if fails { fails Problem.too_many_steps(_) }
  claim terminates
  decreases ranking.voters.size - at

  if not ranking.can_finish(at, need, ranking.voters.size) { return none }
  budget.spend()
  if need <= 0 { return copy self }
  voter = ranking.voters[at]

  // allow(deep-input): it goes one call deep for each replica of the caller's own rule.
  if @taking(voter.number, rival) is some(next)
      and next.take_votes(ranking, at + 1, need - voter.votes, rival, edit budget) is some(end) {
    return end
  }

  @take_votes(ranking, at + 1, need, rival, edit budget)
}
