// The general search, which works for any formula. It goes through the parts as they're written.

part of split

// Takes a group of the formula, or returns none if each one leaves too few for the rival.
pub fn search_parts(formula: Formula, rival: Compiled, max_steps: Size) -> Split? fails Problem {
  claim if succeeds { is_answer(result, formula, rival) }
  claim if fails { fails Problem.too_many_steps(_) }

  var budget = Budget(max_steps)
  start = try Split.start(rival)
  start.extend(1, [formula], [], :nothing, rival.formula, edit budget)
}

// Takes more replicas, to meet `need` of the parts and then the later goals, last first. Returns
// none if every way of doing so meets a `passed` part, or leaves too few for the rival.
fn Split.extend(
  self,
  need: Int,
  parts: [Formula],
  later: [Goal],
  passed: Passed,
  rival: Formula,
  edit budget: Budget,
) -> Split? fails Problem {
  proved require @leaves_room(rival)
  claim if succeeds and result is some(end) {
    end.leaves_room(rival)
      and is_within(@taken, end.taken)
      and meets(end.taken, need, parts)
      and meets_all(end.taken, later)
  }

  claim if succeeds and result is none {
    every group: BitSet {
      if is_within(@taken, group)
          and meets(group, need, parts)
          and meets_all(group, later)
          and meets_none(group, passed) {
        blocks(group, rival, @free)
      }
    }
  }

  claim if fails { fails Problem.too_many_steps(_) }
  claim terminates
  decreases work_left(parts, later)

  budget.spend()
  if count_met(parts, @taken) >= need {
    goal = later.last() else return copy self

    // allow(deep-input): it goes at most two calls deep for each node of the caller's own rule.
    return @extend(goal.need, goal.parts, later[..later.size - 1], passed, rival, edit budget)
  }

  if parts.size < need { return none }
  rest = parts[1..]

  // Any group either meets the first part or doesn't, and the search tries both.
  prove every group: BitSet {
    parts.count(part => holds(part, group))
      == Int(holds(parts[0], group)) + rest.count(part => holds(part, group))
  }

  // A part that's already met costs nothing, so there's no point in passing over it.
  if parts[0].is_met_by(@taken) {
    end = try @extend(need - 1, rest, later, passed, rival, edit budget)
    proof more_members_hold(parts[0], @taken, end.taken)
    return end
  }

  match parts[0] {
    :member(number) => if @taking(number, rival) is some(next)
        and not passed.rules_out(next.taken) {
      if next.extend(need - 1, rest, later, passed, rival, edit budget) is some(end) { return end }
    }
    :threshold(inner_need, inner) => {
      goals = later + [Goal { need: need - 1, parts: rest }]
      if @extend(inner_need, inner, goals, passed, rival, edit budget) is some(end) { return end }
    }
  }

  @extend(need, rest, later, :part(parts[0], passed), rival, edit budget)
}
