// Lists the minimal groups of a formula.

import bitset { BitSet }
import ../quorum { Problem }
import ./formula { Formula, count_met, holds, is_within, more_members_hold }
import ./search { Budget, Goal, meets, meets_all, work_left }

pub fn list_minimal(formula: Formula, max_size: Size?, max_steps: Size) -> List<BitSet>
    fails Problem {
  claim if succeeds {
    every group in result { holds(formula, group) }
  }

  var named = BitSet.new(), repeated = BitSet.new()
  find_repeats(formula, edit named, edit repeated)
  lister = Lister { formula, max_size, repeated }
  var found = Found {}, budget = Budget(max_steps)
  lister.extend(BitSet.new(), 1, [formula], [], edit found, edit budget)
  found.groups
}

fn find_repeats(formula: Formula, edit named: BitSet, edit repeated: BitSet) {
  match formula {
    :member(number) => if not named.add(number) { repeated.add(number) }
    :threshold(_, parts) => for part in parts { find_repeats(part, edit named, edit repeated) }
  }
}

// `repeated` has the replicas that the formula names more than once.
type Lister { formula: Formula, max_size: Size?, repeated: BitSet }

type Found { groups: List<BitSet> = [], keys: Set<List<u64>> = Set() }

// Records each way to add to `taken` that meets `need` of the parts, and then the later goals.
fn Lister.extend(
  self,
  taken: BitSet,
  need: Int,
  parts: [Formula],
  later: [Goal],
  edit found: Found,
  edit budget: Budget,
) fails Problem {
  proved require every group: BitSet {
    if is_within(taken, group) and meets(group, need, parts) and meets_all(group, later) {
      holds(@formula, group)
    }
  }

  proved require every group in found.groups { holds(@formula, group) }
  claim every group in found.groups { holds(@formula, group) }
  claim if fails { fails Problem.too_many_steps(_) }
  claim terminates
  decreases work_left(parts, later)

  budget.spend()
  if parts.size < need or @must_outgrow_limit(taken, need, parts, later) { return }
  if count_met(parts, taken) >= need {
    goal = later.last() else return @record(taken, edit found)

    // allow(deep-input): it goes at most two calls deep for each node of the caller's own rule.
    return @extend(taken, goal.need, goal.parts, later[..later.size - 1], edit found, edit budget)
  }

  rest = parts[1..]

  // A part that's already met costs nothing, so there's no point in passing over it.
  if parts[0].is_met_by(taken) {
    prove every group: BitSet {
      if is_within(taken, group) { holds(parts[0], group) }
    } by {
      more_members_hold(parts[0], taken, group)
    }

    return @extend(taken, need - 1, rest, later, edit found, edit budget)
  }

  match parts[0] {
    :member(number) => {
      var more = copy taken
      more.add(number)
      @extend(more, need - 1, rest, later, edit found, edit budget)
    }
    :threshold(inner_need, inner) => {
      goals = later + [Goal { need: need - 1, parts: rest }]
      @extend(taken, inner_need, inner, goals, edit found, edit budget)
    }
  }

  if rest.size >= need { @extend(taken, need, rest, later, edit found, edit budget) }
}

fn Lister.record(self, group: BitSet, edit found: Found) {
  // Only a repeated replica can make another member needless, or lead to one group by two routes.
  if @repeated.is_empty() { return found.groups.push(group) }
  minimal = @formula.trim(group)
  if found.keys.add(copy minimal.key()) { found.groups.push(minimal) }
}

// Looking ahead like this keeps the search out of branches whose groups are all too large.
fn Lister.must_outgrow_limit(
  self,
  taken: BitSet,
  need: Int,
  parts: [Formula],
  later: [Goal],
) -> Bool {
  limit = @max_size else return false
  for_later = later.sum(goal => fewest_new(goal.need, goal.parts, @repeated))
  taken.count() + fewest_new(need, parts, @repeated) + for_later > limit
}

// Returns a lower bound on the members that meeting `need` of the parts would add to a group. A
// repeated replica doesn't count, since another part may pay for it.
fn fewest_new(need: Int, parts: [Formula], repeated: BitSet) -> Int {
  if need <= 0 { return 0 }
  var counts = List<Int>()
  for part in parts {
    counts.push(match part {
      :member(number) => Int(not repeated.has(number))
      :threshold(inner_need, inner) => fewest_new(inner_need, inner, repeated)
    })
  }

  counts.sort()
  counts.first_items(need).sum()
}
