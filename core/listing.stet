// Lists the minimal groups of a formula.

import bitset { BitSet }
import ../quorum { Problem }
import ./formula {
  Formula, count_met, holds, is_minimal_set, is_within, mentions, more_members_hold,
}
import ./findings { Found, are_distinct }
import ./frugal { adds_frugal, is_unshared }
import ./search { Budget, Goal, meets, meets_all, mentions_in, work_left }

pub fn list_minimal(formula: Formula, max_size: Size?, max_steps: Size) -> List<BitSet>
    fails Problem {
  claim if succeeds {
    are_distinct(result) and every group in result { is_minimal_set(formula, group) }
  }

  claim if fails { fails Problem.too_many_steps(_) }

  var named = BitSet.new(), repeated = BitSet.new()
  find_repeats(formula, edit named, edit repeated)
  lister = Lister { formula, max_size, repeated }
  var found = Found {}, budget = Budget(max_steps)
  nobody = BitSet.new()
  lister.extend(nobody, 1, [formula], [], edit found, edit budget)
  prove every group in found.groups { is_minimal_set(formula, group) } by {
    if not lister.has_repeats() {
      frugal.frugal_is_minimal(formula, group, nobody, [formula], [])
    }
  }

  found.groups
}

fn find_repeats(formula: Formula, edit named: BitSet, edit repeated: BitSet) {
  claim every number: Int {
    repeated.has(number)
      or not (old repeated).has(number)
        and Int(named.has(number)) == Int((old named).has(number)) + mentions(formula, number)
  }

  match formula {
    :member(number) => if not named.add(number) { repeated.add(number) }
    :threshold(_, parts) => for at, part in parts {
      invariant every number: Int {
        repeated.has(number)
          or not (old repeated).has(number)
            and Int(named.has(number))
              == Int((old named).has(number)) + mentions_in(parts[..at], number)
      }

      find_repeats(part, edit named, edit repeated)
    }
  }
}

// `repeated` has the replicas that the formula names more than once.
type Lister { formula: Formula, max_size: Size?, repeated: BitSet }

fn Lister.has_repeats(self) -> Bool {
  claim if not result {
    every number: Int { not @repeated.has(number) }
  }

  @repeated.first_from(0) is not none
}

// With repeats, groups are trimmed and looked up as they're found.
spec fn Lister.is_tidy(self, found: Found) -> Bool {
  found.is_indexed() and every group in found.groups { is_minimal_set(@formula, group) }
}

// Records each way to add to `taken` that meets `need` of the parts, and then the later goals.
fn Lister.extend(
  self,
  taken: BitSet,
  need: Int,
  parts: [Formula],
  later: [Goal],
  edit found: Found,
  edit budget: Budget,
) fails Problem {
  proved require every group: BitSet {
    if is_within(taken, group) and meets(group, need, parts) and meets_all(group, later) {
      holds(@formula, group)
    }
  }

  proved require if @has_repeats() { @is_tidy(found) } else { is_unshared(taken, parts, later) }

  claim (old found.groups).is_prefix_of(found.groups)
  claim if succeeds {
    if @has_repeats() {
      @is_tidy(found)
    } else {
      adds_frugal(old found.groups, found.groups, taken, need, parts, later)
    }
  }

  claim if fails { fails Problem.too_many_steps(_) }
  claim terminates
  decreases work_left(parts, later)

  budget.spend()
  if parts.size < need or @must_outgrow_limit(taken, need, parts, later) { return }
  if count_met(parts, taken) >= need {
    goal = later.last() else {
      proof frugal.frugal_at_end(taken, need, parts, later)
      return @record(taken, edit found)
    }

    proof frugal.frugal_for_next_goal(taken, need, parts, later)

    // allow(deep-input): it goes at most two calls deep for each node of the caller's own rule.
    return @extend(taken, goal.need, goal.parts, later[..later.size - 1], edit found, edit budget)
  }

  rest = parts[1..]
  proof frugal.frugal_without_first(taken, need, parts, later, need - Int(holds(parts[0], taken)))

  // A part that's already met costs nothing, so there's no point in passing over it.
  if parts[0].is_met_by(taken) {
    prove every group: BitSet {
      if is_within(taken, group) { holds(parts[0], group) }
    } by {
      more_members_hold(parts[0], taken, group)
    }

    return @extend(taken, need - 1, rest, later, edit found, edit budget)
  }

  match parts[0] {
    :member(number) => {
      var more = copy taken
      more.add(number)
      proof frugal.frugal_with_member(taken, more, need, parts, later)
      @extend(more, need - 1, rest, later, edit found, edit budget)
    }
    :threshold(inner_need, inner) => {
      goals = later + [Goal { need: need - 1, parts: rest }]
      proof frugal.frugal_inside_first(taken, need, parts, later, inner_need, inner, goals)
      @extend(taken, inner_need, inner, goals, edit found, edit budget)
    }
  }

  spec with_first = found.groups
  if rest.size >= need { @extend(taken, need, rest, later, edit found, edit budget) }
  prove if not @has_repeats() {
    adds_frugal(old found.groups, found.groups, taken, need, parts, later)
  } by {
    frugal.branches_differ(old found.groups, with_first, found.groups, taken, need, parts, later)
  }
}

fn Lister.record(self, group: BitSet, edit found: Found) {
  proved require holds(@formula, group)
  proved require if @has_repeats() { @is_tidy(found) }
  claim (old found.groups).is_prefix_of(found.groups)
  claim if @has_repeats() {
    @is_tidy(found)
  } else {
    identical(found.groups, old found.groups + [group])
  }

  // Only a repeated replica can make another member needless, or lead to one group by two routes.
  if not @has_repeats() { return found.groups.push(group) }
  found.add_once(@formula.trim(group))
}

// Looking ahead like this keeps the search out of branches whose groups are all too large.
fn Lister.must_outgrow_limit(
  self,
  taken: BitSet,
  need: Int,
  parts: [Formula],
  later: [Goal],
) -> Bool {
  limit = @max_size else return false
  for_later = later.sum(goal => fewest_new(goal.need, goal.parts, @repeated))
  taken.count() + fewest_new(need, parts, @repeated) + for_later > limit
}

// Returns a lower bound on the members that meeting `need` of the parts would add to a group. A
// repeated replica doesn't count, since another part may pay for it.
fn fewest_new(need: Int, parts: [Formula], repeated: BitSet) -> Int {
  if need <= 0 { return 0 }
  var counts = List<Int>()
  for part in parts {
    counts.push(match part {
      :member(number) => Int(not repeated.has(number))
      :threshold(inner_need, inner) => fewest_new(inner_need, inner, repeated)
    })
  }

  counts.sort()
  counts.first_items(need).sum()
}
