// Lists the minimal groups of a formula.

import bitset { BitSet }
import ../quorum { Problem }
import ./compiled { Compiled }
import ./formula {
  Formula, count_met, holds, is_minimal_set, is_within, mentions, more_members_hold,
}
import ./findings { Found, are_distinct, has_same }
import ./frugal { adds_frugal }
import ./ranking { Ranking }
import ./search { Budget, Goal, Passed, meets, meets_all, meets_none, mentions_in, work_left }
import ./sizes { fewest_to_finish, fits, is_below, is_size_of, shares_only, size_below }

// The list has each minimal group that's within the limit, once, and nothing else.
pub spec fn is_listing(groups: [BitSet], formula: Formula, width: Size, limit: Size?) -> Bool {
  are_distinct(groups)
    and (every group in groups { is_minimal_set(formula, group) and fits(group, width, limit) })
    and every group: BitSet {
      if is_wanted(group, formula, width, limit) { has_same(groups, group) }
    }
}

pub spec fn is_wanted(group: BitSet, formula: Formula, width: Size, limit: Size?) -> Bool {
  is_minimal_set(formula, group) and is_below(group, width) and fits(group, width, limit)
}

// Any sufficient group within the limit has a listed one inside it.
pub proof fn listing_covers(
  groups: [BitSet],
  formula: Formula,
  width: Size,
  limit: Size?,
  set: BitSet,
) {
  require is_listing(groups, formula, width, limit)
  require holds(formula, set), is_below(set, width), fits(set, width, limit)
  claim any group in groups { is_within(group, set) }
  decreases size_below(set, width)

  prove every smaller: BitSet {
    if is_within(smaller, set) and holds(formula, smaller) and not is_within(set, smaller) {
      any group in groups { is_within(group, set) }
    }
  } by {
    sizes.part_is_smaller(smaller, set, width)
    listing_covers(groups, formula, width, limit, smaller)
  }
}

pub fn list_minimal(rule: Compiled, max_size: Size?, max_steps: Size) -> List<BitSet>
    fails Problem {
  claim if succeeds { is_listing(result, rule.formula, rule.width, max_size) }
  claim if fails { fails Problem.too_many_steps(_) }

  match rule.votes {
    some(votes) => Ranking(votes).minimal_groups(max_size, max_steps)
    none => list_by_parts(rule.formula, rule.width, max_size, max_steps)
  }
}

// The general listing, which works for any formula.
fn list_by_parts(formula: Formula, width: Size, max_size: Size?, max_steps: Size) -> List<BitSet>
    fails Problem {
  claim if succeeds { is_listing(result, formula, width, max_size) }
  claim if fails { fails Problem.too_many_steps(_) }

  var named = BitSet.new(), repeated = BitSet.new()
  find_repeats(formula, edit named, edit repeated)
  lister = Lister { formula, width: proof_only(width), max_size, repeated }
  var found = Found {}, budget = Budget(max_steps)
  nobody = BitSet.new()
  proof sizes.none_has_no_size(nobody, width)
  lister.extend(nobody, 0, 1, [formula], [], :nothing, edit found, edit budget)
  prove every group in found.groups { is_minimal_set(formula, group) } by {
    if not lister.has_repeats() {
      frugal.frugal_is_minimal(formula, group, nobody, [formula], [])
    }
  }

  found.groups
}

fn find_repeats(formula: Formula, edit named: BitSet, edit repeated: BitSet) {
  claim every number: Int {
    repeated.has(number)
      or not (old repeated).has(number)
        and Int(named.has(number)) == Int((old named).has(number)) + mentions(formula, number)
  }

  match formula {
    :member(number) => if not named.add(number) { repeated.add(number) }
    :threshold(_, parts) => for at, part in parts {
      invariant every number: Int {
        repeated.has(number)
          or not (old repeated).has(number)
            and Int(named.has(number))
              == Int((old named).has(number)) + mentions_in(parts[..at], number)
      }

      find_repeats(part, edit named, edit repeated)
    }
  }
}

// `repeated` has the replicas that the formula names more than once.
type Lister { formula: Formula, width: ProofOnly<Size>, max_size: Size?, repeated: BitSet }

fn Lister.has_repeats(self) -> Bool {
  claim if not result {
    every number: Int { not @repeated.has(number) }
  }

  @repeated.first_from(0) is not none
}

// With repeats, groups are trimmed and looked up as they're found.
spec fn Lister.is_tidy(self, found: Found) -> Bool {
  (every group in found.groups { fits(group, @width, @max_size) })
    and if @has_repeats() {
      found.is_indexed() and every group in found.groups { is_minimal_set(@formula, group) }
    }
}

// The group belongs in the list, and it's in this branch of the search.
spec fn Lister.can_reach(
  self,
  group: BitSet,
  taken: BitSet,
  need: Int,
  parts: [Formula],
  later: [Goal],
) -> Bool {
  is_wanted(group, @formula, @width, @max_size)
    and is_within(taken, group)
    and meets(group, need, parts)
    and meets_all(group, later)
}

// Records each way to add to `taken` that meets `need` of the parts, and then the later goals.
// `size` is how many it has taken. It may leave out the groups that meet a `passed` part.
fn Lister.extend(
  self,
  taken: BitSet,
  size: Size,
  need: Int,
  parts: [Formula],
  later: [Goal],
  passed: Passed,
  edit found: Found,
  edit budget: Budget,
) fails Problem {
  proved require every group: BitSet {
    if is_within(taken, group) and meets(group, need, parts) and meets_all(group, later) {
      holds(@formula, group)
    }
  }

  proved require is_size_of(size, taken, @width), shares_only(@repeated, taken, parts, later)
  proved require @is_tidy(found)
  claim (old found.groups).is_prefix_of(found.groups)
  claim if succeeds { @is_tidy(found) }
  claim if succeeds and not @has_repeats() {
    adds_frugal(old found.groups, found.groups, taken, need, parts, later)
  }

  claim if succeeds {
    every group: BitSet {
      if @can_reach(group, taken, need, parts, later) and meets_none(group, passed) {
        has_same(found.groups, group)
      }
    }
  }

  claim if fails { fails Problem.too_many_steps(_) }
  claim terminates
  decreases work_left(parts, later)

  budget.spend()
  if parts.size < need or @must_outgrow_limit(taken, size, need, parts, later) { return }
  if count_met(parts, taken) >= need {
    goal = later.last() else {
      proof frugal.frugal_at_end(taken, need, parts, later)
      return @record(taken, edit found)
    }

    proof frugal.frugal_for_next_goal(taken, need, parts, later)

    // allow(deep-input): it goes at most two calls deep for each node of the caller's own rule.
    return @extend(
      taken,
      size,
      goal.need,
      goal.parts,
      later[..later.size - 1],
      passed,
      edit found,
      edit budget,
    )
  }

  rest = parts[1..]
  proof frugal.frugal_without_first(taken, need, parts, later, need - Int(holds(parts[0], taken)))

  // Any group either meets the first part or doesn't, and the search tries both.
  prove every group: BitSet {
    parts.count(part => holds(part, group))
      == Int(holds(parts[0], group)) + rest.count(part => holds(part, group))
  }

  // A part that's already met costs nothing, so there's no point in passing over it.
  if parts[0].is_met_by(taken) {
    prove every group: BitSet {
      if is_within(taken, group) { holds(parts[0], group) }
    } by {
      more_members_hold(parts[0], taken, group)
    }

    return @extend(taken, size, need - 1, rest, later, passed, edit found, edit budget)
  }

  match parts[0] {
    :member(number) => {
      var more = copy taken
      more.add(number)
      proof frugal.frugal_with_member(taken, more, need, parts, later)
      proof sizes.one_more(taken, more, number, @width)

      // Only a repeated replica can be in a part that was passed over.
      if not (@repeated.has(number) and passed.rules_out(more)) {
        @extend(more, size + 1, need - 1, rest, later, passed, edit found, edit budget)
      }
    }
    :threshold(inner_need, inner) => {
      goals = later + [Goal { need: need - 1, parts: rest }]
      proof frugal.frugal_inside_first(taken, need, parts, later, inner_need, inner, goals)
      @extend(taken, size, inner_need, inner, goals, passed, edit found, edit budget)
    }
  }

  spec with_first = found.groups
  if rest.size >= need {
    @extend(taken, size, need, rest, later, :part(parts[0], passed), edit found, edit budget)
  }

  prove if not @has_repeats() {
    adds_frugal(old found.groups, found.groups, taken, need, parts, later)
  } by {
    frugal.branches_differ(old found.groups, with_first, found.groups, taken, need, parts, later)
  }
}

fn Lister.record(self, group: BitSet, edit found: Found) {
  proved require holds(@formula, group), fits(group, @width, @max_size), @is_tidy(found)
  claim (old found.groups).is_prefix_of(found.groups) and @is_tidy(found)
  claim if not @has_repeats() { identical(found.groups, old found.groups + [group]) }
  claim every wanted: BitSet {
    if is_minimal_set(@formula, wanted) and is_within(group, wanted) {
      has_same(found.groups, wanted)
    }
  }

  // Only a repeated replica can make another member needless, or lead to one group by two routes.
  if not @has_repeats() { return found.groups.push(group) }
  found.add_once(@formula.trim(group))
}

// Looking ahead like this keeps the search out of branches whose groups are all too large.
fn Lister.must_outgrow_limit(
  self,
  taken: BitSet,
  size: Size,
  need: Int,
  parts: [Formula],
  later: [Goal],
) -> Bool {
  proved require is_size_of(size, taken, @width), shares_only(@repeated, taken, parts, later)
  claim if not result { fits(taken, @width, @max_size) }
  claim if result {
    every group: BitSet { not @can_reach(group, taken, need, parts, later) }
  }

  limit = @max_size else return false
  fewest = size + fewest_to_finish(need, parts, later, @repeated)
  prove every group: BitSet {
    if @can_reach(group, taken, need, parts, later) { fewest <= limit }
  } by {
    sizes.own_are_new(taken, parts, later, group, @repeated, @width)
  }

  fewest > limit
}
