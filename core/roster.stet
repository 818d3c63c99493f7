// Translates between the names that callers use and the numbers that the searches use.

import bitset { BitSet }
import ../quorum { Problem, Rule, satisfies }
import ./compiled { Compiled }
import ./formula { Formula, holds }
import ./sizes { is_below, size_below }

// A replica's number is its position in `names`.
pub type Roster { pub readonly names: List<Text>, numbers: Map<Text, Size> }
  claim every number, name in @names { @numbers.get(name) == number }
  claim every name, number in @numbers { number < @names.size and @names[number] == name }

pub fn Roster.new(names: [Text]) -> Roster fails Problem {
  claim if succeeds { result.names == names } else { fails Problem.repeated_replica(_) }

  var numbers = Map<Text, Size>()
  for at, name in names {
    if numbers.has(name) { fail :repeated_replica(name) }
    numbers[name] = at
  }

  Roster { names, numbers }
}

// Adds those of the names that are new. No replica's number changes, so a set means what it did.
pub fn Roster.including(self, names: [Text]) -> Roster fails Problem {
  claim if succeeds { @names.is_prefix_of(result.names) } else { fails Problem.repeated_replica(_) }

  Roster(@names + names.filter(name => not @numbers.has(name)))
}

// The set and the group have the same replicas of this roster.
pub spec fn Roster.agree(self, set: BitSet, group: [Text]) -> Bool {
  every number, name in @names { set.has(number) == group.has(name) }
}

// The group names each of the set's replicas once, and nothing else.
pub spec fn Roster.spells(self, set: BitSet, group: [Text]) -> Bool {
  @agree(set, group)
    and (every name in group { @names.has(name) })
    and group.all_distinct(name => name)
    and group.size == size_below(set, @names.size)
}

// The formula and the rule accept the same groups.
pub spec fn Roster.translates(self, rule: Rule, formula: Formula) -> Bool {
  every set: BitSet {
    every group: List<Text> {
      if @agree(set, group) { holds(formula, set) == satisfies(group, rule) }
    }
  }
}

pub spec fn Roster.compiles(self, rule: Rule, compiled: Compiled) -> Bool {
  @translates(rule, compiled.formula) and compiled.width == @names.size
}

pub fn Roster.compile(self, rule: Rule) -> Compiled fails Problem {
  claim if succeeds { @compiles(rule, result) } else { fails Problem.unknown_replica(_) }

  Compiled(@formula_of(rule), @names.size)
}

pub fn Roster.formula_of(self, rule: Rule) -> Formula fails Problem {
  claim if succeeds { @translates(rule, result) } else { fails Problem.unknown_replica(_) }

  match rule {
    :replica(name) => :member(@numbers.get(name) else fail :unknown_replica(name))
    :all_of(parts) => :threshold(parts.size, @formulas_of(parts))
    :any_of(parts) => :threshold(1, @formulas_of(parts))
    :at_least(need, parts) => :threshold(need, @formulas_of(parts))
  }
}

fn Roster.formulas_of(self, rules: [Rule]) -> List<Formula> fails Problem {
  claim if fails { fails Problem.unknown_replica(_) }
  claim if succeeds {
    result.size == rules.size and every set: BitSet {
      every group: List<Text> {
        if @agree(set, group) {
          result.count(part => holds(part, set)) == rules.count(rule => satisfies(group, rule))
        }
      }
    }
  }

  var formulas = List<Formula>()
  for rule in rules { formulas.push(@formula_of(rule)) }

  formulas
}

// Returns the members' names, in the roster's order.
pub fn Roster.names_of(self, set: BitSet) -> List<Text> {
  claim never panics
  claim terminates
  claim @spells(set, result)

  var group = List<Text>()
  for at, name in @names {
    invariant every number, known in @names {
      group.has(known) == (number < at and set.has(number))
    }

    if set.has(at) { group.push(name) }
  }

  group
}

// An unknown name is refused, since a misspelled one would leave a dead replica in the draw.
pub fn Roster.set_of(self, group: [Text]) -> BitSet fails Problem {
  claim fails == any name in group { not @names.has(name) }
  claim if fails problem {
    problem is :unknown_replica(name) and group.has(name) and not @names.has(name)
  }

  claim if succeeds { @agree(result, group) and is_below(result, @names.size) }

  var set = BitSet.new()
  for at, name in group {
    invariant @agree(set, group[..at]) and is_below(set, @names.size)

    set.add(@numbers.get(name) else fail :unknown_replica(name))
  }

  set
}

// Returns the set of the group's members that are on the roster. Only proofs use it, to carry what
// holds of every set over to every group.
pub fn Roster.known(self, group: [Text]) -> BitSet {
  claim never panics
  claim terminates
  claim @agree(result, group)
  claim every number: Int {
    if result.has(number) { 0 <= number < @names.size }
  }

  var set = BitSet.new()
  for at, name in @names {
    invariant every number: Int {
      set.has(number) == (0 <= number < at and group.has(@names[number]))
    }

    if group.has(name) { set.add(at) }
  }

  set
}
