import ../tests/generated { Sketch }
import ../tests/model { all_groups, is_minimal, names }

test "a formula accepts the same groups as its rule" (sketch: Sketch) {
  roster = Roster(names)
  rule = sketch.rule()
  formula = roster.formula_of(rule)
  for group in all_groups() {
    set = roster.set_of(group)
    expect roster.names_of(set) == group
    expect formula.is_met_by(set) == rule.is_met_by(group)
    if rule.is_met_by(group) { expect is_minimal(roster.names_of(formula.trim(set)), rule) }
  }
}

test "names have to be known, and listed once" {
  expect Roster(["a", "b", "a"]) fails :repeated_replica("a")
  expect Roster(names).formula_of(:any_of([:replica("z")])) fails :unknown_replica("z")
  expect Roster(names).set_of(["a", "A"]) fails :unknown_replica("A")
}
