import ../tests/counts { count_draws }
import ./balance { Weight }

// Each group is one replica. A draw doesn't look at the rule or the costs.
fn menu_of(take capacities: List<Int>) -> Menu {
  Menu {
    rule: :any_of([]),
    formula: :threshold(1, List.filled_by(capacities.size, at => :member(at))),
    groups: List.filled_by(capacities.size, at => BitSet.of([at])),
    capacities: Capacities(capacities),
    costs: [],
  }
}

// Only the first group is favored. With 32 groups a draw makes two guesses, so both guessing and
// listing have their turn.
fn draw_one_of_32(menu: Menu, down: BitSet, edit rng: random.Rng) -> Size? {
  menu.draw(Odds(32, [Weight { group: 0, amount: 1.0 }]), :avoiding(down), edit rng)
}

test "when the favored groups are down, the others that are up are equally likely if equally fast" {
  menu = menu_of(List.filled(32, each(1, Int.max_value())))
  down = BitSet.new().complement(24)
  var rng = random.new(1)
  counts = count_draws(8000, () => draw_one_of_32(menu, down, edit rng) else -1)
  expect counts.size == 8 and counts.all((at, count) => at >= 24 and 850 < count < 1150)
  expect draw_one_of_32(menu, BitSet.new().complement(32), edit rng) is none
}

// The groups that are up have weights of 1, 2, 3 and 4, in sevens. Those that are down have 5.
test "guessed and listed draws both go by capacity" {
  unit = each(1, Int.max_value() / 5)
  menu = menu_of(List.filled_by(32, at => unit * if at < 4 { 5 } else { 1 + at % 4 }))
  down = BitSet.new().complement(4)
  var rng = random.new(1)
  counts = count_draws(10_000, () => (draw_one_of_32(menu, down, edit rng) else -1) % 4)
  expect counts.size == 4
  expect List.filled_by(4, at => ((counts.get(at) else 0) + 125) / 250) == [4, 8, 12, 16]
}

// Returns how many of 10,000 draws each of five groups gets, to the nearest thousand.
fn tenths_among(positions: [Size]) -> List<Int> {
  odds = Odds(5, [
    Weight { group: 0, amount: 5.0 },
    Weight { group: 2, amount: 4.0 },
    Weight { group: 3, amount: 1.0 },
  ])

  (menu, offered, kept) = (menu_of([1, 1, 2, 3, 4]), BitSet.of(positions), BitSet.new())
  var rng = random.new(1)
  counts = count_draws(10_000, () => menu.draw(odds, :among(offered, kept), edit rng) else -1)
  List.filled_by(5, at => ((counts.get(at) else 0) + 500) / 1000)
}

test "a draw among some groups keeps their proportions, or goes by capacity if all have zero" {
  expect tenths_among([1, 2, 3]) == [0, 0, 8, 2, 0]
  expect tenths_among([1, 4]) == [0, 2, 0, 0, 8]
}
