import random

type Shape { replicas: Size, max_groups: Int, min_members: Int, max_members: Int }

const small = Shape { replicas: 8, max_groups: 30, min_members: 1, max_members: 6 }
const large = Shape { replicas: 30, max_groups: 120, min_members: 3, max_members: 14 }

type Case {
  read_groups: List<BitSet>,
  write_groups: List<BitSet>,
  read_costs: List<F64>,
  write_costs: List<F64>,
}

// Capacities run from 1 up to 10 ^ digits, evenly by their logarithms.
fn random_case(shape: Shape, edit rng: random.Rng, digits: F64) -> Case {
  share = if rng.chance(0.5) { rng.float() } else { [0.0, 1e-12, 0.5, 0.999999, 1.0][rng.below(5)] }
  Case {
    read_groups: random_groups(shape, edit rng),
    write_groups: random_groups(shape, edit rng),
    read_costs: List.filled_by(shape.replicas, _ => share / 10.0.pow(digits * rng.float()).round()),
    write_costs: List.filled_by(
      shape.replicas,
      _ => (1.0 - share) / 10.0.pow(digits * rng.float()).round(),
    ),
  }
}

fn random_groups(shape: Shape, edit rng: random.Rng) -> List<BitSet> {
  List.filled_by(rng.between(1, shape.max_groups), _ => {
    size = rng.between(shape.min_members, shape.max_members)
    BitSet.of(List.filled_by(size, _ => Size(rng.below(shape.replicas))))
  })
}

fn Case.reads(self) -> Demand {
  Demand { groups: @read_groups, costs: @read_costs, excluded: BitSet.new() }
}

fn Case.writes(self) -> Demand {
  Demand { groups: @write_groups, costs: @write_costs, excluded: BitSet.new() }
}

fn Case.peak(self, reads: [Weight], writes: [Weight]) -> F64 {
  var peak = 0.0
  for i in 0..@read_costs.size {
    load = @read_costs[i] * part_with(i, @read_groups, reads)
      + @write_costs[i] * part_with(i, @write_groups, writes)
    peak = max(peak, load)
  }

  peak
}

fn part_with(replica: Size, groups: [BitSet], weights: [Weight]) -> F64 {
  var part = 0.0, total = 0.0
  for weight in weights {
    total += weight.amount
    if groups[weight.group].has(replica) { part += weight.amount }
  }

  part / total
}

test "the weights come within a millionth of the bound, however far apart the capacities are" {
  digits = each(0.0, 0.5, 3.0, 6.0, 9.0, 12.0, 18.0)
  var rng = random.new(1)
  for _ in 0..1000 { expect random_case(small, edit rng, digits).is_solved() }
}

fn Case.is_solved(self) -> Bool {
  found = balance(@reads(), @writes())
  found.lower_bound <= @peak(found.reads, found.writes) <= found.lower_bound * 1.000001
}

// The first was spoiled by an unscaled column, and the second by uncorrected prices.
test "large cases that rounding error can spoil are solved" {
  (digits, position) = each((12.0, 3091), (15.0, 85))
  var rng = random.new(1)
  for _ in 0..position { _ = random_case(large, edit rng, digits) }
  expect random_case(large, edit rng, digits).is_solved()
}

test "no weights beat the bound, whatever prices it came from" (seed: u32) {
  var rng = random.new(seed)
  case = random_case(small, edit rng, 1.0)
  bound = lower_bound(case.reads(), case.writes(), List.filled_by(small.replicas, _ => rng.float()))
  best = balance(case.reads(), case.writes())
  expect bound <= case.peak(best.reads, best.writes)
}

test "a run that's cut short still gives usable weights and a true bound" (seed: u32) {
  var rng = random.new(seed)
  case = random_case(small, edit rng, 3.0)
  best = balance(case.reads(), case.writes())
  best_peak = case.peak(best.reads, best.writes)
  for max_pivots in 0..12 {
    found = balance_within(case.reads(), case.writes(), max_pivots)
    expect [found.reads, found.writes].all(weights => weights.any(weight => weight.amount > 0.0))
    expect 0.0 <= found.lower_bound <= best_peak
  }
}

// Each side has up to four groups for each replica, and each capacity is one of two.
fn crowded_case(seed: u32) -> Case {
  var rng = random.new(seed)
  shape = Shape { replicas: 60, max_groups: 240, min_members: 1, max_members: rng.between(2, 30) }
  Case {
    read_groups: random_groups(shape, edit rng),
    write_groups: random_groups(shape, edit rng),
    read_costs: List.filled_by(shape.replicas, _ => if rng.chance(0.5) { 0.5 } else { 0.5e-7 }),
    write_costs: List.filled_by(shape.replicas, _ => if rng.chance(0.5) { 0.5 } else { 0.5e-7 }),
  }
}

// A chain of tiny pivots once spoiled each of these.
test "many groups whose rows nearly tie are solved" {
  expect crowded_case(each(3185, 3555, 7766, 7909, 8264, 9755)).is_solved()
}

// The groups are the turns of one pattern around a ring, so nearly every row ties with another.
fn ring_case(replicas: Size, seed: u32) -> Case {
  var rng = random.new(seed)
  pattern = List.filled_by(rng.between(2, replicas / 2), _ => rng.below(replicas))
  groups =
    List.filled_by(replicas, turn => BitSet.of(pattern.map(at => Size((at + turn) % replicas))))
  step = 10.0.powi(-rng.between(3, 9))
  Case {
    read_groups: groups,
    write_groups: groups,
    read_costs: List.filled_by(replicas, _ => step.powi(rng.below(2))),
    write_costs: List.filled(replicas, 0.0),
  }
}

// These go in circles if a variable that overshoots is only put back to zero.
test "rings of fast and slow replicas are solved" {
  expect ring_case(8, each(734, 9123, 11_517, 17_238, 27_024)).is_solved()
}

test "any ring is solved" (seed: u32) { expect ring_case(each(8, 16, 45), seed).is_solved() }

// A third of the replicas are nearly too slow to be used.
fn lopsided_case(seed: u32) -> Case {
  var rng = random.new(seed)
  shape = Shape { replicas: 60, max_groups: 240, min_members: 1, max_members: 20 }
  Case {
    read_groups: random_groups(shape, edit rng),
    write_groups: random_groups(shape, edit rng),
    read_costs: List.filled_by(shape.replicas, _ => 1e-6.powi(rng.below(3))),
    write_costs: List.filled_by(shape.replicas, _ => 1e-6.powi(rng.below(3))),
  }
}

test "very slow replicas don't multiply the pivots" {
  case = lopsided_case(each(24, 58, 76, 91, 161, 177, 549, 953))
  found = balance_within(case.reads(), case.writes(), 10 * case.read_costs.size)
  expect case.peak(found.reads, found.writes) <= found.lower_bound * 1.000001
}
