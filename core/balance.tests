import random

const replica_count = 8

type Case {
  read_groups: List<BitSet>,
  write_groups: List<BitSet>,
  read_costs: List<F64>,
  write_costs: List<F64>,
}

// Capacities run from 1 up to 10 ^ digits, evenly by their logarithms.
fn random_case(edit rng: random.Rng, digits: F64) -> Case {
  share = if rng.chance(0.5) { rng.float() } else { [0.0, 1e-12, 0.5, 0.999999, 1.0][rng.below(5)] }
  Case {
    read_groups: random_groups(edit rng),
    write_groups: random_groups(edit rng),
    read_costs: List.filled_by(replica_count, _ => share / 10.0.pow(digits * rng.float()).round()),
    write_costs: List.filled_by(
      replica_count,
      _ => (1.0 - share) / 10.0.pow(digits * rng.float()).round(),
    ),
  }
}

fn random_groups(edit rng: random.Rng) -> List<BitSet> {
  List.filled_by(rng.between(1, 30), _ => {
    BitSet.of(List.filled_by(rng.between(1, 6), _ => Size(rng.below(replica_count))))
  })
}

fn Case.reads(self) -> Demand {
  Demand { groups: @read_groups, costs: @read_costs, excluded: BitSet.new() }
}

fn Case.writes(self) -> Demand {
  Demand { groups: @write_groups, costs: @write_costs, excluded: BitSet.new() }
}

fn Case.peak(self, reads: [Weight], writes: [Weight]) -> F64 {
  var peak = 0.0
  for i in 0..replica_count {
    load = @read_costs[i] * part_with(i, @read_groups, reads)
      + @write_costs[i] * part_with(i, @write_groups, writes)
    peak = max(peak, load)
  }

  peak
}

fn part_with(replica: Size, groups: [BitSet], weights: [Weight]) -> F64 {
  var part = 0.0, total = 0.0
  for weight in weights {
    total += weight.amount
    if groups[weight.group].has(replica) { part += weight.amount }
  }

  part / total
}

test "the weights come within a millionth of the bound, however far apart the capacities are" {
  digits = each(0.0, 0.5, 3.0, 6.0, 9.0, 12.0, 18.0)
  var rng = random.new(1)
  for _ in 0..1000 {
    case = random_case(edit rng, digits)
    found = balance(case.reads(), case.writes())
    peak = case.peak(found.reads, found.writes)
    expect found.lower_bound <= peak <= found.lower_bound * 1.000001
  }
}

test "no weights beat the bound, whatever prices it came from" (seed: u32) {
  var rng = random.new(seed)
  case = random_case(edit rng, 1.0)
  bound = lower_bound(case.reads(), case.writes(), List.filled_by(replica_count, _ => rng.float()))
  best = balance(case.reads(), case.writes())
  expect bound <= case.peak(best.reads, best.writes)
}
