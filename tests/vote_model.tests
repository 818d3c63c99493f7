// Generated rules that only count votes, against a model that adds up the votes of every set.

import quorum { Problem, Rule, Setup, Side, find_miss, replicas, tune }
import random
import ./fixtures { even_setup, tree }
import ./generated { Sketch }
import ./model { all_groups, is_minimal_pair, names }
import ./systems { dual }

// The numbers are folded into range. A few rules need no votes, or more than there are.
data Election { weights: [u8; 6], most: u8, need: u8 }

fn Election.votes(self, at: Int) -> Int { Int(@weights[at]) % (2 + Int(@most) % 12) }

fn Election.needed(self) -> Int { Int(@need) % (@votes_of(names) + 2) }

fn Election.votes_of(self, group: [Text]) -> Int {
  List.filled_by(names.size, at => if group.has(names[at]) { @votes(at) } else { 0 }).sum()
}

fn Election.is_won_by(self, group: [Text]) -> Bool { @votes_of(group) >= @needed() }

fn Election.groups(self, limit: Size?) -> List<List<Text>> {
  all_groups()
    .filter(group => {
      group.size <= (limit else names.size)
        and @is_won_by(group)
        and group.all(dropped => not @is_won_by(group.filter(name => name != dropped)))
    })
    .sorted()
}

fn Election.can_miss(self, rival: Election) -> Bool {
  all_groups().any(group => {
    @is_won_by(group) and rival.is_won_by(names.filter(name => not group.has(name)))
  })
}

// Returns the rule in a random order, with each replica's votes either together or scattered.
fn Election.rule(self, edit rng: random.Rng) -> Rule {
  var runs = List.filled_by(names.size, at => List.filled(@votes(at), Rule.replica(names[at])))
  rng.shuffle(edit runs)
  var parts = runs.flat_map(run => run)
  if rng.chance(0.5) { rng.shuffle(edit parts) }
  :at_least(@needed(), parts)
}

type Outcome = groups(List<List<List<Text>>>) | pair | refused(Problem)

fn listed(rule: Rule, limit: Size?, max_steps: Size) -> Outcome {
  groups = rule.minimal_groups(limit, max_steps) catch problem { return :refused(problem) }
  :groups([groups.map(group => group.sorted()).sorted()])
}

fn tuned(setup: Setup) -> Outcome {
  plan = tune(setup) catch problem {
    :groups_miss(miss) = problem else return :refused(problem)
    expect is_minimal_pair(miss, setup)
    return :pair
  }

  :groups(Side.all.map(side => plan.groups(side).map(group => group.members).sorted()))
}

fn setup_of(reads: Rule, writes: Rule, max_group_size: Size?, max_steps: Size) -> Setup {
  everyone = even_setup(:all_of(replicas(names)), :all_of([]))
  Setup { ..everyone, reads, writes, max_group_size, max_steps }
}

test "in any order, listing votes takes only a few steps for each group" (
  election: Election,
  seed: u32,
) {
  var rng = random.new(seed)
  limit: Size? = each(none, some(0), some(1), some(2), some(3), some(4))
  groups = election.groups(limit)
  expect listed(election.rule(edit rng), limit, groups.size * (names.size + 2)) == :groups([groups])
}

test "however few steps there are, the order of the votes doesn't decide the list" (
  election: Election,
  seed: u32,
) {
  var rng = random.new(seed)
  (one, other) = (election.rule(edit rng), election.rule(edit rng))
  limit: Size? = each(none, some(2), some(3))
  for max_steps in 0..80 {
    expect listed(one, limit, max_steps) == listed(other, limit, max_steps)
  }
}

test "two rules of votes get a pair exactly when they can miss, and else what listing them gives" (
  reads: Election,
  writes: Election,
  seed: u32,
) {
  var rng = random.new(seed)
  (read_rule, write_rule) = (reads.rule(edit rng), writes.rule(edit rng))
  (limit, max_steps) = (each(none, some(Size(3))), each(Size(0), 10, 30, 1000))
  outcome = tuned(setup_of(read_rule, write_rule, limit, max_steps))
  expect (find_miss(read_rule, write_rule, max_steps) is not none) == reads.can_miss(writes)
  if reads.can_miss(writes) {
    expect outcome == :pair
    return
  }

  for (side, election) in [(Side.read, reads), (Side.write, writes)] {
    if election.groups(limit).is_empty() {
      expect outcome == :refused(:no_groups(side))
      return
    }

    if listed(election.rule(edit rng), limit, max_steps) is :refused(problem) {
      expect outcome == :refused(problem)
      return
    }
  }

  expect outcome == :groups([reads.groups(limit), writes.groups(limit)])
}

test "votes that can be listed are checked against a nested rule, in any order and on either side" (
  election: Election,
  sketch: Sketch,
  seed: u32,
) {
  var rng = random.new(seed)
  votes = election.rule(edit rng)
  nested = each(sketch.rule(), Rule.all_of([dual(votes), sketch.rule()]))
  can_miss = election.groups(none)
    .any(group => { nested.is_met_by(names.filter(name => not group.has(name))) })

  max_steps = election.groups(none).size * (names.size + 2)
  (reads, writes) = each((votes, nested), (nested, votes))
  found = find_miss(reads, writes, max_steps)
  expect (found is not none) == can_miss
  if found is some(miss) { expect is_minimal_pair(miss, even_setup(reads, writes)) }
}

test "votes needn't be laid out like a nested rule that only a size limit makes small" {
  reads: Rule = :at_least(2, [tree(1, 6), :replica("a"), :replica("b")])
  writes: Rule = :all_of(replicas(each(["c", "a", "b"], ["a", "b", "c"])))
  plan = tune(Setup { ..even_setup(reads, writes), max_group_size: 3, max_steps: 10_000 })
  expect plan.groups(:read).map(group => group.members) == [["a", "b"]]
}
