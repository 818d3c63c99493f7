// Runs rules that miss each other through a built program, with the default `max_steps`, which is
// too slow for a test. Each of them has too many groups for the search to reach its pair.

import quorum { Miss, Problem, Rule, Setup, majority, replicas }
import ../tests/fixtures { numbered, tree, usual_setup }

// Prints the time, and panics if the rules get a plan or an untrue pair.
fn refusal(reads: Rule, writes: Rule, max_group_size: Size?) -> Problem {
  setup = usual_setup(reads, writes, max_group_size: max_group_size)
  start = Clock.monotonic()
  _ = quorum.tune(setup) catch problem {
    Console.print("refused in {Clock.monotonic() - start}: {problem}")
    if problem is :groups_miss(miss) and not is_true(miss, setup) { panic("the pair is untrue") }
    return problem
  }

  panic("rules that miss each other got a plan")
}

fn is_true(miss: Miss, setup: Setup) -> Bool {
  setup.reads.is_met_by(miss.read_group)
    and setup.writes.is_met_by(miss.write_group)
    and not miss.read_group.any(name => miss.write_group.has(name))
}

fn check_pair(problem: Problem, read_group: [Text]) {
  if not (problem is :groups_miss(miss) and miss.read_group == read_group) {
    panic("there's no pair with the expected read group")
  }
}

fn check_out_of_steps(problem: Problem) {
  if problem is not :too_many_steps(_) { panic("the steps didn't run out") }
}

fn main() {
  (whole, extras) = (tree(1, 6), numbered(7, "x"))
  check_pair(refusal(:any_of([whole, :replica("t1")]), whole, 6), ["t1"])
  check_pair(refusal(:any_of([whole, :all_of(replicas(extras))]), whole, 6), extras)
  check_out_of_steps(refusal(:any_of([whole, :all_of(replicas(["t1"] + extras))]), whole, 6))

  most = majority(replicas(numbered(25)))
  check_pair(refusal(:any_of([most, :replica("x")]), most, 1), ["x"])
  check_out_of_steps(refusal(:any_of([most, :replica("x")]), most, none))
}
