// A program that uses the package. Three regions have three replicas each, and a request needs two
// replicas in each of two regions.

import quorum { Replica, Report, Rule, Setup, majority, replicas }
import random

fn three_regions() -> Setup {
  regions = [("east", 3000), ("west", 2000), ("north", 1500)]
  var members = List<Replica>(), parts = List<Rule>()
  for (region, capacity) in regions {
    names = List.filled_by(3, i => "{region}{i + 1}")
    for name in names {
      members.push(Replica { name, capacity, write_capacity: capacity / 2 })
    }

    parts.push(majority(replicas(names)))
  }

  Setup { replicas: members, reads: majority(parts), writes: majority(parts), read_share: 0.8 }
}

fn print_report(title: Str, report: Report) {
  improvement = (100.0 * report.possible_improvement()).to_fixed(1)
  Console.print("{title}: up to {report.max_requests().to_fixed(1)} requests a second")
  Console.print("  other probabilities could lower the peak load by at most {improvement}%")
}

fn main() {
  var plan = quorum.tune(three_regions()), rng = random.new(7)
  for side in quorum.Side.all {
    groups = plan.groups(side)
    Console.print("Of {groups.size} {side.name} groups, these are used:")
    for group in groups.filter(group => group.probability > 0) {
      Console.print("  {F64(group.probability).to_fixed(3)}  {group.members.join(" ")}")
    }
  }

  print_report("All up", plan.report())

  down: List<Text> = ["east1"]
  Console.print("A write without east1 goes to {plan.draw(:write, down, edit rng).join(" ")}")
  print_report("east1 down", plan.report(down))
  plan.retune(down)
  print_report("east1 down, retuned", plan.report(down))

  // Any four of the nine are enough for a read here, which is too few.
  setup = three_regions()
  careless = Setup { ..setup, reads: :at_least(4, replicas(setup.reads.names())) }
  _ = quorum.tune(careless) catch problem {
    Console.print("Reading from any four is refused: {problem}")
    return
  }
}
