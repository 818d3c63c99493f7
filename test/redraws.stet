// Redraws groups of large rules in a built program, prints the times, and fails if a redraw is
// wrong.

import quorum { Replica, Rule, Setup, majority, replicas }
import random
import ../tests/five_zones { zones }

// Each of these rules has a stand-in for any one or two members that are down.
fn measure(title: Str, rule: Rule) {
  members = rule.names().map(name => Replica { name, capacity: 1000 })
  plan = quorum.tune(Setup { replicas: members, reads: rule, writes: rule, read_share: 0.9 })
  var rng = random.new(1)
  for lost in 0..=2 {
    start = Clock.monotonic()
    for _ in 0..20 {
      group = plan.draw(:read, [], edit rng)
      down = rng.sample(group, Size(lost))
      redrawn = plan.redraw(:read, group, down, edit rng)
      is_swap =
        redrawn.size == group.size and group.all(name => redrawn.has(name) != down.has(name))
      if not (is_swap and rule.is_met_by(redrawn)) { panic("{group} less {down} gave {redrawn}") }
    }

    Console.print("{title}, {lost} down: a redraw takes {(Clock.monotonic() - start) / 20}")
  }
}

fn main() {
  for count in [9, 15, 23] {
    measure("a majority of {count}", majority(replicas(List.filled_by(count, i => "n{i}"))))
  }

  measure("five zones of seven", majority(zones().map(zone => majority(replicas(zone)))))
}
