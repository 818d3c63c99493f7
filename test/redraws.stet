// Redraws groups of large rules in a built program, prints the times, and fails if a redraw is
// wrong.

import quorum { Rule, majority, replicas }
import random
import ../tests/fixtures { five_zones, majorities, numbered, usual_setup }

// Each of these rules has a stand-in for any one or two members that are down.
fn measure(title: Str, rule: Rule) {
  plan = quorum.tune(usual_setup(rule))
  var rng = random.new(1)
  for lost in 0..=2 {
    start = Clock.monotonic()
    for _ in 0..20 {
      group = plan.draw(:read, [], edit rng)
      down = rng.sample(group, Size(lost))
      redrawn = plan.redraw(:read, group, down, edit rng)
      is_swap =
        redrawn.size == group.size and group.all(name => redrawn.has(name) != down.has(name))
      if not (is_swap and rule.is_met_by(redrawn)) { panic("{group} less {down} gave {redrawn}") }
    }

    Console.print("{title}, {lost} down: a redraw takes {(Clock.monotonic() - start) / 20}")
  }
}

fn main() {
  for count in [9, 15, 23] {
    measure("a majority of {count}", majority(replicas(numbered(count))))
  }

  measure("five zones of seven", majority(majorities(five_zones)))
}
