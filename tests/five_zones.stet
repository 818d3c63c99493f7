// A majority of five zones' majorities of seven, where each side has 428,750 groups. The scripts
// for outages use this.

import quorum { Replica, Setup, majority, replicas }

pub fn zones() -> List<List<Text>> {
  List.filled_by(5, zone => List.filled_by(7, i => "z{zone}n{i}"))
}

// Prepares these outages, each of one replica or one zone, and prints the times. It panics if the
// overview is wrong.
pub fn check_outages(outages: [List<Text>]) {
  rule = majority(zones().map(zone => majority(replicas(zone))))
  members = rule.names().map(name => Replica { name, capacity: 1000 })
  setup = Setup { replicas: members, reads: rule, writes: rule, read_share: 0.9, outages }

  start = Clock.monotonic()
  plan = quorum.tune(setup)
  tuned = Clock.monotonic()
  overview = plan.overview()
  Console.print("tuned in {tuned - start}, and the overview took {Clock.monotonic() - tuned}")

  if overview.map(entry => entry.replicas) != outages { panic("the outages differ") }
  for entry in overview {
    :max_requests(requests) = entry.outlook else panic("{entry.replicas} is set aside")
    expected = if entry.replicas.size == 1 { 2833.0 } else { 2333.0 }
    if requests.round() != expected { panic("{entry.replicas} serves {requests}, not {expected}") }
  }
}
