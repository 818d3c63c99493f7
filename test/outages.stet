// Prepares 40 outages of five zones of seven in a built program, where each side has 428,750
// groups, and prints the times. To measure the memory with no outages, pass `none`.

import quorum { Replica, Setup, majority, outages_up_to, replicas }

fn main() {
  zones = List.filled_by(5, zone => List.filled_by(7, i => "z{zone}n{i}"))
  rule = majority(zones.map(zone => majority(replicas(zone))))
  members = rule.names().map(name => Replica { name, capacity: 1000 })
  var setup = Setup { replicas: members, reads: rule, writes: rule, read_share: 0.9 }
  if Env.args().is_empty() { setup.outages = outages_up_to(1, rule.names()) + zones }

  start = Clock.monotonic()
  plan = quorum.tune(setup)
  tuned = Clock.monotonic()
  overview = plan.overview()
  Console.print("tuned in {tuned - start}, and the overview took {Clock.monotonic() - tuned}")

  if overview.map(entry => entry.replicas) != setup.outages { panic("the outages differ") }
  for entry in overview {
    :max_requests(requests) = entry.outlook else panic("{entry.replicas} is set aside")
    expected = if entry.replicas.size == 1 { 2833.0 } else { 2333.0 }
    if requests.round() != expected { panic("{entry.replicas} serves {requests}, not {expected}") }
  }
}
