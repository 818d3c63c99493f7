// The check that test/outages.stet and slow/outages.stet share, of five zones of seven.

import quorum { majority }
import ./fixtures { five_zones, majorities, usual_setup }

// Prepares these outages, each of one replica or one zone, and prints the times. It panics if the
// overview is wrong.
pub fn check_outages(outages: [List<Text>]) {
  setup = usual_setup(majority(majorities(five_zones)), outages: outages)
  start = Clock.monotonic()
  plan = quorum.tune(setup)
  tuned = Clock.monotonic()
  overview = plan.overview()
  Console.print("tuned in {tuned - start}, and the overview took {Clock.monotonic() - tuned}")

  if overview.map(entry => entry.replicas) != outages { panic("the outages differ") }
  for entry in overview {
    :max_requests(requests) = entry.outlook else panic("{entry.replicas} is set aside")
    expected = if entry.replicas.size == 1 { 2833.0 } else { 2333.0 }
    if requests.round() != expected { panic("{entry.replicas} serves {requests}, not {expected}") }
  }
}
