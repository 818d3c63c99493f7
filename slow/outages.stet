// Prepares each single and each zone of a large rule, which takes half a minute after `stet build`.
// To compare its memory with that of no outages, pass `none`.

import quorum { outages_up_to }
import ../tests/fixtures { five_zones }
import ../tests/large_outages { check_outages }

fn main() {
  singles = outages_up_to(1, five_zones.flat_map(zone => zone))
  check_outages(if Env.args().is_empty() { singles + five_zones } else { [] })
}
