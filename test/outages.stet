// Prepares a few outages of a large rule in a built program. slow/outages.stet prepares all 40.

import ../tests/fixtures { five_zones }
import ../tests/large_outages { check_outages }

fn main() { check_outages([["a1"], ["e7"], five_zones[2]]) }
