// Prepares a few outages of a large rule in a built program. slow/outages.stet prepares all 40.

import ../tests/five_zones { check_outages, zones }

fn main() { check_outages([["z0n0"], ["z4n6"], zones()[2]]) }
