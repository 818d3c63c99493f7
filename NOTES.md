# Notes

## Rules that must always hold
1. A group that I draw or redraw satisfies its rule.
2. A group that I draw or redraw has no member that I marked as down.
3. A read never misses a write. Rules that allow it never give a plan, whatever the size limit.
   - If `minimal_groups` can list one side within my size limit and `max_steps`, and one of those groups misses a group of the other side, of any size, I'm given a pair. Only where no such group misses may I get `:too_many_steps` instead.
   - A pair that I'm given is true: each group satisfies its rule, and they share no member. Both are minimal.
4. Each side's probabilities add up to exactly one, whoever is down.
5. I'm never told that a side has no quorum while the replicas that are up satisfy its rule, or that only groups over the size limit are up while one within it is.
6. The list has every minimal group within the size limit, once, and nothing else.
7. The reported loads are what the draws cause, also when every group that's up has zero, and no choice of probabilities beats the reported bound.
8. In a prepared outage, draws serve as many requests as retuning for it would, to within a millionth. After a retune, the prepared outage includes the replicas that I retuned for.
9. A newly tuned plan can draw a read and a write in every outage that I named.
10. If no member of the group that I drew is down, a redraw gives it back.
11. A redraw never tunes, and changes nothing in the plan.
12. Reordering a rule that only counts votes changes neither its groups nor whether I get them, with one exception. Against a nested rule, the order of votes that are too many to list may still decide whether the check for a miss finishes.
13. Where the rules only count the votes of up to a few thousand replicas, a refusal for too many steps comes within 10 s and 300 MB, with the default steps. The rules' own size counts, so that memory holds about a million votes a side.
14. A program that uses any of the package's calls can be proved and released.

## Other rules
- If both rules only count votes, the check for a miss always gives its answer, whatever `max_steps` is. If just one does, it gives its answer whenever all of that rule's groups, of any size, can be listed.
- The size limit is the most members in a group, and is off by default. The length of the list is bounded by a separate option, `max_steps`.
- A draw never goes over the size limit. If only larger groups are up, its failure offers one of them.
- Two write groups needn't overlap. `find_miss(writes, writes)` checks it for a protocol that needs it.
- A draw never tunes. In an outage that wasn't prepared, it's up to the caller to `retune`.
- A redraw keeps the members that are up, and has one stand-in for each that's down, if that can make a listed group. Otherwise it adds the fewest stand-ins that complete a listed group. If the members that are up wouldn't then all fit in the size limit, it gives just that listed group. So unlike a draw, a redraw may have members to spare.
- A redraw's result is more likely when several listed groups lead to it.
- The listed groups that a redraw could use keep the proportions that a draw with the same replicas down starts from. If all have zero, each is picked in proportion to the capacity of its slowest stand-in, or equally if they need none.
- A redraw takes any group, drawn or not. One that satisfies the rule and has nobody down comes back whole, even if it has members to spare or is over the size limit. One that doesn't satisfy the rule gets the stand-ins that it needs. Any other failure than an unknown name is the one that a draw would give.
- The order and repeats of a redraw's names don't matter, and its answer is in the order of the setup's replicas. An unknown name in the group is refused before one among those that are down.
- The order and repeats of an outage's names don't matter. Outages with the same replicas count as one, at the first's place, and an empty one is ignored.
- A setup is refused if an outage leaves a side with no listed group. The refusal holds the first such outage, in the order of the setup's replicas, the side (reads, if both) and the reason that a draw would give.
- Outages are only looked at once the rest of the setup has passed. An unknown name in any of them is refused before one that can't be survived.
- An outage fits when all of its replicas are down. Draws, redraws, reports and listings start from the probabilities of the fitting outage with the most replicas, the first listed on a tie, or the main ones if none fits.
- Listing groups with some replicas down only fails for an unknown name, and not because too many are down.
- A retune prepares each of the setup's outages afresh, with the replicas that it's for added. Those count towards whether it fits and towards its size, once each. One that can't then be survived is set aside: it never fits, and doesn't make the retune fail.
- The overview has each outage's own replicas, in the setup's order, even if a retune has made two outages alike. It tunes nothing.
- The memory that an outage keeps doesn't grow with the number of listed groups.
- Every outage of 1 to k of some names is none at all if k is 0 or less.
- The bound covers only the listed groups, so `possible_improvement()` can be zero when raising the size limit would lower the load.
- Nesting has no limit. README.md warns of what a very deep rule costs.
- When some replicas are down, the groups that are up keep their tuned proportions. If all of those have a probability of zero, each listed group that's up is picked in proportion to the capacity of its slowest member. Writes go by the write capacity, in a redraw too. The listings don't show those chances, but a report does.
- A name that isn't one of the replicas is refused, in a rule, an outage, a group to redraw or a list of those that are down. Names are compared exactly.
- A replica that no rule names is allowed, and has no load.
- A replica that's named twice in an `at_least` counts twice, which gives weighted votes.
- A rule only counts votes if it's one `at_least`, `all_of` or `any_of` whose parts are all replicas, or has such a rule as its only part and needs it. Its groups are listed with the replicas that have the most votes first, and otherwise in the rule's order.
- `all_of([])` and `at_least(0, …)` are met by any group, and `any_of([])` by none. They're only refused if that makes a whole side miss the other, or have no groups.
- Capacities are whole numbers from 1 up.
- Only the peak load is minimized. So if `read_share` is 0 or 1, the side with no traffic may have any valid probabilities.
- A replica that's over 10^12 times slower than the plan needs gets no traffic from tuning, and a probability below a millionth is rounded down.
- `report` and `retune` need a listed group to be up on both sides, and `draw` and `redraw` only on their own. If neither side has one, the failure is about the reads.
- The same setup always gives the same plan.
