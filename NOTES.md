# Notes

## Rules that must always hold
1. A group that I draw or redraw satisfies its rule, and has no member that I marked as down.
2. A read never misses a write. Rules that allow it never give a plan, whatever the size limit.
   - If `minimal_groups` can list one side within my size limit and `max_steps`, and one of those groups misses a group of the other side, of any size, I'm given a pair. Only where no such group misses may I get `:too_many_steps` instead.
   - A pair that I'm given is true: each group satisfies its rule, and they share no member. Both are minimal.
3. Each side's probabilities add up to exactly one, whoever is down.
4. I'm never told that a side has no quorum while the replicas that are up satisfy its rule, or that only groups over the size limit are up while one within it is.
5. The list has every minimal group within the size limit, once, and nothing else.
6. The reported loads are what the draws cause, also when every group that's up has zero, and no choice of probabilities beats the reported bound.
7. A newly tuned plan can draw a read and a write in every outage that I named. In a prepared outage, draws serve as many requests as retuning for it would, to within a millionth. After a retune, the prepared outage includes the replicas that I retuned for.
8. If no member of the group that I drew is down, a redraw gives it back.
9. A draw, a redraw and the overview never tune, and change nothing in the plan.
10. Reordering a rule that only counts votes changes neither its groups nor whether I get them, with one exception. Against a nested rule, the order of votes that are too many to list may still decide whether the check for a miss finishes.
11. Where the rules only count the votes of up to a few thousand replicas, a refusal for too many steps comes within 10 s and 300 MB, with the default steps. The rules' own size counts, so that memory holds about a million votes a side.
12. A program that uses any of the package's calls can be proved and released.

## Other rules
### Setups
- Capacities are whole numbers from 1 up, and the size limit is off by default.
- A name that isn't one of the replicas is refused wherever it's given, and names are compared exactly. In a redraw, one in the group is refused before one that's down. A replica that no rule names is allowed, and has no load.
- The order and repeats of the names in an outage, a group to redraw or `down` don't matter. Those that I get back are in the order of the setup's replicas.
- `all_of([])` and `at_least(0, …)` are met by any group, and `any_of([])` by none. They're only refused if that makes a whole side miss the other, or have no groups.
- Two write groups needn't overlap. `find_miss(writes, writes)` checks it for a protocol that needs it. `find_miss` has no size limit, so it may run out of steps where `tune` gives a pair.

### Votes
- A rule also only counts votes if it has such a rule as its only part, and needs it.
- Its groups are listed with the replicas that have the most votes first, and otherwise in the rule's order. The steps that this takes depend on neither the order of the votes nor their number.
- If both rules only count votes, the check for a miss always gives its answer, whatever `max_steps` is. If just one does, it gives its answer whenever all of that rule's groups, of any size, can be listed.

### Tuning and reports
- A replica's load is `read_share × read_chance / capacity + (1 − read_share) × write_chance / write_capacity`.
- Only the peak load is minimized. So if `read_share` is 0 or 1, the side with no traffic may have any valid probabilities. The same setup always gives the same plan.
- A replica that's over 10^12 times slower than the plan needs gets no traffic from tuning, and a probability below a millionth is rounded down.
- If both sides have no listed group up, a report, a retune or an outage is refused for the reads.

### Draws and redraws
- A draw is offered the listed groups that are up. A redraw is offered those that give each member that's down one stand-in, or if there are none, those that need the fewest stand-ins.
- The groups on offer keep the proportions that `groups_when_down` gives. If all have zero, each goes by the capacity of its slowest member, or in a redraw its slowest stand-in, and they're equally likely if they need none. Writes go by the write capacity. The listings don't show those chances.
- A redraw adds the members that are up to the group that it picks, unless that would go over the size limit, and then it gives just that group. So a result is more likely when several listed groups lead to it.
- A redraw takes any group, drawn or not. One that doesn't satisfy the rule gets the stand-ins that it needs.

### Outages
- Outages with the same replicas count as one, at the first's place, and an empty one is ignored. `outages_up_to` gives none if k is 0 or less.
- Outages are only looked at once the rest of the setup has passed, and an unknown name in any of them is refused first. Then the first that can't be survived is refused, with the side and the reason that a draw would give.
- An outage fits when all of its replicas are down, including those that the plan is retuned for, unless it's set aside. Draws, redraws, reports and listings start from the fitting outage with the most of those replicas, the first listed on a tie, or from the main probabilities if none fits.
- The overview has each outage's own replicas, in the setup's order, even if a retune has made two outages alike.
- The memory that an outage keeps doesn't grow with the number of listed groups.
