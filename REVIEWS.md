# Reviews

## 2027-01-09, after redraws (2e4f575)
I found no wrong answer, and one slow case. Everything was run from a separate program that imports the package.

### What I tried
- 3,789 generated setups against a brute-force model: listings, probabilities, loads, the overview, retuning, and how often each draw and redraw comes. They had weighted votes, repeated names, size limits, outages, unused replicas, capacities up to 2^63 − 1, and shares from 0 and 5e-324 to 1. All agreed, and each tuned or prepared plan was within a millionth of its bound.
- Large rules: grids, projective planes, wheels, trees with a size limit, majorities written out as groups, and k of n, with equal and unequal capacities.
- Empty and look-alike names, no replicas, NaN and −0 as the share, the least and greatest counts, limits of 0, and README.md's three examples.

### Bugs
1. **A large rule takes minutes to tune, and equal capacities, which are the default, are the worst case.**
   - Input: an n by n grid. Reads and writes are both `all_of([any_of(rows), any_of(columns)])`, where each row or column is an `all_of` its replicas. Every capacity is 1,000, the read share is 0.9, and there are no outages.
   - Right answer: a plan in seconds. There are only n² groups, and giving each the same probability is best, by symmetry. README.md says that 30 by 30 takes 10 s, and only warns that memory grows with the number of replicas.
   - What it did: the times below. `report` took as long again (6 minutes at 40 by 40), and found the plan right. No option limits the time, since `max_steps` is never reached.

     | Grid | Equal capacities | Capacities from 500 to 5,000 |
     |-|-|-|
     | 30 by 30 | 30 s | 2 s |
     | 36 by 36 | 144 s | 10 s |
     | 40 by 40 | 425 s | 23 s |

   - Reads of any one replica and writes of all, with equal capacities, do the same: 1.4 s for 1,000 replicas, 23 s for 2,000 and 189 s for 4,000. With capacities from 500 to 5,000, 5,000 replicas take 0.6 s. Either rule needs over 1,000 replicas before it takes minutes.

### For the owner to decide
These follow README.md and NOTES.md, but could hurt a user. Capacities are 1,000 unless given, the read share is 0.9, and both sides have the same rule.
1. **Redraws can swamp a slow replica, even in a prepared outage, and no report shows it.** Take a majority of a to i, where i has a capacity of 10, and prepare every outage of one. With b down, i is in 0.7% of drawn reads. But redrawing [a, b, c, e, g], which is 9% of the reads while all are up, takes i 25% of the time, since all four swaps have a probability of zero. With no outages prepared, redrawing [a, c, d, e, h] with e down took i 10,000 times in 10,000, though b, f and g were up. Should a redraw take account of capacities?
2. **An outage that wasn't prepared can cost far more than the "nine tenths" in README.md.** In that setup with no outages, e and g down leaves 10 requests where retuning serves 1,202. In a majority of a to e where e has a capacity of 1, c down alone leaves 13 of 1,000. `report(down)` does show it.
3. **The groups that a redraw could return aren't always equally likely when all have zero.** The ticket says that they are, while NOTES.md says it of the listed groups, and several of those can give one result. Give a to g 1, 1, 1, 2, 2, 3 and 4 votes, and need a majority. Redrawing the read [a, b, c, e, f] with c down gives [a, b, e, f, g] two times in three, and otherwise [a, b, d, e, f].
4. **Many votes can cause a panic, with no nesting.** A majority of three replicas with 100,000 votes each runs out of stack in `tune`. With 50,000 each it takes 75 s. README.md says to keep votes few, but only for the time. Should this be a `Problem`?
5. **A draw can take milliseconds when many are down,** where README.md says about a microsecond. In a majority of 23, it takes 0.1 ms with 8 down, and 8 ms with 11.
6. **`:too_many_steps` comes sooner than README.md suggests.** It names majorities of 25, but a majority of 24 fails too. So does a 7 by 7 grid where a read has one replica from each column and a write also has a whole column, which has 823,543 groups on each side.
