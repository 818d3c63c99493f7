# Reviews

## 2027-01-09, after redraws (2e4f575)
I found no wrong answer, and one slow case. Everything was run from a separate program that imports the package.

### What I tried
- 3,789 generated setups against a brute-force model: listings, probabilities, loads, the overview, retuning, and how often each draw and redraw comes. They had weighted votes, repeated names, size limits, outages, unused replicas, capacities up to 2^63 − 1, and shares from 0 and 5e-324 to 1. All agreed, and each tuned or prepared plan was within a millionth of its bound.
- Large rules: grids, projective planes, wheels, trees with a size limit, majorities written out as groups, and k of n, with equal and unequal capacities.
- Empty and look-alike names, no replicas, NaN and −0 as the share, the least and greatest counts, limits of 0, and README.md's three examples.

### Bugs
1. **A large rule takes minutes to tune, and equal capacities, which are the default, are the worst case.**
   - Input: an n by n grid. Reads and writes are both `all_of([any_of(rows), any_of(columns)])`, where each row or column is an `all_of` its replicas. Every capacity is 1,000, the read share is 0.9, and there are no outages.
   - Right answer: a plan in seconds. There are only n² groups, and giving each the same probability is best, by symmetry. README.md says that 30 by 30 takes 10 s, and only warns that memory grows with the number of replicas.
   - What it did: the times below. `report` took as long again (6 minutes at 40 by 40), and found the plan right. No option limits the time, since `max_steps` is never reached.

     | Grid | Equal capacities | Capacities from 500 to 5,000 |
     |-|-|-|
     | 30 by 30 | 30 s | 2 s |
     | 36 by 36 | 144 s | 10 s |
     | 40 by 40 | 425 s | 23 s |

   - Reads of any one replica and writes of all, with equal capacities, do the same: 1.4 s for 1,000 replicas, 23 s for 2,000 and 189 s for 4,000. With capacities from 500 to 5,000, 5,000 replicas take 0.6 s. Either rule needs over 1,000 replicas before it takes minutes.

### For the owner to decide
These follow README.md and NOTES.md, but could hurt a user. Capacities are 1,000 unless given, the read share is 0.9, and both sides have the same rule.
1. **Redraws can swamp a slow replica, even in a prepared outage, and no report shows it.** Take a majority of a to i, where i has a capacity of 10, and prepare every outage of one. With b down, i is in 0.7% of drawn reads. But redrawing [a, b, c, e, g], which is 9% of the reads while all are up, takes i 25% of the time, since all four swaps have a probability of zero. With no outages prepared, redrawing [a, c, d, e, h] with e down took i 10,000 times in 10,000, though b, f and g were up. Should a redraw take account of capacities?
2. **An outage that wasn't prepared can cost far more than the "nine tenths" in README.md.** In that setup with no outages, e and g down leaves 10 requests where retuning serves 1,202. In a majority of a to e where e has a capacity of 1, c down alone leaves 13 of 1,000. `report(down)` does show it.
3. **The groups that a redraw could return aren't always equally likely when all have zero.** The ticket says that they are, while NOTES.md says it of the listed groups, and several of those can give one result. Give a to g 1, 1, 1, 2, 2, 3 and 4 votes, and need a majority. Redrawing the read [a, b, c, e, f] with c down gives [a, b, e, f, g] two times in three, and otherwise [a, b, d, e, f].
4. **Many votes can cause a panic, with no nesting.** A majority of three replicas with 100,000 votes each runs out of stack in `tune`. With 50,000 each it takes 75 s. README.md says to keep votes few, but only for the time. Should this be a `Problem`?
5. **A draw can take milliseconds when many are down,** where README.md says about a microsecond. In a majority of 23, it takes 0.1 ms with 8 down, and 8 ms with 11.
6. **`:too_many_steps` comes sooner than README.md suggests.** It names majorities of 25, but a majority of 24 fails too. So does a 7 by 7 grid where a read has one replica from each column and a write also has a whole column, which has 823,543 groups on each side.

## 2027-01-09, a second look (ded24bb)
I found no wrong plan or draw. But a program that uses the package can't be released, and some weighted votes are wrongly refused or take minutes. Everything was run from separate projects that add the package with `stet add`.

### What I tried
- Adding the package to a new project, and then running, building, proving and releasing that.
- 30,000 generated setups of up to 250 replicas, most of them larger than test/sweep.stet's: nested rules, grids, walls, trees, zones, k of n and lists of groups, with extreme capacities and shares. Each plan was within a millionth of its bound, and so was each retune that could be survived.
- 3,000 setups with up to 250 unused replicas mixed in. After four retunes in a row, some of which failed, each plan was the same as a new one that was only retuned for the last that succeeded. Then 9,303 redraws, each of the group that the one before gave, agreed with a model, 3,000 times each.
- Up to 1,940 outages, whose overview matched the loads known by symmetry, `outages_up_to` with odd arguments, and tuning in several tasks at once.
- One rule written in different orders and forms, and the time and memory that a refusal takes.

### Bugs
Capacities are 1,000, the read share is 0.9, both sides have the same rule, and the options are the defaults unless given. A replica with n votes is named n times in a row.

1. **A program that calls `tune` can't be released.**
   - Input: make a project with `stet new DIR tool`, and add the package as README.md says. Replace the sample with any of README.md's three examples, and run `stet release`. This was with stet 20270105-b000e3838.
   - Right answer: a release. SPEC.md asks for a package that other programs import, and these callers have no claims of their own.
   - What it did: `release: FAILED: 3 claims aren't proved`, and it built nothing. The three are the package's: core/findings.stet:38, draws.stet:73 and quorum.stet:117. The proofs get stuck at core/sizes.stet:11, core/naming.stet:131 and core/naming.stet:116. The caller's `stet prove` fails in the same way.
   - One call of `tune`, with one replica, is enough. So is `minimal_groups`, which fails on the first of the three. A program that only calls `find_miss` or `is_met_by` is released.
   - The gate can't see it. In the package's own folder, `stet prove --thorough`, `stet release` and `stet release demo/main.stet` all pass. So do the caller's `stet run`, `stet build` and `stet prove deps`. I can't tell whether the package or the toolchain is at fault.
2. **Weighted votes are refused as having too many groups, even three, if the replicas with few votes come first.**
   - Input: a `majority` of 18 replicas with one vote each, and then three with 19 each. The only minimal groups are the three pairs of the last three.
   - Right answer: a plan, as the same votes get in the opposite order. README.md says that a rule with repeats "can take several steps for each group", but this takes millions for each, and nothing says that the order matters.
   - What it did: `tune` failed with `:too_many_steps`, "the rules have too many groups to search". Raising `max_steps` can turn that into minutes. It also happens where every replica's votes matter, as in the last three rows.

     | Votes | Groups | Most votes first | Fewest votes first |
     |-|-|-|-|
     | 18 with 1, and 3 with 19 | 3 | 0.1 ms | refused, or 5 s with `max_steps` at 10^11 |
     | 22 with 1, and 3 with 23 | 3 | 0.1 ms | refused, or 115 s |
     | 24 with 1, and 3 with 25 | 3 | 0.1 ms | refused, or stopped after 400 s |
     | 20 replicas with 1, 2, … 20 | 30,166 | 0.5 s | refused, or 4 s |
     | 24 with 1, and 5 with 20 | 20,485 | 0.1 s | refused |
     | 30 with 2, and 5 with 40, with a size limit of 5 | 5 | 0.05 s | refused |

3. **One extra vote makes the refusal of a large rule take minutes and gigabytes.**
   - Input: a `majority` of 200 replicas, where the first has two votes to break ties.
   - Right answer: `:too_many_steps` within seconds, as for a plain majority of 201, which is just as long. README.md's advice is to keep the number of votes small, and this has only one more than it has replicas.
   - What it did: it gave that failure, at the costs below. On a small machine, the caller would run out of memory before it could catch it.

     | Rule | Time | Memory |
     |-|-|-|
     | A plain majority of 201 | 0.7 s | 0.2 GB |
     | A majority of 100, and the first has two votes | 39 s | 1.5 GB |
     | A majority of 200, and the first has two votes | 130 s | 2.9 GB |
     | 201 of 300 votes, where 150 replicas have 1, 2, 3, 1, 2, 3, … | 156 s | 0.8 GB |

### For the owner to decide
1. **A size limit only helps a large tree if its rule is written in one way.** A tree of 63 replicas with a limit of 6 has 48 groups, and is tuned in 0.1 ms if each node is `at_least(2, [root, left, right])`. Write the same rule as it's usually described, `any_of([all_of([root, any_of([left, right])]), all_of([left, right])])`, and it fails with `:too_many_steps`. Both sides are laid out alike, which is all that README.md asks, though it does say "usually". Should it give the form that works?
2. **Local reads in three zones of nine are refused by default.** A read is a majority of any one zone, and a write is a majority of each, which gives 2 million groups. It's tuned in 1.5 s and 112 MB with `max_steps` at 100 million. Is the default too low?
