# Notes

## Open questions about the spec
- **Is taking the third option one departure or two?** One, since the spec counts how *often* the
  advice is disobeyed. An option's rank only breaks ties.
- **What does a score make a solution?** A finished state that scores better than every earlier one.
  If every scored state counted, the score would decide nothing, and the tally would only describe
  the tree's shape.
- **When is a state finished?** When it has no options. The test or the score tells a solution from
  a dead end.
- **When has the advice failed?** When a solution departed from it. The tally counts that by depth.
- **Must every edit to a saved checkpoint be noticed?** No, only those listed below. Noticing all of
  them would take a checksum in the saved format, or running the whole search again. So one changed
  bit can lose solutions: in the README's search after 3 steps, `"allowance":3` for 1 loses them all.
- **Must a checkpoint from another start, or other functions, be refused?** Only if its paths don't
  fit. One from paying 7 in stamps, which ended with no solution, makes a search for 11 give none of
  its 3. Refusing it would take states that can be hashed, or a name that the caller gives a
  problem.
- **May many different weights make a search slow?** Yes, so that its memory stays that of one path.
  Trying 18 two-way choices takes 5.5 million steps with no weights, and 857 million with weights of
  1000 / (depth + 1). Avoiding that would take a queue of paths, in memory and in each checkpoint.
- **What if the advice never finishes?** The search follows it until `max_steps`, or until memory
  runs out, even if one departure would succeed. A limit on depth would free it, but could skip
  solutions.

## Rules that must always hold
1. Solutions come out in order of total departure.
2. If following my advice all the way works, that's the first solution.
3. I never get the same path twice.
4. No path is skipped: a search that has moved past a total has tried every path with that total.
5. Pausing and resuming gives exactly the same sequence, even from a saved checkpoint.
6. A solution's departures and total are those of its path, and the tally counts just the solutions
   that I was given.
7. A checkpoint that a search really saved can always be read, even by a later version.

## Other rules
- Depth counts every move from the start, including forced ones, so each uses up a weight.
- The tally counts a forced move as neither followed nor departed.
- A weight can't be 0, since a free departure would tie with the greedy path.
- States are never compared, so two paths to the same state are two solutions.
- A score that only ties the best so far isn't a solution.
- A checkpoint keeps the tally, the step count and the latest solution, but no call's limits.
- A checkpoint from before the kind of search was saved is accepted by any kind that it fits.
- Restoring an earlier checkpoint rewinds the search, which then gives the later solutions again.
- A saved checkpoint can't be read if:
  - its path costs more than its round allows, or it has ended in the middle of a round;
  - its next round is one that no departure could lead to, or would be too late for a departure from
    its path, or from the path of a latest solution that's in this round;
  - its latest solution is one that it hasn't reached;
  - its tally has rows out of order, leaves out the latest solution, counts a departure that costs
    more than that solution, or has rows when there has been no solution;
  - it counts too few steps for its path or its tally, or too many for the first round.
