# Notes

## Open questions about the spec
- **Is taking the third option one departure or two?** One, since the spec counts how *often* the
  advice is disobeyed. An option's rank only breaks ties.
- **What does a score make a solution?** A finished state that scores better than every earlier one.
  If every scored state counted, the score would decide nothing, and the tally would only describe
  the tree's shape.
- **When is a state finished?** When it has no options. The test or the score tells a solution from
  a dead end.
- **When has the advice failed?** When a solution departed from it. The tally counts that by depth.

## Rules that must always hold
1. Solutions come out in order of total departure.
2. If following my advice all the way works, that's the first solution.
3. I never get the same path twice.
4. No path is skipped: a search that has moved past a total has tried every path with that total.
5. Pausing and resuming gives exactly the same sequence, even from a saved checkpoint.
6. A solution's departures and total are those of its path, and the tally counts just the solutions
   that I was given.

## Other rules
- Depth counts every move from the start, including forced ones, so each uses up a weight.
- The tally counts a forced move as neither followed nor departed.
- A weight can't be 0, since a free departure would tie with the greedy path.
- States are never compared, so two paths to the same state are two solutions.
- A score that only ties the best so far isn't a solution.
- A checkpoint keeps the tally, the step count and the latest solution, but no call's limits.
- Restoring an earlier checkpoint rewinds the search, which then gives the later solutions again.
