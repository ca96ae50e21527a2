# Notes

## Rules that must always hold
1. **Order.** Solutions come out in order of total departure, and I never get the same path twice.
2. **Greedy first.** If following my advice all the way works within any depth limit, and beats any
   score to beat, that's the first solution, unless an untrue bound loses it.
3. **Nothing missed.** A search that has moved past a total has tried every finished path with that
   total, within any depth limit, apart from those that its bound pruned. So with a true bound or
   none it misses no solution, and once it has ended, no such path of any total beats its score to
   beat.
4. **True reports.** A solution's departures and total are those of its path, and the tally counts
   just the solutions that I was given.
5. **Resuming.** Whatever the bound, pausing and resuming changes no solution, no count of steps and
   no count of pruned visits, even from a saved checkpoint. With its saved score, that holds in any
   search of the same problem, whatever I had set or restored before. Once a checkpoint is accepted
   with a saved score, the score to beat equals that score.
6. **Readable checkpoints.** A checkpoint that a search really saved can always be read, even by a
   later version.
7. **Refusals.** A checkpoint is never restored into a search with another name or depth limit, and
   a refusal changes nothing, not even the score to beat.
8. **Depth limit.** A search never goes deeper than its limit. One that has ended and says that it
   cut nothing off has given exactly the solutions that it would with no limit, however it was
   paused and resumed.
9. **True bound.** With a true bound, a search gives exactly the solutions and the tally that it
   would without it, and none of them takes more steps.
10. **Set score.** Once I've set a score, every solution that the search goes on to find beats it,
    unless I replace it before the first step, or a checkpoint is accepted with its saved score.
    Setting it takes no step, calls none of my functions, and leaves the latest solution, the tally
    and the pruned count as they were.

Rules 5, 8 and 9 compare searches that are set the same scores at the same places in the tree's
order. A bound gets a search to a place in fewer steps.

## Other rules
- Depth counts every move from the start, including forced ones, so each uses up a weight.
- Visiting a state that's cut off takes a step, and one call for its options.
- The tally counts a forced move as neither followed nor departed.
- A weight can't be 0, since a free departure would tie with the greedy path.
- States are never compared, so two paths to the same state are two solutions.
- A score that only ties the score to beat isn't a solution, and a bound that only ties it prunes.
- A starting score that's NaN is a panic as the search is started, before any step.
- Restored alone, a checkpoint that has no solution yet takes its score to beat from the search that
  restores it.
- If a search has been set a score worse than its starting score, `restore` refuses, with `:goal`, a
  checkpoint that has taken steps against the starting score and has no solution yet.
- Setting a score that's NaN is a panic even if the search has ended.
- A saved score that's NaN is a panic even if its checkpoint would be refused.
- A checkpoint keeps the tally, the step count and the latest solution, but no call's `max_steps` or
  `max_total`.
- A checkpoint from before the kind of search was saved is accepted by any kind that it fits.
- Restoring an earlier checkpoint rewinds the search, which then gives the later solutions again,
  and forgets what it cut off or pruned later. If I restore it alone, the search keeps the best
  score that I've set, even one that was no better than the latest solution's, and gives only the
  solutions that beat it.
- Keeping a checkpoint undamaged is the job of whatever stores it.
- A saved checkpoint can't be read if:
  - its path costs more than its round allows, or it has ended in the middle of a round;
  - its next round is one that no departure could lead to, or would be too late for a departure from
    its path, or from the path of a latest solution that's in this round;
  - its latest solution is one that it hasn't reached;
  - its path or its latest solution is deeper than its limit;
  - it has cut off a state, but has no limit;
  - it has pruned more visits than it has made, or has pruned one with no score to beat;
  - its tally has rows out of order, leaves out the latest solution, counts a departure that costs
    more than that solution, or has rows when there has been no solution;
  - it counts too few steps for its path or its tally, or too many for the first round.
