# Notes

## Rules that must always hold
1. **Order.** Solutions come out in order of total departure, and I never get the same path twice.
2. **Greedy first.** If following my advice all the way works within any depth limit, and beats any
   score to beat, that's the first solution, unless an untrue bound loses it.
3. **Nothing missed.** A search that has moved past a total has tried every finished path with that
   total, within any depth limit, apart from those that its bound pruned. So with a true bound or
   none it misses no solution, and once it has ended, no such path of any total beats its score to
   beat.
4. **True reports.** A solution's departures and total are those of its path, and the tally counts
   just the solutions that I was given.
5. **Resuming.** Whatever the bound, pausing and resuming changes no solution, no count of steps and
   no count of pruned visits, even from a saved checkpoint. With its saved score, that holds in any
   search of the same problem, whatever I had set or restored before. Once a checkpoint is accepted
   with a saved score, the score to beat equals that score.
6. **Readable checkpoints.** A checkpoint that a search really saved can always be read, even by a
   later version.
7. **Refusals.** A checkpoint is never restored into a search with another name or depth limit, and
   a refusal changes nothing, not even the score to beat.
8. **Depth limit.** A search never goes deeper than its limit. One that has ended and says that it
   cut nothing off has given exactly the solutions that it would with no limit, however it was
   paused and resumed.
9. **True bound.** With a true bound, a search gives exactly the solutions and the tally that it
   would without it, and none of them takes more steps.
10. **Set score.** Once I've set a score, every solution that the search goes on to find beats it,
    unless I replace it before the first step, or a checkpoint is accepted with its saved score.
    Setting it takes no step, calls none of my functions, and leaves the latest solution, the tally
    and the pruned count as they were.

Rules 5, 8 and 9 compare searches that are set the same scores at the same places in the tree's
order. A bound gets a search to a place in fewer steps.

## Other rules
### Order and depth
- Among solutions with the same total, the one that departs earlier comes first, and then the one
  that takes the more trusted option. Any option but the first is one departure.
- Two paths to the same state are two solutions.
- A forced move uses up a weight, and the tally counts it as neither followed nor departed.
- Ties in `trouble_spots` go to the depth that was followed less, and then to the shallower.
- A depth limit may be 0. Visiting a state that's cut off takes a step, and one call for its
  options.

### Scores and bounds
- A score that only ties the score to beat isn't a solution, and a bound that only ties it prunes.
- A starting or set score is no solution, and adds nothing to the tally. A search that has ended
  stays ended when I set one.
- Before the first step, or after a rewind to there, any score that I set replaces a starting score
  or one that I set before.
- Each visit asks for the bound once if there's a score to beat, and otherwise not at all. A pruned
  visit takes one step. Its options aren't asked for, it isn't scored or cut off, and the choices
  below it cause no later round.

### Panics
- It's a panic to give a weight outside 1 to 2^32 - 1, or a `max_steps` or `max_depth` outside 0 to
  2^56, or to set a score on a search by test. A weight of 0 would tie with the greedy path.
- So is a score or a bound that's NaN. A starting score panics as the search is started, a set score
  even if the search has ended, and a saved score even if its checkpoint would be refused.
- For a state that has no float bound, return minus infinity to `minimize`, and plus infinity to
  `maximize`, as the panic says.

### Restoring
- A checkpoint keeps the tally, the step count and the latest solution, but no call's `max_steps` or
  `max_total`.
- A checkpoint *needs a set score* if I had set one that no solution had reached, or if its latest
  solution was only one because I replaced the starting score. Its saved score then counts as set.
  Any other saved score leaves the search with no set score.
- Restored alone, a checkpoint that has no solution yet takes its score to beat from the search that
  restores it.
- Restoring an earlier checkpoint rewinds the search, which then gives the later solutions again,
  and forgets what it cut off or pruned later. If I restore it alone, the search keeps the best
  score that's set, even one that was no better than the latest solution's, or was a saved score.
- A checkpoint that has pruned nothing resumes with or without a bound.
- A checkpoint from an earlier version has no name, depth limit, starting score or pruned visits if
  that version had none. One from before the kind of search was saved fits any kind.
- After a wrong checkpoint is accepted, solutions are still true to their paths, in order and never
  repeated, but `latest`, the counts and `has_cut_off` may be wrong. One that ended with no solution
  has no paths to check, so it ends a search of that name from any start.

### Refusing a checkpoint
Both calls report the first of these that applies:
- `:name`, if the name isn't exactly the same. No name is the same as the empty name.
- `:max_depth`, if the depth limit differs. Having none differs from every limit.
- `:weights`, if the weights differ.
- `:goal`, if the kind of search differs, or only one of the two has a starting score.
- `:steps`, if it counts more than 2^55 steps.
- `:options`, if its path isn't in the tree, or its latest solution's isn't a finished one.
- `:goal`, if its latest solution fails the test, has no score, or doesn't beat the starting score
  when no set score took its place, or if the scores don't fit, as below.
- `:bound`, if it has pruned and the search has no bound.

| The checkpoint | `restore` asks | `restore_with_score` asks |
|-|-|-|
| Needs a set score | That one is set, and beats any latest solution's score, unless that solution doesn't beat the starting score | That the saved score isn't none, and beats any latest solution's score, or ties it if that doesn't beat the starting score |
| Doesn't, and has a solution | Nothing more | That the saved score equals that solution's |
| Doesn't, and has none | That no score worse than the starting score is set, if the checkpoint has taken steps | That the saved score equals the starting score, or is none if that is |

### Reading a checkpoint
A saved checkpoint can't be read if:
- its path costs more than its round allows, or it has ended in the middle of a round;
- its next round is one that no departure could lead to, or would be too late for a departure from
  its path, or from the path of a latest solution that's in this round;
- its latest solution is one that it hasn't reached;
- its path or its latest solution is deeper than its limit;
- it has cut off a state, but has no limit;
- it has pruned more visits than it has made, or has pruned one with no score to beat;
- its tally has rows out of order, leaves out the latest solution, counts a departure that costs
  more than that solution, or has rows when there has been no solution;
- it counts too few steps for its path or its tally, or too many for the first round.
