# departures
A Stet package that explores a decision tree in order of how often it disobeys your rule of thumb,
so that one early mistake doesn't trap the whole search. It follows your advice all the way, then
tries every path with one departure, then two (*limited discrepancy search*). Each solution says
where it departed, and a tally shows where the advice tends to fail.

## Getting started
Add this folder to your project with `stet add DIR local/departures`. Then write a function that
lists a state's options, most trusted first, and a test. A state with no options is finished.
**Only finished states are tested or scored, so you must list no options for a goal.** If you list
any, the search goes straight past it.

```stet
import local/departures

// The rule of thumb is to use the largest stamp that fits.
fn after_a_stamp(owed: Int) -> List<Int> { [owed - 5, owed - 3].filter(rest => rest >= 0) }

fn is_paid(owed: Int) -> Bool { owed == 0 }

fn main() {
  var search = departures.satisfy(11, after_a_stamp, is_paid)
  while search.next() is some(solution) {
    Console.print("departures: {solution.total}")
    for place in solution.departures {
      Console.print("  at depth {place.depth}, leave {place.chosen} and not {place.advised}")
    }
  }
}
```
Greed gets stuck at 5 + 5, so that finds 3 + 5 + 3, then 5 + 3 + 3, and then 3 + 3 + 5:
```text
departures: 1
  at depth 0, leave 8 and not 6
departures: 1
  at depth 1, leave 3 and not 1
departures: 2
  at depth 0, leave 8 and not 6
  at depth 1, leave 5 and not 3
```
[demo/main.stet](demo/main.stet) is a fuller program, which finds the shortest delivery round.
Build it with `stet build demo/main.stet -o tmp/demo`, and run `tmp/demo`.

## The calls
| To start a search | Its solutions are the finished states that |
|-|-|
| `satisfy(start, options_of, is_solution)` | pass the test |
| `minimize(start, options_of, score_of)` | score lower than every one before them |
| `maximize(start, options_of, score_of)` | score higher than every one before them |

A score is anything ordered, such as an Int, a float or a tuple, or none for a dead end. The search
keeps your functions, so pass them by name, with any data that they need, as in `moves(_, board)`.

| On a search | What it gives |
|-|-|
| `next()` | The next solution, or none at the end |
| `advance(max_steps:, max_total:)` | `:found(solution)`, `:paused` or `:exhausted` |
| `collect(max_steps:, max_total:)` | All the solutions up to a limit or the end |
| `latest` | The last solution, which with a score is the best so far |
| `score_to_beat()` | The better of the latest solution's score and one that you've set, or with neither, any starting score |
| `set_score_to_beat(score)` | From now on, only solutions that beat that score |
| `tally` | For each depth, how many solutions `followed` the advice and how many `departed` |
| `trouble_spots()` | The tally's rows that have departures, with the most first |
| `steps`, `current_total()`, `is_exhausted()` | How far it has got |
| `has_cut_off` | Whether the depth limit has cut off any state so far |
| `pruned` | How many visits a bound has pruned so far |
| `checkpoint()`, `restore(checkpoint)` | A way to resume later, even in another process |
| `restore_with_score(checkpoint, saved_score)` | The way to resume a search by score |

A solution has its `state`, its `total` departure, its `departures` and its whole `path`. Among
solutions with the same total, the one that departs earlier comes first, and then the one that takes
the more trusted option.

**Weights.** Taking any option but the first costs 1. Start a search with `weights: [1, 1, 3]` to
make it cost 1 at depths 0 and 1, and 3 from there on.

**Depth.** Start a search with `max_depth: 5` to allow a path at most 5 moves, counting forced ones.
It may be 0. A state at the limit that has no options is finished, as usual. One that has options is
*cut off*: it's never tested, scored or returned, and the search goes on to the next path. If a
search ends with no solution, `has_cut_off` says whether a deeper limit might find one. No limit
finds a goal that you list options for, however near the start it is.

**A starting score.** Start a search by score with `starting_score: 100` to get only solutions that
beat 100. A tie isn't enough, even for the greedy path. The starting score is no solution itself,
and adds nothing to the tally.

**A bound.** A search by score goes to the end of every path, unless you give it `bound_of`, a
function that gives a score for any state. It's *true* if no finished state at or below that state
scores better. This finds the fewest stamps that pay 49 in 127 steps, and not 88,114:
```stet
data Envelope { owed: Int, stamps: Int = 0 }

fn add_a_stamp(envelope: Envelope) -> List<Envelope> {
  after_a_stamp(envelope.owed).map(owed => Envelope { owed, stamps: envelope.stamps + 1 })
}

fn stamps_used(envelope: Envelope) -> Int? {
  if envelope.owed == 0 { envelope.stamps } else { none }
}

// No stamp is worth more than 5.
fn at_least(envelope: Envelope) -> Int { envelope.stamps + envelope.owed.ceil_div(5) }

fn fewest_stamps(owed: Int) -> Int? {
  var search = departures.minimize(Envelope { owed }, add_a_stamp, stamps_used, bound_of: at_least)
  search.collect().last()?.state.stamps
}
```
While there's a score to beat, each visit to a state first asks for its bound. If that doesn't beat
the score, the state is *pruned*. That takes one step: its options aren't asked for, it isn't scored
or cut off, and the choices below it cause no later round. A true bound changes no solution. **An
untrue bound may lose solutions,** even the best, and the search can't tell. Those that you do get
are still true to their paths, in order and each better than the last. If your scores are floats and
a state has no bound, return minus infinity to `minimize`, and plus infinity to `maximize`.

**Setting the score to beat.** If you come by a good answer elsewhere, tell a search by score, at
any time between calls and as often as you like. With the demo's search:
```stet
var search = search_for_shortest()
first = search.next()  // A round of 120 blocks
search.set_score_to_beat(88)  // Another planner has found one of 88.
better = search.collect()  // Just the round of 86, and not the nine from 108 to 88
```
The search carries on from where it is, and any bound prunes against your score from the next step.
Like a starting score, it's no solution, so `latest` and the tally stay as they were. A search that
has ended stays ended. **After the first step, a score that's worse than the score to beat leaves
that as it is,** since the search can't go back for the paths that it has ruled out. Before the
first step, or after a rewind to there, any score replaces a starting score or one that you set. To
take back a mistaken score, restore an earlier checkpoint with its saved score, as below.

**Pausing.** A call's two limits are optional. `max_steps` counts this call's visits to states, and
`max_total` is the most total departure to try. To carry on, call again, or save a checkpoint as
JSON or bytes. It holds no states or scores, so yours needn't be savable. With `import json`:
```stet
var search = departures.satisfy(11, after_a_stamp, is_paid, name: "pay 11")
early = search.collect(max_steps: 7)
saved = json.encode(search.checkpoint())

var resumed = departures.satisfy(11, after_a_stamp, is_paid, name: "pay 11")
resumed.restore(json.decode<departures.Checkpoint>(saved))
Console.print("{early.size} before, {resumed.collect().size} after")  // 1 before, 2 after
```
Restore into a search of the same kind (`satisfy`, `minimize` or `maximize`), with the same name,
start, functions, weights and depth limit. `restore` fails with `:name` if the name differs, ahead
of any other mismatch, and with `:max_depth` if the limit does. Having no limit differs from every
limit. It also fails if the kind or the weights differ, if the current path or the latest solution
no longer fits, or if the count of steps is impossibly high.

It fails with `:goal` if only one of the two searches has a starting score, or if the checkpoint's
latest solution doesn't beat this search's and no set score took its place. **A checkpoint
doesn't hold its starting score, so that belongs in the name.** A checkpoint that has pruned nothing
resumes with or without a bound, so you can speed up a search that's under way. If it has pruned, a
search with no bound fails with `:bound`, after every other mismatch.

**Resuming a search by score.** Save `score_to_beat()` beside the checkpoint, exactly, and even if
it's none. That's the checkpoint's *saved score*. Restore the two in one call:
```stet
(checkpoint, saved_score) = (search.checkpoint(), search.score_to_beat())

var resumed = search_for_shortest()
resumed.restore_with_score(checkpoint, saved_score)
```
The saved score is then the score to beat. **Whatever you had set or restored on that search is
forgotten, even a better score.** The call refuses the same mismatches as `restore`, and a refusal
changes nothing. It also fails with `:goal` if the score doesn't fit the checkpoint:
- A checkpoint *needs a set score* if you had set one that no solution had reached, or if its latest
  solution was only one because you replaced the starting score. Its saved score counts as set. That
  can't be none, and has to beat any latest solution's score, or in the second case, at least tie.
- For any other checkpoint, the saved score has to equal the latest solution's, or else this
  search's starting score, or else be none. The search is left with no set score.

Those checks have two limits, and either can lose solutions or give ones that you'd ruled out:
- **A wrong score can't always be told from the one that you set.** If you set 5 after a solution
  that scores 7, that checkpoint is accepted with 6 too. So write the two in one save.
- **Reordered advice isn't noticed where the paths and the score still fit.** `latest` may then be a
  state that you were never given. So list a state's options in the same order every time.

`restore` alone still takes a search by score, but has no saved score to check. It fails with
`:goal` if the checkpoint needs a set score and you haven't set one first. A score that's set stays
set through it, even if it's refused, or rewinds the search to before you set it.

**Names.** Give each problem its own name, which is any text, and has to match exactly. No name is
the same as the empty name. States are never compared or saved, so problems with the same name, or
none, are told apart only by those other checks. A checkpoint from a search that ended with no
solution has no paths to check, and would make a search of that name from any other start end with
none too. One that was saved before there were names and depth limits has neither. Likewise, one
from before starting scores and bounds has no starting score, and has pruned nothing.

## What it costs
A search keeps only the options along one path, however long it runs. In return, it makes a round
for each total that some path has, and each round goes over the cheaper paths again. Your test or
score isn't run on those again. A step takes under 20 ns, apart from your functions.

So keep weights small, or use few different ones. Trying all the paths through 14 two-way choices
takes 0.3 million steps with no weights, 2 million with weights 1 to 14, and 358 million with
weights that double at each depth, since every path then has a round of its own.

A tree may be infinite, but with no depth limit, following the advice has to finish from every
state. If it doesn't, the search stays on that path, and only `max_steps` stops it from filling
memory. If your advice can go round in circles, give the search a `max_depth`.

## What's proved
These hold for any tree, test, score, weights and depth limit, across any mix of calls, pauses and
resumptions from where the search stopped. With a depth limit, only the finished paths within it
count. "Where the proofs stop", below, says what they leave out.

With a true bound or none:
- Each solution is the very next one: the first finished path after the last solution that passes
  your test or beats the score to beat.
- None is dropped. A search only ends, or moves past a total, when no solution is left behind. When
  a search by score has ended, no finished path beats its score to beat, whatever scores you set.
- If following the advice all the way works within the limit, and beats any score to beat, that's
  the first solution.
- A search gives exactly the solutions and the tally's counts that it would without its bound, and
  no solution takes more steps. A bound that's added part way loses no solution either.

Whatever the bound:
- Totals never go down, no path comes twice, and each solution passes your test or beats the score
  to beat.
- A score that you set becomes the score to beat if it's better, or if `steps` is 0. Otherwise the
  score to beat stays as it was. Setting one calls none of your functions, and leaves the search's
  place, its steps, its latest solution, its tally and its pruned count as they were.
- Once you've set a score, every solution that the search goes on to find beats it, whatever
  checkpoint you restore alone. Only two things undo that: a checkpoint that's accepted with its
  saved score, and a worse score that you set while `steps` is 0, as it is in a new search, or in
  one that you've rewound to its start.
- A step asks for the bound once if there's a score to beat, and otherwise not at all. It counts as
  pruned exactly if the bound doesn't beat that score, and then asks for no options or score.
- The path that a search is on never goes deeper than its limit, and nor does a solution's.
- If a search ends with `has_cut_off` true, some state at its limit has options. If it ends with it
  false, it has given exactly the solutions that it would with no limit, and unless it has pruned,
  no state at its limit has options.
- However two runs of a search are paused and resumed, they give exactly the same solutions as far
  as both have got, and neither ends with fewer than the other has given. They end after the same
  number of steps, and after any number they've given as many solutions and pruned as many visits.
- Every checkpoint that a search makes reads back unchanged from JSON and from bytes. Restored into
  a search with the same start, starting score, set score and functions, it gives exactly the search
  that made it. It's refused there only for another name, depth limit or kind of search, other
  weights or the limit on steps below.
- Any search of the same problem accepts a checkpoint with its saved score, within that limit on
  steps, whatever you had set or restored on it. It then goes on to the same solutions, steps and
  pruned visits as the search that saved it.
- So does a new search that's set the saved score, and then restores the checkpoint alone. If you
  forget the score, it either does just the same, or fails with `:goal`.
- A saved score is accepted only if it fits its checkpoint, as above. It's then the score to beat,
  and no score that you had set before is left.
- Another name is always refused with `:name`, and otherwise another depth limit with `:max_depth`.
  A checkpoint that has pruned is always refused by a search with no bound, and with `:bound`
  exactly if nothing else is wrong. That goes for both calls, and either one changes nothing if it
  fails, not even the score to beat.
- A solution's `state`, `total` and `departures`, with each `advised` and `chosen`, are its path's.
- The tally counts just the solutions that were given, and `trouble_spots` lists its rows that have
  departures, with the most first.
- `advance` and `collect` keep to their limits, and pause only at one.

[proved.stet](proved.stet) states the rules that span several calls, and
[search/terms.stet](search/terms.stet) and [search/runs.stet](search/runs.stet) define the words
that the claims use.

**Where the proofs stop.**
- They're about calls that return, so they don't say that a search ends or that it can't panic.
- Those that compare two runs, such as with and without a pause, a bound or a limit, cover a score
  that's set before the runs begin, but not one that's set during them.
- They don't reach across a rewind to an older checkpoint, unless they say so. A rewound search
  gives its later solutions again, but if you restore the checkpoint alone, only those that beat any
  score that's set, **even a saved score that counts as set.**
- They're checked for states and scores of type Int. That each solution is the next one, across
  calls and resumptions, is also checked for Text states with F64 scores. A program whose own claims
  rely on them proves them again for its types and functions. That fails if its score runs another
  search with the same types, and can if its function for options may overflow, though the program
  still works.
- They take a checkpoint to be unedited, and from the same start, starting score and functions, with
  its own saved score, or any set score set again. After any other that's accepted, the solutions
  from there on are still true to their paths, in order and never repeated, but some may be lost,
  and the counts and `has_cut_off` may be wrong.

**Only tested,** mostly on generated trees against a model that lists and sorts every path:
- That a search of a finite tree, or with a depth limit, ends, and how many steps it takes.
- That a state that's cut off is never tested or scored, and that `has_cut_off` turns true at that
  very step.
- That a true bound that's added part way costs no steps.
- That when scores are set part way, a true bound still changes and delays no solution, and a search
  that cuts nothing off still gives what it would with no limit.
- That a search that's resumed with its saved score, and is then set more scores, does what the
  original would.
- That the infinity that's named in the panic for a NaN bound loses no solution.
- That a checkpoint saved by an earlier version still resumes, and that changing a number in a saved
  checkpoint causes no panic.
- How `trouble_spots` breaks ties, and which of the other mismatches a refusal reports.

**Checked at run time:** a weight outside 1 to 2^32 - 1, a `max_steps` or `max_depth` outside 0 to
2^56, or a score, starting score, set score, saved score or bound that's NaN, is a panic. So is
setting a score on a search by test. A saved checkpoint is refused as it's read if its parts
contradict each other in one of the ways that [NOTES.md](NOTES.md) lists. It has no checksum, so an
edit or damage that passes those checks isn't noticed. `restore` refuses a checkpoint that counts
more than 2^55 steps, which would take over ten years.
