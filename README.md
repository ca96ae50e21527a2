# departures
This Stet package is for problems where you have a rule of thumb that's right nearly every time,
such as driving to the nearest stop. It follows your advice all the way, then tries every path that
departs from it once, then twice, so that one early mistake doesn't trap the whole search. That's
known as *limited discrepancy search*. Each solution says where it departed, and a tally shows where
the advice tends to fail.

## Getting started
In your project, run `stet add DIR local/departures`, where DIR is this folder. If you have no
project yet, `stet new . tool empty` creates one. Then write a function that lists a state's
options, most trusted first, and a test for a solution. This program finds the ways to pay 11 with
stamps of 5 and 3. Save it as src/main.stet, and run `stet run src/main.stet`.

```stet
import local/departures

// The rule of thumb is to use the largest stamp that fits.
fn after_a_stamp(owed: Int) -> List<Int> { [owed - 5, owed - 3].filter(rest => rest >= 0) }

fn is_paid(owed: Int) -> Bool { owed == 0 }

fn main() {
  var search = departures.satisfy(11, after_a_stamp, is_paid)
  while search.next() is some(solution) {
    Console.print("departures: {solution.total}")
    for place in solution.departures {
      Console.print("  at depth {place.depth}, leave {place.chosen} and not {place.advised}")
    }
  }
}
```
The advice gets stuck at 5 + 5, so the search finds 3 + 5 + 3, then 5 + 3 + 3, and then 3 + 3 + 5:
```text
departures: 1
  at depth 0, leave 8 and not 6
departures: 1
  at depth 1, leave 3 and not 1
departures: 2
  at depth 0, leave 8 and not 6
  at depth 1, leave 5 and not 3
```
A solution has its `state`, its `total` departure, its `departures` and its whole `path`. The search
keeps your functions, so pass them by name, with any data that they need, as in `moves(_, board)`.

- **List no options for a goal.** A state with no options is *finished*, and only finished states
  are tested or scored. If you list any, the search goes straight past it.
- **If your advice can go round in circles, give the search a `max_depth`.** Otherwise it stays on
  that path until memory runs out. A tree may be infinite, so long as the advice always finishes.

## Finding the best solution
`minimize` and `maximize` take a score in place of a test. A score is anything ordered, such as an
Int, a float or a tuple, or none for a dead end. Each solution scores better than all those before
it, so the last is the best. This program finds the fewest stamps that pay 49.

```stet
import json
import local/departures { Checkpoint, Search }

data Envelope { owed: Int, stamps: Int = 0 }

fn add_a_stamp(envelope: Envelope) -> List<Envelope> {
  fitting = [5, 3].filter(stamp => stamp <= envelope.owed)
  fitting.map(stamp => Envelope { owed: envelope.owed - stamp, stamps: envelope.stamps + 1 })
}

fn stamps_used(envelope: Envelope) -> Int? {
  if envelope.owed == 0 { envelope.stamps } else { none }
}

// No stamp is worth more than 5.
fn at_least(envelope: Envelope) -> Int { envelope.stamps + envelope.owed.ceil_div(5) }

fn fewest_stamps(owed: Int) -> Search<Envelope> {
  start = Envelope { owed }
  departures.minimize(start, add_a_stamp, stamps_used, name: "pay {owed}", bound_of: at_least)
}

fn main() {
  var search = fewest_stamps(49)
  if search.collect().last() is some(best) {
    Console.print("{best.state.stamps} stamps, in {search.steps} steps")
  }
}
```
```text
11 stamps, in 127 steps
```
`bound_of` is optional, but without it that takes 88,114 steps. A *bound* gives a score for any
state, and it's *true* if no finished state at or below that one scores better. A state whose bound
doesn't beat the score to beat is *pruned*, so the search goes no further there. A true bound
changes no solution. **An untrue bound may lose solutions,** even the best, and the search can't
tell.

[demo/main.stet](demo/main.stet) is a fuller program, which finds the shortest delivery round. In
this folder, build it with `stet build demo/main.stet -o tmp/demo`, and run `tmp/demo`.

## The calls
| When you start a search | What it does |
|-|-|
| `weights: [1, 1, 3]` | A departure costs 1 at depths 0 and 1, and 3 from there on. With no weights, each costs 1. |
| `max_depth: 5` | A path has at most 5 moves, counting forced ones. A state at that depth that has options is *cut off*, and is never tested or scored. |
| `name: "pay 11"` | The search refuses the checkpoints of a search with any other name. |
| `starting_score: 100` | A search by score gives only solutions that beat 100. A tie isn't enough. |

| On a search | What it gives or does |
|-|-|
| `next()` | The next solution, or none at the end |
| `advance(max_steps:, max_total:)` | `:found(solution)`, `:paused` or `:exhausted` |
| `collect(max_steps:, max_total:)` | All the solutions up to a limit or the end |
| `latest` | The last solution, which with a score is the best so far |
| `tally` | For each depth, how many solutions `followed` the advice and how many `departed` |
| `trouble_spots()` | The tally's rows that have departures, with the most first |
| `steps`, `pruned` | How many visits it has made to states, and how many of those were pruned |
| `current_total()`, `is_exhausted()` | The total departure that it's trying, and whether it has ended |
| `has_cut_off` | Whether it has cut off a state, so that a deeper limit might find more |
| `score_to_beat()` | The better of the latest solution's score and one that you've set, or with neither, any starting score |
| `set_score_to_beat(score)` | From now on, it gives only solutions that beat that score |

Set a score if you come by a good answer elsewhere. The search carries on from where it is, and any
bound prunes against your score. After the first step, a worse score leaves the score to beat as it
is, since the search can't go back for the paths that it has ruled out.

## Pausing and resuming
A call's two limits are optional. `max_steps` counts that call's visits to states, and `max_total`
is the most total departure to try. To carry on, call again.

To carry on in another process, save `checkpoint()` as JSON or bytes. It holds no states or scores,
so yours needn't be savable. A search by test takes it back with `restore(checkpoint)`. For a search
by score, also save `score_to_beat()`, exactly and even if it's none, and give the two to
`restore_with_score`. To try that, put this `main` in the second program:
```stet
fn main() {
  var search = fewest_stamps(49)
  _ = search.collect(max_steps: 100)
  (saved, saved_score) = (json.encode(search.checkpoint()), search.score_to_beat())

  var resumed = fewest_stamps(49)
  resumed.restore_with_score(json.decode<Checkpoint>(saved), saved_score)
  _ = resumed.collect()
  Console.print("paused at {search.steps} steps, and ended at {resumed.steps}")
}
```
```text
paused at 100 steps, and ended at 127
```
`restore_with_score` forgets any score that you had set, even a better one, so it also takes back a
mistaken score. `restore` alone keeps a set score, and gives only the solutions that beat it.

Restore into a search of the same kind, with the same name, start, functions, weights, depth limit
and starting score. Both calls fail, and change nothing, if they can see a difference.
[NOTES.md](NOTES.md) lists each refusal. **They can't see every difference,** and one that gets by
can lose solutions or give ones that you'd ruled out:
- States are never compared, so give each problem its own name, and put any starting score in it.
- What an untrue bound lost stays lost in its checkpoints, even once the bound is mended. So a
  bound's version belongs in the name too.
- Reordered advice isn't noticed where the paths and the score still fit, so list a state's options
  in the same order every time.
- A wrong saved score can't always be told from one that you set, so write it and the checkpoint in
  one save.
- A checkpoint has no checksum, so keeping it undamaged is the job of whatever stores it.
- A version of this package from before scores could be set may accept a JSON checkpoint that needs
  one, and go on without it.

## What it costs
A search keeps only the options along one path, however long it runs. In return, it makes a round
for each total that some path has, and each round goes over the cheaper paths again, though it
doesn't test or score them again. A step takes under 20 ns, apart from your functions.

So keep weights small, or use few different ones. All the paths through 14 two-way choices take 0.3
million steps with no weights, 2 million with weights 1 to 14, and 358 million with weights that
double at each depth. Weights that fall gently are slow too. All the paths through 16 two-way
choices take 49 million steps with weights of 1000, 999, 998 and so on, and 1.2 million with equal
ones.

## What's proved
These hold for any tree, test, score and weights, across any mix of calls and pauses. Only the paths
within any depth limit count.
- Totals never go down, no path comes twice, and each solution passes your test or beats the score
  to beat.
- With a true bound or none, no solution is skipped. So the greedy path comes first if it passes the
  test or beats any score to beat, and once a search by score has ended, no finished path beats its
  score to beat.
- A solution's state, total and departures are those of its path, and the tally counts just the
  solutions that were given.
- Pausing and resuming changes no solution, no count of steps and no count of pruned visits.
- A checkpoint reads back unchanged from JSON and from bytes, and a search of the same problem
  accepts it with its saved score, unless it counts more than 2^55 steps. Another name or depth
  limit is always refused, and a refusal changes nothing.
- A search never goes deeper than its limit. If it ends with `has_cut_off` false, it has given
  exactly the solutions that it would with no limit.
- A true bound changes no solution and no count in the tally, and no solution takes more steps.
- Once you've set a score, every later solution beats it, until you restore with a saved score, or
  set a worse one while `steps` is 0.

The proofs have these limits:
- They're about calls that return, so they don't say that a search ends or that it can't panic.
- They're checked for states and scores of type Int. That no solution is skipped between one and the
  next is also checked for Text states with F64 scores. A program whose own claims rely on them
  proves them again for its types and functions. That fails if its score runs another search with
  the same types, and can if its function for options may overflow, though the program still works.
- They take a checkpoint to be unedited, from the same problem, and restored with its saved score or
  with any set score set again. Most don't reach across a rewind to an older one.
- Those that compare two runs, such as with and without a pause, a bound or a limit, don't cover a
  score that's set during the runs.

[proved.stet](proved.stet) has the laws, under the numbers of the rules in [NOTES.md](NOTES.md).

## What's only tested
Most of these are tested on generated trees, against a model that lists and sorts every path.
- A search of a finite tree, or with a depth limit, ends, and takes the steps that the model does.
- A state that's cut off is never tested or scored, and `has_cut_off` turns true at that very step.
- The comparisons of two runs still hold when scores are set part way.
- A true bound that's added part way costs no steps.
- The infinity that's named in the panic for a NaN bound loses no solution.
- A checkpoint from an earlier version still resumes, and changing a number in one causes no panic.
- `trouble_spots` breaks ties, and a refusal picks among the other mismatches, as NOTES.md says.
- The programs on this page print what's shown.
