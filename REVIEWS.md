# Reviews

## 2027-01-08, of 0fa3858
**No bug was found.** There are some hazards below, for the owner to decide.

### What was tried
All of it was from separate programs that import the package.
- 20,000 small knapsacks with float scores and many ties, against a table's known best. They had
  weights, a bound, starting scores, scores set at random, 157,597 resumptions through JSON and
  13,287 rewinds. None gave a wrong answer, and no resumption changed a solution or a count.
- Checkpoints that five earlier versions really saved, at every step of 300 searches, as JSON and as
  bytes. All 72,501 resume to the same solutions, steps and tally. A program that keeps a checkpoint
  in a saved type of its own still builds after upgrading from the last version.
- Checkpoints cut short at every byte, which can't be read, and 18,128 flipped bits, with no panic.
- NaN as a score, starting score, set score or bound, alone and inside a tuple, list, record, Box or
  Frozen. Each is a panic.
- A million options, a million moves, a million weights of 2^32 - 1, and a name with quotes, a NUL
  and an emoji. None took over 1.2 s. A large state, score or argument doesn't slow the steps.
- A score that runs another search, limits of 0, -1 and the largest allowed, the demo, and the step
  counts that README.md gives.

### For the owner to decide
README.md or NOTES.md allows each of these, but each loses an answer or gives an unwanted one with no
warning. They're worst first, and each was seen. Unless it says otherwise, the search is for the
lowest score in the ticket's tree, with its bound. D scores 7 and comes first, and E scores 4.

1. **Resuming as README.md says can make a later rewind lose the best solution.** Save a checkpoint
   and its score after D, and again after E. In a new search, set 4 and restore the second. Then set
   7 and restore the first. The search ends with D as its latest solution, and never gives E, though
   the user only set scores in order to resume. The original search, rewound, gives E again. E is
   also lost if a crash leaves the newer score beside the older checkpoint. Should a score that's
   set just to resume outlast that checkpoint?
2. **A refused checkpoint leaves its score behind.** With no bound, a search named "monday" is set 3
   and saved. As README.md says, set that score on one named "tuesday", and restore. That fails with
   `:name`. A caller who then carries on from the start gets no solution, and not D and E, since the
   3 is still set and can't be unset. Should the score go in with the checkpoint, in one call?
3. **`restore` accepts the wrong score.** Set 3, run to the end and save. Restore that into a search
   that's been set 9. It has ended with no solution and 9 to beat, though D and E beat 9. The same
   happens with starting scores of 3 and 9.
4. **A mistaken score can't be taken back,** which departs from the ticket, as NOTES.md's first
   question says. Take D, set 4, and then set 6. The score to beat stays 4, and E isn't given. By
   the ticket it would be 6, and E would come. The call doesn't say that it ignored the 6.
5. **But after a rewind to the start, a worse score is taken.** Save at step 0, take D, set 4,
   restore, and set 9. The search gives D and E, and neither beats 4. That's within rule 13 only if
   "before the first step" includes a rewound search. README.md now says that it does.
6. **Rolling back loses a set score that's saved as JSON.** With no bound, take D, set 3 and save.
   The last version (d35ff06) accepts that checkpoint, and gives E.
7. **Problems with no name can be confused.** The checkpoint of README.md's stamp search for 7, which
   ends with no solution, makes the search for 11 end with none, and not three.
8. **Damage can go unnoticed.** Of the 18,128 flipped bits, 624 were accepted, and 36 of those
   changed the solutions that followed. A checkpoint has no checksum.
9. **Mistakes in the caller's functions aren't caught.** An untrue bound of 5 everywhere, with 5 to
   beat, loses E. Advice that goes in a circle, with no depth limit, took 700 MB in 0.4 s, by which
   time it had made 10 million steps.

## 2027-01-08, of c234a5f
A second review of the same code, which looked where the first didn't. **No bug was found.** There
are five more hazards below, and the nine above are still open.

### What was tried
All of it was from separate programs that import the package.
- 20,000 searches of all three kinds, against a model written afresh in Python. Their graphs had
  circles, shared states, repeated options and forced moves, with depth limits from 0, untrue bounds
  and weights up to 2^32 - 1. After each of 400,000 calls, the solutions, departures, counts, current
  total, `has_cut_off`, score to beat, tally and order of `trouble_spots` all matched.
- Those searches ran in tasks, were copied in and out of isolated ones, and were resumed 80,594
  times through strict JSON and bytes. A JavaScript build gave the same output as the native one.
- 17 kinds of score, such as Text, Decimal, dates, i128, records, infinities and Int's extremes, and
  7 kinds of state, such as a Map, a recursive variant, none and NaN. Each did just what Int does,
  with a score set and a resumption at every step of the ticket's tree.
- Known answers: the counts for 0 to 10 queens, and the fewest stamps for 0 to 300.
- Long runs: 453 million steps at 13 ns each, 4 million solutions, and 2 million rounds of setting a
  score and restoring. None took over 14 MB.
- Shipping: `stet release` of the package, and `stet accept`, `stet release` and `stet prove deps`
  in a program made of README.md's five examples, which prints what README.md says. A score that
  runs another search is released too, and only stops a claim of the caller's, as README.md warns.

### For the owner to decide
README.md allows each of these, and each was seen. They're worst first. The first three use the
ticket's tree, where D, E, F and G score 7, 4, 9 and 8.

1. **Advice in a new order is accepted by `restore`, and changes the best solution.** Run a search
   for the lowest score to its end, with E as its latest, and save. Restore that where A lists C
   before B, as it might if the caller's data loads in another order. The search has ended with G as
   its latest solution and 8 to beat, though G was never given. With a test that passes everything,
   a checkpoint from just after D goes on to D, G and E, so D comes twice and F never. Should a
   caller be able to give a fingerprint of a state, for `restore` to compare?
2. **The panic for a NaN bound gives advice that can lose the best solution.** It says to "return an
   infinity for a state that has no bound", but not which. For the lowest score, a bound of
   `F64.infinity()` everywhere gives only D, and its negative gives D and E. Should it name the sign?
3. **Mending an untrue bound doesn't mend its checkpoints.** With a bound of 7 everywhere, run a
   search for the lowest score to its end, and save. A search with the true bound accepts that, and
   has ended with 7 to beat, though E scores 4. Should README.md say that a bound's version belongs
   in the name, as it does of starting scores?
4. **A goal that still has options is never tested.** From 1, with options n + 1 and n * 2, a test of
   n == 3 and `max_depth: 4`, there's no solution, though the advice reaches 3 in two moves.
   `has_cut_off` is true, which README.md reads as "there's none this short", and no deeper limit
   would help. Should README.md say outright to list no options for a goal?
5. **Weights that fall gently with depth are very slow.** All the paths through 20 two-way choices
   take 24 million steps and 0.3 s with `weights: [1000]`. With 1000, 999, 998 and so on, they take
   1.5 billion and 21 s, and with 1000 / (depth + 1), 3.6 billion and 51 s. README.md says to keep
   weights small or few, but its one very slow example is of weights that double.
