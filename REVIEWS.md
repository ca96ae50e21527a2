# Reviews

## 2027-01-08, of 0fa3858
**No bug was found.** There are some hazards below, for the owner to decide.

### What was tried
All of it was from separate programs that import the package.
- 20,000 small knapsacks with float scores and many ties, against a table's known best. They had
  weights, a bound, starting scores, scores set at random, 157,597 resumptions through JSON and
  13,287 rewinds. None gave a wrong answer, and no resumption changed a solution or a count.
- Checkpoints that five earlier versions really saved, at every step of 300 searches, as JSON and as
  bytes. All 72,501 resume to the same solutions, steps and tally. A program that keeps a checkpoint
  in a saved type of its own still builds after upgrading from the last version.
- Checkpoints cut short at every byte, which can't be read, and 18,128 flipped bits, with no panic.
- NaN as a score, starting score, set score or bound, alone and inside a tuple, list, record, Box or
  Frozen. Each is a panic.
- A million options, a million moves, a million weights of 2^32 - 1, and a name with quotes, a NUL
  and an emoji. None took over 1.2 s. A large state, score or argument doesn't slow the steps.
- A score that runs another search, limits of 0, -1 and the largest allowed, the demo, and the step
  counts that README.md gives.

### For the owner to decide
README.md or NOTES.md allows each of these, but each loses an answer or gives an unwanted one with no
warning. They're worst first, and each was seen. Unless it says otherwise, the search is for the
lowest score in the ticket's tree, with its bound. D scores 7 and comes first, and E scores 4.

1. **Resuming as README.md says can make a later rewind lose the best solution.** Save a checkpoint
   and its score after D, and again after E. In a new search, set 4 and restore the second. Then set
   7 and restore the first. The search ends with D as its latest solution, and never gives E, though
   the user only set scores in order to resume. The original search, rewound, gives E again. E is
   also lost if a crash leaves the newer score beside the older checkpoint. Should a score that's
   set just to resume outlast that checkpoint?
2. **A refused checkpoint leaves its score behind.** With no bound, a search named "monday" is set 3
   and saved. As README.md says, set that score on one named "tuesday", and restore. That fails with
   `:name`. A caller who then carries on from the start gets no solution, and not D and E, since the
   3 is still set and can't be unset. Should the score go in with the checkpoint, in one call?
3. **`restore` accepts the wrong score.** Set 3, run to the end and save. Restore that into a search
   that's been set 9. It has ended with no solution and 9 to beat, though D and E beat 9. The same
   happens with starting scores of 3 and 9.
4. **A mistaken score can't be taken back,** which departs from the ticket, as NOTES.md's first
   question says. Take D, set 4, and then set 6. The score to beat stays 4, and E isn't given. By
   the ticket it would be 6, and E would come. The call doesn't say that it ignored the 6.
5. **But after a rewind to the start, a worse score is taken.** Save at step 0, take D, set 4,
   restore, and set 9. The search gives D and E, and neither beats 4. That's within rule 13 only if
   "before the first step" includes a rewound search. README.md now says that it does.
6. **Rolling back loses a set score that's saved as JSON.** With no bound, take D, set 3 and save.
   The last version (d35ff06) accepts that checkpoint, and gives E.
7. **Problems with no name can be confused.** The checkpoint of README.md's stamp search for 7, which
   ends with no solution, makes the search for 11 end with none, and not three.
8. **Damage can go unnoticed.** Of the 18,128 flipped bits, 624 were accepted, and 36 of those
   changed the solutions that followed. A checkpoint has no checksum.
9. **Mistakes in the caller's functions aren't caught.** An untrue bound of 5 everywhere, with 5 to
   beat, loses E. Advice that goes in a circle, with no depth limit, took 700 MB in 0.4 s, by which
   time it had made 10 million steps.
