# Reviews

## 2027-01-09, at d617567
No bug was found. The points at the end are gaps that README.md or NOTES.md already names.

### What was tried
- 1,500 random sessions of 60 commands, against a separate model of the rules that tries every
  move. They had up to three pitchers and five pebbles, all three sides, head starts, stuck crows and
  `splash=no`, and mixed moves, `hint`, `moves`, `review`, `why`, `stop`, `undo`, `retry`, `new`,
  `play` and `handicap`. Every score, prediction, verdict and line of play agreed, and every handicap
  that was taken was a draw. 1,702 stops were accepted, and 320 were refused as in point 1.
- 200 games of `market`, 146 of them stopped. The water added up, no prediction was lowered or
  missed, and a stop left the review as it was.
- Stopping twice, before any move and with a head start, and going back afterward. The 15 given
  cases match byte for byte.
- Odd input: bytes that aren't UTF-8, emoji, CRLF, the extreme 64-bit numbers, a 200 MB line, bad
  setups and options, a closed input, a full output, and the program piped into itself.
- About 1,700 setups at the limit of "small", drawn and then tuned to be slow.

### For the owner to decide
1. **Should `stop` work while the computer is short of its prediction?** The ticket says that it ends
   a game against the computer too, but SPEC.md promises the computer its score, and the program
   follows SPEC.md. So a player who's out of time may get no result. In `tmp/main orchard`, `stop`
   prints "We can't stop yet: I said I'll win by at least 1." It's also refused on the player's first
   turn as Strong in `garden` and `porch`. In the random sessions, about one in four stops of a game
   against the computer was refused. This is the open question in NOTES.md.
2. **Should solving have a limit on time and memory?** Setups that count as small can cost more than
   the ten seconds and 3 GB that README.md gave, or the minute and 4 GB for handicaps. A smaller
   machine could run out of memory and lose the game in play. These were tuned to be hard. The slowest
   that was found with pebbles up to 9 and pitchers 20 deep took 8 s.
   - `tmp/main pitchers=531x1000:460072 beaks=202,199 lifts=120,992 first=strong
     heap=120,177,177,177,225,418,443,505,510,513,513,586,689,851,896,982,992` takes 44 s and 6 GB to
     start. With `handicap` it takes 87 s in all, and 11 GB.
   - `tmp/main pitchers=2x200:324 beaks=61,26 lifts=12,30
     heap=2,5,9,11,12,12,13,15,17,18,19,24,26,28,29,30` takes 26 s to start, and two minutes in all
     with `handicap`. With `--play both` it starts at once, but `12a` and `stop` then wait 27 s for
     the review, and the result isn't shown until that's done.
3. **Should the computer show its moves as it makes them?** A run of them is printed only when it
   ends. With 26 pitchers of `1000x1000:5`, ten pebbles of each size from 4 to 1,000 and
   `lifts=3,1000`, nothing at all is printed for 69 s.
4. **Should trivial games count as small?** With 12 pitchers of `1x4:2` and `heap=`, or with
   `heap=1,2,2,2,3,4,5,6,7` (the garden and two stones that nobody can lift), the setup is "too large
   to solve". So it starts with no prediction, and gets no handicaps.
5. **Should a stopped game say that its review, and a fair handicap, assume play to the end?** Both
   are as the ticket asks, but may surprise a player. With `--play both porch`:
   - `3a` and `stop` print "Game over: it's a draw.", and then that move 1 gave away 2 sips, "turning
     a win into a loss".
   - `handicap 1` says "Best play is now a draw.", and `stop` then prints "Strong wins by 1." before
     any move, by the head start alone.
