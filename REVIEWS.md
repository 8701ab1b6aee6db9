# Reviews

## 2027-01-09, at d617567
No bug was found. The points at the end are gaps that README.md or NOTES.md already names.

### What was tried
- 1,500 random sessions of 60 commands, against a separate model of the rules that tries every
  move. They had up to three pitchers and five pebbles, all three sides, head starts, stuck crows and
  `splash=no`, and mixed moves, `hint`, `moves`, `review`, `why`, `stop`, `undo`, `retry`, `new`,
  `play` and `handicap`. Every score, prediction, verdict and line of play agreed, and every handicap
  that was taken was a draw. 1,702 stops were accepted, and 320 were refused as in point 1.
- 200 games of `market`, 146 of them stopped. The water added up, no prediction was lowered or
  missed, and a stop left the review as it was.
- Stopping twice, before any move and with a head start, and going back afterward. The 15 given
  cases match byte for byte.
- Odd input: bytes that aren't UTF-8, emoji, CRLF, the extreme 64-bit numbers, a 200 MB line, bad
  setups and options, a closed input, a full output, and the program piped into itself.
- About 1,700 setups at the limit of "small", drawn and then tuned to be slow.

### For the owner to decide
1. **Should `stop` work while the computer is short of its prediction?** The ticket says that it ends
   a game against the computer too, but SPEC.md promises the computer its score, and the program
   follows SPEC.md. So a player who's out of time may get no result. In `tmp/main orchard`, `stop`
   prints "We can't stop yet: I said I'll win by at least 1." It's also refused on the player's first
   turn as Strong in `garden` and `porch`. In the random sessions, about one in four stops of a game
   against the computer was refused. This is the open question in NOTES.md.
2. **Should solving have a limit on time and memory?** Setups that count as small can cost more than
   the ten seconds and 3 GB that README.md gave, or the minute and 4 GB for handicaps. A smaller
   machine could run out of memory and lose the game in play. These were tuned to be hard. The slowest
   that was found with pebbles up to 9 and pitchers 20 deep took 8 s.
   - `tmp/main pitchers=531x1000:460072 beaks=202,199 lifts=120,992 first=strong
     heap=120,177,177,177,225,418,443,505,510,513,513,586,689,851,896,982,992` takes 44 s and 6 GB to
     start. With `handicap` it takes 87 s in all, and 11 GB.
   - `tmp/main pitchers=2x200:324 beaks=61,26 lifts=12,30
     heap=2,5,9,11,12,12,13,15,17,18,19,24,26,28,29,30` takes 26 s to start, and two minutes in all
     with `handicap`. With `--play both` it starts at once, but `12a` and `stop` then wait 27 s for
     the review, and the result isn't shown until that's done.
3. **Should the computer show its moves as it makes them?** A run of them is printed only when it
   ends. With 26 pitchers of `1000x1000:5`, ten pebbles of each size from 4 to 1,000 and
   `lifts=3,1000`, nothing at all is printed for 69 s.
4. **Should trivial games count as small?** With 12 pitchers of `1x4:2` and `heap=`, or with
   `heap=1,2,2,2,3,4,5,6,7` (the garden and two stones that nobody can lift), the setup is "too large
   to solve". So it starts with no prediction, and gets no handicaps.
5. **Should a stopped game say that its review, and a fair handicap, assume play to the end?** Both
   are as the ticket asks, but may surprise a player. With `--play both porch`:
   - `3a` and `stop` print "Game over: it's a draw.", and then that move 1 gave away 2 sips, "turning
     a win into a loss".
   - `handicap 1` says "Best play is now a draw.", and `stop` then prints "Strong wins by 1." before
     any move, by the head start alone.

## 2027-01-09, at 6e0562a
No bug was found. This review looked where the one above didn't, and its five points are still open.

### What was tried
- The picture, the table and the heap, read back on 24,225 boards against a count of each cell. They
  came from 2,901 drawn setups of up to 26 pitchers, with dry and full pitchers, beaks longer than
  the pitcher is deep, and sizes on both sides of the picture's limits. All agreed.
- Typing each of those setups back in from its `New game:` line, which gave the same start. So did
  2,198 handicaps, and each was then called fair as it is.
- A real terminal: Ctrl-C at the prompt and while solving, Ctrl-D in and after a line, pausing and
  resuming, arrow keys, pasted lines and a hangup. Also non-blocking pipes, a slow reader, and near
  misses of the commands and options.
- Long sessions: 400 games of `market` in one, and 300 of `random` in another. Every random setup
  was solved, and no reply that was timed took over a third of a second.
- The time of `moves`, `why`, `undo` and a reply to a bad move, in 6,384 drawn setups at the limit of
  "small". No start or reply took over 4 s. In the second setup of point 2 above, `moves` took 3 s
  and `why 2a` took 1 s, after the 26 s to start.
- The computer's guesses against best play, in 18 games of named setups that were made too large
  with stones that nobody can lift.

### For the owner to decide
6. **Should a handicap give Long back the first move, if Long lost it only for having no move?**
   `tmp/main --play both porch heap=4,4,5 first=long` starts with Strong, since Long can lift nothing.
   `handicap` offers "Long lifts pebbles up to size 4" as enough alone for a draw. `handicap 2` is a
   draw, but Strong still begins. Make that change by hand, with
   `new porch heap=4,4,5 first=long lifts=4,5`, and Long begins and wins by 6. It isn't counted as a
   bug, since the `New game:` line says `first=strong` both before and after the handicap.
7. **Should there be a way back from a slip of the keys?** `new`, `undo` and `retry` drop moves at
   once, and nothing brings them back. A stop can't be taken back by itself either. With
   `--play both`, after `1a` and `stop`, `retry 2` has no move to go to, and `undo` takes back the
   `1a` too. After `stop` before any move, `undo` is refused and the game stays over. That's as the
   ticket asks.
8. **Should replaying one setup keep using more memory?** One session of `market`, replayed by `new`
   with `moves` on each turn, reached 129 MB after 50 games and 609 MB after 400. With `new random`
   it stayed under 50 MB. README.md says that nothing limits the memory that solving takes.

Point 4 above also changes results. In `tmp/main orchard heap=1,1,2,3,3,3,5,5,6,7`, nobody can lift
the two extra stones, so best play is still a win for Strong by 1. But the computer guesses, and as
Strong it loses by 2 against best play. The review can't judge the move that lost it.
