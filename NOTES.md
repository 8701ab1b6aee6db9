# Notes

## Open questions
1. **May a heavy stone earn another turn?** The spec doesn't say what strength is good for. With
   strictly alternating turns it's a burden: Long can drink whatever Strong raises, so heavy stones
   only feed Long. In a trial of 720 random setups Strong won none, and lifting more made it worse
   off in nine out of ten. So a stone that the other crow couldn't lift lands with a splash, and its
   crow goes again. The setup word `splash=no` gives the game without that rule.
2. **What is the "score" that the computer predicts?** Here it's the lead: its own sips, less the
   other crow's, with any head start counted. Water can be left over, so the way to drink the most
   isn't always the way to win, and the computer promises no number of sips.
3. **Which setups are "small"?** Here it's an estimate from the numbers of pitchers and pebbles, so
   the answer is known at once, but it errs both ways. It counts pebbles that nobody can lift and
   pitchers that are dry, so the garden with a 6 and a 7 added is "too large", and so is any game
   with 12 pitchers, even at its last move. Yet an odd small setup can take gigabytes. The other way
   is to search every setup up to a limit, which would make the player wait before each guess.

## Rules that always hold
1. Water drunk plus water remaining always equals the starting amount.
2. Pebbles never leave a pitcher.
3. A crow drinks all that its beak reaches and no more, drops only a pebble that's in the heap and
   that it can lift, and never spills a pitcher.
4. On a solved setup the computer gets at least the score it predicted.
5. A handicap called fair produces a draw under best play.
6. A move is blamed for exactly the sips that it gave away, and a best move is never blamed.
7. Every game ends, and only when neither crow can move.
8. A position that's small enough to solve stays so after every move.

## Other rules
- A pebble may be dropped in a dry pitcher, which is a way to spend a turn.
- A head start is only points. It takes no water from the pitchers.
- "Gave away 2 sips" is counted in the final lead, so one sip that changes beaks counts as two.
- A review follows each finished game. It skips moves made while the game was too large to solve.
- When a player's mistake raises the computer's prediction, the computer says so at once.
- `undo` and `retry` replay the game from its start, so they aren't moves and take no pebble out of
  a pitcher. The computer predicts afresh for the replay.
- A handicap is for the setup's start, and not for the position in play. It replaces any head start
  and any earlier handicap, says so, and lasts until another setup is named. While one is in play,
  the list names it, and keeps the numbers that it had.
- The handicaps that are tried are a head start, the other crow moving first, a beak or a lift
  that's changed by one, and one pebble more or fewer, of a size that's in the heap. One that makes
  the setup too large, or breaks the next rule, isn't offered. If only its head start makes a setup
  unfair, the one offer is to drop it.
- In every setup Long's beak is longer, Strong lifts more, and some crow has a move.
- There are at most 26 pitchers, one for each letter. A width, height, pebble, beak or lift is from
  1 to 1,000. The heap has no limit.
- Pitchers that are over 20 rows deep or 72 columns wide in all are shown only in the table.
- A line that's refused changes nothing. The program exits with 0 at `quit` or the end of its input,
  2 for a bad command line, 1 if it can't read its input, 101 if it can't write its output and 141
  if that's a closed pipe. It saves nothing.
- Capitals make no difference in a typed line, but the command line has to be in lower case.
