# Notes

## Open questions
None.

## Rules that always hold
1. Water drunk plus water remaining always equals the starting amount.
2. Pebbles never leave a pitcher.
3. A crow drinks all that its beak reaches and no more, drops only a pebble that's in the heap and
   that it can lift, and never spills a pitcher.
4. On a solved setup the computer gets at least the score it predicted. So `stop` is refused while
   its lead is less than it last predicted, even if that was partway through a large game.
5. A handicap called fair produces a draw under best play. Typing a setup with just the change that
   the handicap states gives the same game as taking it.
6. A move is blamed for exactly the sips that it gave away, and a best move is never blamed. The two
   results that `why` shows differ by those sips, and its differences by pitcher add up to them.
7. Every game ends, and only when neither crow can move or a player stops it.
8. A position that's small enough to solve stays so after every move.
9. Every line of play that `why` shows can really be played, gives nothing away after its first
   move, and reaches the sips and result that it states.
10. Asking why changes nothing: not the game, the prediction, the handicaps, the next random setup
    or what the computer plays next.
11. Stopping isn't a move. It has no number, shifts no water or pebble, and is never blamed, hinted
    or done by the computer. Its result is exactly the `Sips:` line that's shown with it.
12. Pebbles that nobody can lift never change whether a position is solved, or its predictions,
    hints, guesses and verdicts. They're still shown, and dropping one is refused as too heavy.

## Other rules
**Setups and play**
- In every setup Long's beak is longer, Strong lifts more, and some crow has a move.
- There are at most 26 pitchers, one for each letter. A width, height, pebble, beak or lift is from
  1 to 1,000. The heap has no limit.
- A pebble may be dropped in a dry pitcher, which is a way to spend a turn.
- A head start is only points. It takes no water from the pitchers.
- The computer predicts its lead, and promises no number of sips. When a player's mistake raises the
  prediction, the computer says so at once.
- Of several best moves, the one that's named or played is the first that `moves` lists.
- `new` and `handicap N` keep the player's side.
- `undo` and `retry` replay the game from its start, so they aren't moves and take no pebble out of
  a pitcher. The computer predicts afresh for the replay.
- A stopped game is over like any other, until `undo` or `retry` goes back to one of its moves or a
  new game starts. A stop that's refused takes one line, which repeats the prediction.

**Reviews and `why`**
- "Gave away 2 sips" is counted in the final lead, so one sip that changes beaks counts as two.
- A review follows each game that's finished or stopped. It skips moves made while the game was too
  large to solve.
- Where a mistake changes its own crow's result under best play, head start included, its line says
  so, as in "turning a win into a loss". A review that blames any move ends by naming the worst,
  which is the one that gave away most, and the earliest on a tie.
- `review`, and `why` about an earlier move, assume best play to the end even in a stopped game.
  Only `stop` says so, straight after the `Game over:` line, and only if its review blames a move.
- `why` alone prints the review if no move is blamed. `why 3` explains a move of either crow, even
  once the game is over, while `why 3 b` is about dropping a 3 in b.
- `why` gives the review's verdict, with "would" if the move was typed. Then comes the move and the
  best play after it, as far as the last drink, with the sips and the result. For a mistake it does
  the same for the best move, and lists where a crow drinks different amounts in the two lines, by
  pitcher and with Long first.
- `why` refuses in one line, for the first of these that applies: no move has that number, the typed
  move couldn't be played there, or the position before the move is too large to solve.

**Handicaps**
- A handicap is for the setup's start, and not for the position in play. It replaces any head start
  and any earlier handicap, says so, and lasts until another setup is named. While one is in play,
  the list names it, and keeps the numbers that it had.
- The handicaps that are tried are a head start, the other crow moving first, a beak or a lift
  that's changed by one, and one pebble more or fewer, of a size that's in the heap. One that makes
  the setup too large, or breaks a rule for setups, isn't offered. If only its head start makes a
  setup unfair, the one offer is to drop it.
- A setup keeps the crow that it names first, Long by default, even if that crow has no move and is
  skipped. Every handicap is judged and played with that crow first, except "moves first", which
  names the other. The `New game:` line has `first=strong` exactly when the setup or its handicap
  names Strong.

**The terminal**
- Capitals make no difference in a typed line, but the command line has to be in lower case.
- Pitchers that are over 20 rows deep or 72 columns wide in all are shown only in the table.
- Even in a pipe, the greeting and the `New game:` line are shown before solving, each move as it's
  made and before any new prediction, and the board and result before the review is worked out.
- A line that's refused changes nothing. The program exits with 0 at `quit` or the end of its input,
  2 for a bad command line, 1 if it can't read its input, 101 if it can't write its output and 141
  if that's a closed pipe. It saves nothing.
- Many games take about the memory that the largest takes alone, however they're restarted. Going
  back to a large position forgets all that was solved. Replaying a small setup, or going back to a
  small position, keeps it, so that's quick but may reach about twice the memory of one game.
