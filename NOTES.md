# Notes

## Open questions
1. **May a heavy stone earn another turn?** The spec doesn't say what strength is good for. With
   strictly alternating turns it's a burden: Long can drink whatever Strong raises, so heavy stones
   only feed Long. In a trial of 720 random setups Strong won none, and lifting more made it worse
   off in nine out of ten. So a stone that the other crow couldn't lift lands with a splash, and its
   crow goes again. The setup word `splash=no` gives the game without that rule.
2. **What is the "score" that the computer predicts?** Here it's the lead: its own sips, less the
   other crow's, with any head start counted. Water can be left over, so the way to drink the most
   isn't always the way to win, and the computer promises no number of sips.

## Rules that always hold
1. Water drunk plus water remaining always equals the starting amount.
2. Pebbles never leave a pitcher.
3. A crow drinks all that its beak reaches and no more, drops only a pebble that's in the heap and
   that it can lift, and never spills a pitcher.
4. On a solved setup the computer gets at least the score it predicted.
5. A handicap called fair produces a draw under best play.
6. A move is blamed for exactly the sips that it gave away, and a best move is never blamed.
7. Every game ends, and only when neither crow can move.
