// Shows why a move is good or bad, by playing on from it.
part proofs/differences

import ./coach { Mistake, cost, judge }
import ./game { Game, Played, Turn, drunk_in }
import ./outlook { final_lead, forecast }
import ./position { Crow, Move }
import ./solver { Solver, is_within_effort }

// `end` is the game as it finishes, if only best play follows the first of the `shown` moves. Those
// stop at the last drink, so the score at the end is also the one that they reach.
pub data Line { shown: List<Played>, end: Game }

pub data Explanation { line: Line, comparison: Comparison? }

// What a move gave away, the line that follows the better move, and where the two lines differ.
pub data Comparison { mistake: Mistake, better_line: Line, differences: List<Difference> }

// What a crow drinks from the pitcher `at` in a move's own line, and in that of the better move.
pub data Difference { crow: Crow, at: Size, sips: Int, instead_of: Int }

// Whether a line begins with the move, goes on with best play and is shown up to its last drink.
// The claims on Game say that the moves of `end` can be played, and that they lead to its score.
pub spec fn is_best_line(start: Game, move: Move, line: Line) -> Bool {
  (end, first) = (line.end, start.turns.size)
  end.setup == start.setup
    and end.position.is_over()
    and line.shown.first()?.move == move
    and (line.shown.size == 1 or line.shown.last()?.move is some(:drink(_)))
    and (start.turns + line.shown).is_prefix_of(end.turns)
    and (every index in first + 1..end.turns.size { cost(end.turn_at(index)) == 0 })
    and every crow: Crow {
      end.drunk(crow) == start.drunk(crow) + drunk_in(line.shown, crow)
    }
}

pub spec fn is_difference(difference: Difference, turns: [Played], better_turns: [Played]) -> Bool {
  difference.sips == drunk_at(turns, difference.crow, difference.at)
    and difference.instead_of == drunk_at(better_turns, difference.crow, difference.at)
    and difference.sips != difference.instead_of
}

// The lead that a crow loses by these differences: the sips that it misses, and its rival's extra.
pub spec fn lost_by(differences: [Difference], crow: Crow) -> Int {
  differences.sum(difference => {
    missed = difference.instead_of - difference.sips
    if difference.crow == crow { missed } else { -missed }
  })
}

// Returns none if the position is too large to solve.
pub fn explain(start: Game, move: Move, edit solver: Solver) -> Explanation? {
  require start.allows(move)

  spec crow = start.position.turn
  spec lost = cost(Turn { before: start.position, move })
  claim (result is none) == not is_within_effort(start.position)
  claim if result is some(found) {
    is_best_line(start, move, found.line)
      and found.line.end.lead(crow) == final_lead(start, crow) - lost
      and (found.comparison is none) == (lost == 0)
  }

  // The two results differ by exactly the sips that the move is blamed for.
  claim if result is some(found) and found.comparison is some(comparison) {
    (mistake, better_line) = (comparison.mistake, comparison.better_line)
    is_best_line(start, mistake.better, better_line)
      and mistake.index == start.turns.size
      and mistake.sips == lost
      and better_line.end.lead(crow) == mistake.best_lead
      and better_line.end.lead(crow) - found.line.end.lead(crow) == mistake.sips
  }

  // The differences by pitcher are real, and account for all of those sips.
  claim if result is some(found) and found.comparison is some(comparison) {
    lost_by(comparison.differences, crow) == comparison.mistake.sips
      and every difference in comparison.differences {
        is_difference(difference, found.line.shown, comparison.better_line.shown)
      }
  }

  verdict = judge(Turn { before: start.position, move }, edit solver)
  if verdict is :too_large { return none }

  line = play_on(start, move, edit solver)
  :gave_away(sips, better) = verdict else return Explanation { line, comparison: none }

  best_lead = forecast(start, start.position.turn, edit solver)
  mistake = Mistake { index: start.turns.size, sips, better, best_lead }
  better_line = play_on(start, better, edit solver)

  // What each line adds to the crow's lead is the sum of what it adds at each pitcher.
  proof pitchers_hold_every_sip(start, move, line, crow)
  proof pitchers_hold_every_sip(start, better, better_line, crow)
  differences = compare(line.shown, better_line.shown, start.position.pitchers.size)
  Explanation { line, comparison: Comparison { mistake, better_line, differences } }
}

fn play_on(start: Game, move: Move, edit solver: Solver) -> Line {
  require start.allows(move)

  spec crow = start.position.turn
  spec turn = Turn { before: start.position, move }
  claim is_best_line(start, move, result)
  claim result.end.lead(crow) == final_lead(start, crow) - cost(turn)

  var end = copy start
  end.play(move)
  while not end.position.is_over() {
    invariant end.setup == start.setup and (start.turns + [turn.played()]).is_prefix_of(end.turns)
    invariant final_lead(end, crow) == final_lead(start, crow) - cost(turn)
    invariant every index in start.turns.size + 1..end.turns.size { cost(end.turn_at(index)) == 0 }

    // allow(slow-guard): it's one check of a move, after a whole search.
    end.play(solver.best_move(end.position))
  }

  shown = to_last_drink(end.turns[start.turns.size..])

  // The moves that aren't shown are drops, so they add nothing to either crow's sips.
  spec hidden = end.turns[start.turns.size + shown.size..]
  prove end.turns == start.turns + shown + hidden
  prove every played in hidden { played.sips == 0 }
  prove every drinker: Crow { drunk_in(hidden, drinker) == 0 }
  Line { shown, end }
}

// Keeps the first move even if nothing is drunk.
fn to_last_drink(turns: [Played]) -> List<Played> {
  require not turns.is_empty()
  claim not result.is_empty() and result.is_prefix_of(turns)
  claim result.size == 1 or result[result.size - 1].move is :drink(_)
  claim every played in turns[result.size..] { played.move is :drop(_, _) }

  last = turns.find_last_where(played => played.move is :drink(_)) else 0
  copy turns[..last + 1]
}

// Lists the differences by pitcher, with Long's before Strong's.
fn compare(turns: [Played], better_turns: [Played], pitcher_count: Size) -> List<Difference> {
  claim every difference in result { is_difference(difference, turns, better_turns) }
  claim every crow: Crow {
    lost_by(result, crow)
      == lead_from(better_turns, crow, pitcher_count) - lead_from(turns, crow, pitcher_count)
  }

  var differences = List<Difference>()
  for at in 0..pitcher_count {
    invariant every crow: Crow {
      lost_by(differences, crow) == lead_from(better_turns, crow, at) - lead_from(turns, crow, at)
    }

    proof one_more_pitcher(turns, at)
    proof one_more_pitcher(better_turns, at)
    spec earlier = differences
    for index, crow in Crow.all {
      invariant every loser: Crow {
        lost_by(differences, loser)
          == lost_by(earlier, loser) + Crow.all[..index].sum(drinker => {
            missed = drunk_at(better_turns, drinker, at) - drunk_at(turns, drinker, at)
            if drinker == loser { missed } else { -missed }
          })
      }

      (sips, instead_of) = (drunk_from(turns, crow, at), drunk_from(better_turns, crow, at))
      if sips != instead_of { differences.push(Difference { crow, at, sips, instead_of }) }
    }
  }

  differences
}

fn drunk_from(turns: [Played], crow: Crow, at: Size) -> Int {
  claim result == drunk_at(turns, crow, at)

  turns.sum(played => if played.crow == crow and played.move == :drink(at) {
    played.sips
  } else {
    0
  })
}

spec fn drunk_at(turns: [Played], crow: Crow, at: Int) -> Int {
  drunk_in(turns.filter(played => played.move is :drink(pitcher) and pitcher == at), crow)
}
