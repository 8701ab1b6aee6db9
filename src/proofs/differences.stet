// Why the differences by pitcher add up to the gap between two results.
part of explanation

// How much more than its rival a crow drinks from the first `count` pitchers.
spec fn lead_from(turns: [Played], crow: Crow, count: Int) -> Int {
  turns.sum(played => {
    sips = if played.move is :drink(at) and at < count { played.sips } else { 0 }
    if played.crow == crow { sips } else { -sips }
  })
}

proof fn one_more_pitcher(turns: [Played], at: Size) {
  claim every crow: Crow {
    lead_from(turns, crow, at + 1)
      == lead_from(turns, crow, at) + drunk_at(turns, crow, at) - drunk_at(turns, crow.rival(), at)
  }

  if not turns.is_empty() { one_more_pitcher(turns[..turns.size - 1], at) }
}

// Every sip in a line is drunk from one of the game's pitchers.
proof fn pitchers_hold_every_sip(start: Game, move: Move, line: Line, crow: Crow) {
  require is_best_line(start, move, line)

  spec count = start.position.pitchers.size
  claim lead_from(line.shown, crow, count) == line.end.lead(crow) - start.lead(crow)

  pitchers_stay(start, start.turns.size)
  prove every index, played in line.shown {
    played.sips == 0 or (played.move is :drink(at) and at < count)
  } by {
    pitchers_stay(line.end, start.turns.size + index)
  }
}

proof fn pitchers_stay(game: Game, count: Int) {
  require 0 <= count <= game.turns.size
  claim game.position_after(count).pitchers.size == game.setup.pitchers.size

  if count > 0 { pitchers_stay(game, count - 1) }
}
