// How a game will end, if both crows play their best from here on.
import ./game { Game }
import ./position { Crow }
import ./solver { Solver, worth_to }

// The lead that a crow ends with. It counts the head start and the sips drunk so far.
pub spec fn final_lead(game: Game, crow: Crow) -> Int {
  game.lead(crow) + worth_to(crow, game.position)
}

pub fn forecast(game: Game, crow: Crow, edit solver: Solver) -> Int {
  claim result == final_lead(game, crow)

  game.lead(crow) + solver.solve(crow, game.position)
}
