// A cousin who makes the family's camps under the same sky, and is careful about hay and pens, but
// deals with nobody. The page shows his fortune beside the family's.
import ./game { Game, Year }
import ./hay { with_enough_hay }
import ./land { Valley }
import ./market { Trade }
import ./need { modest_fortune }
import ./seasons { face_winter, set_out }
import ./stock { Count }
import ./thaw { thaw }
import ./weather { Seed }

// Enough hay, and one more pen if it's needed and the herd can stand the cost.
pub fn careful_trade(game: Game, camp: Valley) -> Trade {
  care = Game { ..game, camp }.care_by(:family)
  builds = care.penned() < care.flock.small() and care.flock.small() >= modest_fortune
  with_enough_hay(game, Trade { pens: if builds { 1 } else { 0 } })
}

// The cousin's fortune after each of these years. It's 0 once he has had to leave the steppe.
pub fn cousins_fortunes(seed: Seed, years: [Year]) -> List<Count> {
  var game = Game(seed), fortunes = List<Count>()
  for year in years {
    live_through(edit game, year) catch refusal {
      if refusal != :too_few_at_home { panic("the cousin can make any camp that the family did") }
      break
    }

    fortunes.push(game.fortune())
  }

  fortunes + List.filled(years.size - fortunes.size, Count(0))
}

fn live_through(edit game: Game, year: Year) {
  set_out(edit game, year.pasture)
  face_winter(edit game, year.camp, careful_trade(game, year.camp))
  thaw(edit game)
}
