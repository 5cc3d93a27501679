// Simple players, for the tests of the game's balance and for those that need a game in progress.
import ./cousin { careful_trade }
import ./dealings { room_with, share_wanted }
import ./game { Game, subsistence }
import ./hay { with_enough_hay }
import ./land { Neighbor, Valley }
import ./market { Trade }
import ./register { home, placed_with }
import ./saga { Move, Saga, play }
import ./stock { Stock }
import ./weather { Seed }

// A careless player buys nothing. The others are careful, and differ in how they treat neighbors.
// An aloof one deals with nobody. A neighborly one answers pleas, and only asks for help when it
// has less than 100. A generous one also takes whatever help is offered, and a mean one is the same
// but ignores pleas.
pub type Player = careless | aloof | neighborly | generous | mean

type Sitting { game: Game, saga: Saga }

fn Sitting.attempt(edit self, move: Move) {
  play(edit @game, move) catch _ { return }
  @saga.moves.push(move)
}

// Plays until the spring of that year, or until the game is over.
pub fn played(player: Player, seed: Seed, until: Int = 99) -> Saga {
  var sitting = Sitting { game: Game(seed), saga: Saga { seed } }
  while not sitting.game.is_over() and sitting.game.year < until {
    if player is not :careless | :aloof { sitting.visit_neighbors(player) }
    sitting.attempt(:give_up)
    sitting.attempt(:set_out(best_pasture(sitting.game)))

    camp = safest_camp(sitting.game)
    trade = if player == :careless { Trade {} } else { careful_trade(sitting.game, camp) }
    sitting.attempt(:face_winter(camp, trade))
    sitting.attempt(:thaw)
  }

  sitting.saga
}

// Adds plain years to a game: a summer at Larch Vale, enough hay, and a winter at Red Cliffs.
pub fn after_plain_years(saga: Saga, years: Int) -> Saga {
  var sitting = Sitting { game: saga.game(), saga }
  for _ in 0..years {
    sitting.attempt(:set_out(:larch))
    sitting.attempt(:face_winter(:cliffs, with_enough_hay(sitting.game, Trade {})))
    sitting.attempt(:thaw)
  }

  sitting.saga
}

// The spring of year 5, when the animals that the family took in during year 2 are fetched.
pub fn after_boarding(seed: Seed) -> Saga {
  var saga = after_plain_years(Saga { seed }, 1)
  saga.add(:board)
  after_plain_years(saga, 3)
}

fn Sitting.visit_neighbors(edit self, player: Player) {
  for neighbor in Neighbor.all {
    if player != :neighborly or @game.fortune() < 100 { @attempt(:ask(neighbor)) }
    if player == :mean { continue }
    @attempt(:give(neighbor, @game.register.stock(home).portion(@game.tie(neighbor).unmet())))
  }

  @attempt(:board)
  for neighbor in Neighbor.all.sorted_by(it => -@game.camp.days_to(it.valley)) {
    at_home = @game.register.stock(home)
    placed = @game.register.stock(placed_with(neighbor))
    if at_home.worth() < 2 * subsistence {
      @attempt(:agree(neighbor, Stock {}, :half))
    } else if at_home.worth() > 140 {
      free = max(room_with(@game, neighbor) - placed.worth(), 0)
      more = at_home.portion(min(at_home.worth() - 130, free))
      @attempt(:agree(neighbor, placed.plus(more), share_wanted(@game, neighbor)))
    }
  }
}

fn within_reach(game: Game) -> List<Valley> { Valley.all.filter(it => game.camp.can_reach(it)) }

fn best_pasture(game: Game) -> Valley {
  within_reach(game).max_by(it => game.fat_to_come(:family, it)) else game.camp
}

fn safest_camp(game: Game) -> Valley {
  sky = game.sky()
  within_reach(game).min_by(it => (Int(sky.over(it).sign), it == game.camp, -game.pens_in(it)))
    else game.camp
}
