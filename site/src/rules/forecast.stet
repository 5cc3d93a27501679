// What a plan would come to in the winter.
import ./care { Care }
import ./game { Game }
import ./land { Neighbor, Valley }
import ./market { Trade }
import ./register { home, own_herd }
import ./seasons { prepared, surplus_of }
import ./stock { Count, Stock }
import ./weather { Winter }

// `own` is the part of the flock that the family owns.
pub data Forecast { care: Care, own: Stock }

// It's none if the plan would be refused.
pub fn forecast_for(take game: Game, camp: Valley, trade: Trade) -> Forecast? {
  ready = prepared(game, camp, trade) catch _ { return none }
  Forecast { care: ready.care_by(:family), own: ready.register.stock(home) }
}

pub fn Forecast.loss(self, winter: Winter) -> Count { @care.deaths(winter, @own).worth() }

// The flock that a neighbor will take into the winter, if they keep `placed` from this spring on.
pub fn winter_flock(game: Game, neighbor: Neighbor, placed: Stock) -> Stock {
  own = game.register.stock(own_herd(neighbor))
  own.minus(surplus_of(neighbor, own)).plus(placed)
}
