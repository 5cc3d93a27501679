// How much help the family may ask for in a spring. It's set at the thaw.
import ./game { Game }
import ./stock { Count, worth_of }

// A family that has less than this worth may always ask for help.
pub const modest_fortune = 100

// Neighbors will bring the family back to a modest fortune, or if it's more, to as much of what it
// took into the winter as its name deserves.
pub fn need_of(game: Game) -> Count {
  claim result == need_due(game)

  own = game.tolls.filter(toll => toll.herd.owner == :family)
  before = own.sum(toll => toll.left.worth() + toll.lost.worth())
  max(max(modest_fortune, before * game.repute().restored / 100) - game.fortune(), 0)
}

pub spec fn need_due(game: Game) -> Int {
  own = game.tolls.filter(toll => toll.herd.owner == :family)
  before = own.sum(toll => worth_of(toll.left) + worth_of(toll.lost))
  quarters = if game.name <= -20 { 2 } else if game.name < 20 { 3 } else { 4 }
  max(max(before * quarters / 4, 100) - game.fortune(), 0)
}
