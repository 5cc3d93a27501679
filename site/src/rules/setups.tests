// Games that are set up by hand, for the tests of the rules. No moves lead to them, so a page test
// can't open one.
import ./flocks { Toll }
import ./game { Game, Tie }
import ./goodwill { Deed, Plea }
import ./land { Neighbor }
import ./register { Herd, own_herd }
import ./stock { Count, Stock }

// Leaves just these animals in a herd.
pub fn set_herd(edit game: Game, herd: Herd, animals: Stock) {
  game.register.remove(herd, game.register.stock(herd)) catch _ { panic("it has its own stock") }
  game.register.add(herd, animals)
}

// A first spring at Red Cliffs, in which one herd has just these animals.
pub fn with_herd(herd: Herd, animals: Stock) -> Game {
  var game = Game(1)
  set_herd(edit game, herd, animals)
  game
}

// A game whose winter has just left one herd like this, and done nothing else.
pub fn after_winter(herd: Herd, left: Stock, lost: Stock = Stock {}, year: Int = 1) -> Game {
  tolls: List<Toll> = [Toll { herd, valley: :cliffs, winter: :mild, fat: 100, left, lost }]
  Game { ..with_herd(herd, left), season: :winter, year, tolls }
}

// Leaves a neighbor with a herd worth `own`, and asking for `asked`.
pub fn plead(edit game: Game, neighbor: Neighbor, own: Count, asked: Count) {
  set_herd(edit game, own_herd(neighbor), Stock { goats: own })
  game.ties[neighbor] = Tie { plea: Plea { asked, unmet: asked } }
}

pub fn deeds_with(game: Game, neighbor: Neighbor) -> List<Deed> {
  game.tie(neighbor).dealings.map(dealing => dealing.deed)
}
