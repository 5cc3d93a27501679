import ./dealings { board }
import ./flocks { Toll }
import ./goodwill { Deed }
import ./market { Trade }
import ./register { home }
import ./seasons { face_winter, set_out }
import ./weather { Seed }

// A game whose winter has just left one herd like this, and done nothing else.
fn after_winter(herd: Herd, left: Stock, lost: Stock = Stock {}, year: Int = 1) -> Game {
  var game = Game { ..Game(1), season: :winter, year }
  game.register.remove(herd, game.register.stock(herd)) catch _ { panic("it has its own stock") }
  game.register.add(herd, left)
  game.tolls = [Toll { herd, valley: :cliffs, winter: :mild, fat: 100, left, lost }]
  game
}

fn deeds_with(game: Game, neighbor: Neighbor) -> List<Deed> {
  game.tie(neighbor).dealings.map(dealing => dealing.deed)
}

test "a keeper takes the agreed share of the young, and thinks the better of the family" {
  var game = after_winter(placed_with(:bold), Stock { sheep: 50 })
  game.ties[:bold] = Tie { share: :third }
  thaw(edit game)

  // Fifty sheep bear 22 lambs, and a third of those is 7.
  expect game.register.stock(placed_with(:bold)) == Stock { sheep: 65 }
  expect game.register.stock(own_herd(:bold)).sheep == 47
  expect (game.goodwill(:bold), game.year, game.season) == (12, 2, :spring)
}

test "every thaw's shares and boarding are recorded, under the year that the family is then in" {
  year = each(1..=18)
  (herd, deed) = each(
    (placed_with(:bold), Deed.young_shared(Stock { sheep: 11 })),
    (boarded_for(:bold), Deed.boarding),
  )

  var game = after_winter(herd, Stock { sheep: 50 }, year: year)
  thaw(edit game)
  expect game.tie(:bold).dealings.first() == Dealing { year: min(year + 1, 18), deed }
}

test "a family is in need when it's poor, or has lost more than a quarter" {
  needs = [(50, 0), (100, 0), (200, 100), (200, 400)].map(((left, lost)) => {
    var game = after_winter(home, Stock { sheep: left }, lost: Stock { sheep: lost })
    thaw(edit game)
    game.need
  })

  // With their lambs, those herds come to 72, 144, 288 and 288.
  expect needs == [28, 0, 0, 162]
}

test "a ruined neighbor asks for help, unless the family is as poor" {
  var game = after_winter(own_herd(:tuya), Stock { sheep: 40 })
  var poor = copy game
  poor.register.remove(home, Stock { sheep: 50 })
  thaw(edit game)
  thaw(edit poor)
  expect Neighbor.all.map(it => game.tie(it).plea) == [0, 12, 0, 0, 0, 0]
  expect poor.tie(:tuya).plea == 0
}

test "the heir marries the best friend's child, and has to earn the rest" {
  var game = after_winter(home, Stock { sheep: 200 }, year: 6)
  game.record(:dorj, :gift(Stock { sheep: 35 }))
  game.record(:saran, :gift(Stock { sheep: 55 }))
  thaw(edit game)
  expect Neighbor.all.map(it => game.goodwill(it)) == [30, 5, 5, 80, 5, 5]

  (game.year, game.season) = (12, :winter)
  thaw(edit game)
  expect Neighbor.all.map(it => game.goodwill(it)) == [50, 5, 5, 80, 5, 5]
}

test "boarded animals go back to their owner after three winters" {
  var game = Game {
    ..Game(1),
    offer: Boarding { neighbor: :temur, animals: Stock { sheep: 30 }, until: 4 },
  }

  board(edit game)
  for _ in 0..3 {
    expect not game.register.stock(boarded_for(:temur)).is_empty()
    game.register.add(home, Stock { sheep: 20 })
    set_out(edit game, :cliffs)
    face_winter(edit game, :cliffs, Trade {})
    thaw(edit game)
  }

  expect game.register.stock(boarded_for(:temur)).is_empty()
  expect deeds_with(game, :temur).count(deed => deed == :boarding) == 3
}

test "the game ends with the spring after the eighteenth winter" {
  var game = after_winter(home, Stock { sheep: 50 }, year: 18)
  thaw(edit game)
  expect game.season == :endured and game.fortune() == 72
  expect thaw(edit game) fails Refusal.out_of_season
}

test "the end of the game can make a friend, but brings no heir, wedding, plea or offer" (
  seed: Seed,
) {
  var game = Game { ..after_winter(placed_with(:bold), Stock { sheep: 100 }, year: 18), seed }
  game.record(:dorj, :gift(Stock { sheep: 10 }))
  game.register.remove(own_herd(:tuya), Stock { goats: 55 })
  thaw(edit game)
  expect Neighbor.all.map(it => game.goodwill(it)) == [15, 5, 27, 5, 5, 5]
  expect game.standing(:bold) == :friend
  expect Neighbor.all.all(it => game.tie(it).plea == 0) and game.offer is none
}
