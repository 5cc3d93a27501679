// A winter's end at which Dorj has these animals of the family's, which bear no young.
import ./game { Boarding }
import ./register { boarded_for }
import ./repute { Name }
import ./setups { after_winter }
import ./stock { Percent }
import ./thaw { thaw }

fn kept_by_dorj(placed: Stock, goodwill: Percent, name: Name, year: Int = 1) -> Game {
  var game = Game { ..Game(1), season: :winter, year, name }
  game.register.add(placed_with(:dorj), placed)
  game.record(:dorj, :gift(Stock { sheep: goodwill - 5 }))
  game
}

const large_herd = Stock { sheep: 60, goats: 30 }

test "a keeper keeps what fits, in the same mix, and sends the rest home" {
  (placed, name, kept) = each(
    (large_herd, 0, Stock { sheep: 40, goats: 20 }),
    (large_herd, -20, Stock { sheep: 20, goats: 10 }),
    (large_herd, 20, large_herd),
    (Stock { horses: 9 }, -20, Stock { horses: 6 }),
  )

  var game = kept_by_dorj(placed, 30, name)
  before = copy game
  thaw(edit game)
  expect game.register.stock(placed_with(:dorj)) == kept
  expect game.past[0].sent_home_by(:dorj) == placed.minus(kept)
  expect game.register.stock(home) == before.register.stock(home).plus(placed.minus(kept))
  expect game.fortune() == before.fortune() and game.tie(:dorj) == before.tie(:dorj)
}

test "a keeper whom this thaw's share has made sworn has a sworn neighbor's room" {
  var game = after_winter(placed_with(:dorj), Stock { sheep: 74 })
  game.record(:dorj, :gift(Stock { sheep: 45 }))
  thaw(edit game)

  // His half of 33 lambs is 17, which leaves 90 of the family's with him.
  expect game.goodwill(:dorj) == 67 and game.fortune() == 120 + 90
  expect game.register.stock(placed_with(:dorj)) == Stock { sheep: 80 }
}

test "room is worked out after the heir has halved the name, and after the wedding" {
  var game = kept_by_dorj(large_herd, 45, 39, year: 6)
  game.register.add(placed_with(:bold), large_herd)
  game.record(:bold, :gift(Stock { sheep: 25 }))
  thaw(edit game)

  // The wedding makes Dorj sworn, and Bold's goodwill falls from 30 to 23.
  expect [Neighbor.dorj, :bold].map(it => game.register.stock(placed_with(it)).worth()) == [80, 40]
}

test "the last thaw sends nothing home" {
  var game = kept_by_dorj(large_herd, 30, -20, year: 18)
  thaw(edit game)
  expect game.register.stock(placed_with(:dorj)) == large_herd and game.fortune() == 210
  expect game.past[0].sent_home_by(:dorj).is_empty()
}

test "the family keeps all of a neighbor's animals, whatever its name" {
  var game = kept_by_dorj(Stock {}, 5, -60)
  game.register.add(boarded_for(:dorj), large_herd)
  game.boarding = Boarding { neighbor: :dorj, animals: large_herd, until: 4 }
  thaw(edit game)
  expect game.register.stock(boarded_for(:dorj)) == large_herd
}
