import ./dealings { agree }
import ./flocks { Toll }
import ./game { Boarding, Tie }
import ./market { Trade }
import ./register { Register, home, placed_with }
import ./seasons { face_winter, set_out }
import ./setups { after_winter, deeds_with }

test "a keeper takes the agreed share of the young, and thinks the better of the family" {
  var game = after_winter(placed_with(:bold), Stock { sheep: 50 })
  game.ties[:bold] = Tie { share: :third }
  thaw(edit game)

  // Fifty sheep bear 22 lambs, and a third of those is 7. He has room for 40 of the family's 65.
  expect game.register.stock(placed_with(:bold)) == Stock { sheep: 40 }
  expect game.past[0].sent_home_by(:bold) == Stock { sheep: 25 }
  expect game.register.stock(own_herd(:bold)).sheep == 47
  expect (game.goodwill(:bold), game.year, game.season) == (12, 2, :spring)
}

test "one spring, worked by hand, with two keepers on different terms and a boarding that ends" {
  var game = Game { ..Game(1), season: :winter, year: 3, register: Register() }
  game.boarding = Boarding { neighbor: :bold, animals: Stock { sheep: 25 }, until: 4 }
  game.ties[:dorj] = Tie { share: :sixth }
  game.ties[:bold] = Tie { share: :quarter }

  herds = [home, placed_with(:dorj), placed_with(:bold), boarded_for(:bold), own_herd(:bold)]
  for i, sheep in [100, 75, 50, 25, 200] {
    (herd, left) = (herds[i], Stock { sheep })
    game.register.add(herd, left)
    game.tolls.push(Toll { herd, valley: :cliffs, winter: :mild, fat: 100, left, lost: Stock {} })
  }

  thaw(edit game)

  // The lambs are 44, 33, 22, 11 and 88. Dorj's sixth of 33, Bold's quarter of 22 and the family's
  // half of 11 each come to five and a half, and so to 6. That leaves 102 with Dorj and 66 with
  // Bold, who each have room for 40.
  expect [Neighbor.dorj, :bold].map(it => game.past[0].sent_home_by(it).sheep) == [62, 26]
  expect herds.map(herd => game.register.stock(herd).sheep)
    == [150 + 62 + 26, 40, 40, 0, 288 + 6 + 30]
  expect game.register.stock(own_herd(:dorj)) == Stock { sheep: 6 }
  expect deeds_with(game, :bold) == [:young_shared(Stock { sheep: 6 }), :boarding]
}

test "a year is filed with its own camps and pens" {
  var game = Game(1)
  set_out(edit game, :larch)
  face_winter(edit game, :lake, Trade { sell: Stock { sheep: 12 }, pens: 2 })
  thaw(edit game)
  year = game.past[0]
  expect (year.number, year.pasture, year.camp) == (1, :larch, :lake)
  expect year.pens.get(:lake) == 2 and year.pens.get(:cliffs) == 1
}

test "terms stand when the name falls, until the herd is enlarged" {
  var game = after_winter(placed_with(:dorj), Stock { sheep: 20 })
  game.ties[:dorj] = Tie { share: :quarter }
  game.record(:dorj, :gift(Stock { sheep: 20 }))
  game.name = -20
  thaw(edit game)

  // Twenty sheep bear 9 lambs. A quarter of those is 2, and a third would be 3.
  expect game.register.stock(placed_with(:dorj)) == Stock { sheep: 27 }
  expect agree(edit game, :dorj, Stock { sheep: 28 }, :quarter) fails Refusal.share_too_small
  agree(edit game, :dorj, Stock { sheep: 25 }, :quarter)
  agree(edit game, :dorj, Stock { sheep: 28 }, :third)
}
