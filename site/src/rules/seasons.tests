import ./boarding { board }
import ./dealings { agree }
import ./forecast { winter_flock }
import ./game { Boarding }
import ./goodwill { Plea }
import ./register { boarded_for }
import ./setups { with_herd }

test "the family eats eight sheep's worth, and horses last" {
  expect meat_from(Stock { horses: 8, sheep: 50, goats: 30 }) == Stock { sheep: 5, goats: 3 }
  expect meat_from(Stock { horses: 4, goats: 2 }) == Stock { horses: 2, goats: 2 }
}

test "the gers only move to a valley within reach" {
  var game = Game(1)
  expect set_out(edit game, :wells) fails Refusal.too_far
  set_out(edit game, :rivers)
  expect game.fortune() == 112
  expect face_winter(edit game, :larch, Trade {}) fails Refusal.too_far
  face_winter(edit game, :wells, Trade {})
  expect (game.season, game.pasture, game.camp) == (:winter, :rivers, :wells)
}

test "a plea that's ignored is remembered once" {
  var game = Game(1)
  plea = Plea { asked: 10, unmet: 10 }
  game.ties[:bold] = Tie { plea }
  set_out(edit game, :cliffs)
  expect game.tie(:bold).dealings.map(dealing => dealing.deed) == [:snub(plea)]
  expect game.tie(:bold).plea is none and game.tie(:dorj).dealings == []
}

test "a trade buys hay, and builds pens at the winter camp" {
  var game = Game(1)
  set_out(edit game, :cliffs)
  prepare(edit game, :lake, Trade { sell: Stock { sheep: 12 }, pens: 1 })
  expect game.register.stock(home) == Stock { horses: 8, sheep: 33, goats: 27 }
  expect (game.pens_in(:lake), game.pens_in(:cliffs)) == (1, 1)
  expect game.hay * market.hay_price(sign_at_fair(game)) == 120
}

test "animals that are away or boarded can't be sold" {
  var game = Game {
    ..Game(1),
    offer: Boarding { neighbor: :temur, animals: Stock { sheep: 20 }, until: 4 },
  }

  board(edit game)
  agree(edit game, :dorj, Stock { sheep: 40 }, :half)
  set_out(edit game, :cliffs)
  expect prepare(edit game, :cliffs, Trade { sell: Stock { sheep: 9 } }) fails Refusal.too_few
  prepare(edit game, :cliffs, Trade { sell: Stock { sheep: 8 } })
  expect game.register.stock(boarded_for(:temur)) == Stock { sheep: 20 }
}

test "only a ruined family can give up, and it can't set out" {
  var game = Game(1)
  game.register.remove(home, Stock { horses: 8, sheep: 50, goats: 10 })
  expect give_up(edit game) fails Refusal.not_ruined
  game.register.remove(home, Stock { goats: 1 })
  expect set_out(edit game, :cliffs) fails Refusal.too_few_at_home
  give_up(edit game)
  expect game.is_over()
}

test "the flock eats the hay, and what's left is kept" {
  var game = Game { ..Game(1), hay: 100 }
  set_out(edit game, :cliffs)
  face_winter(edit game, :lake, Trade {})

  // A hard winter takes six tenths of a ration for each of the 72 sheep and goats.
  expect game.sky().over(:lake).winter == :hard and game.hay == 57
}

test "neighbors sell two thirds of what they have beyond their usual herd, and none of the family's" {
  var game = Game(1)
  game.register.add(own_herd(:dorj), Stock { horses: 3, sheep: 30 })
  agree(edit game, :dorj, Stock { sheep: 40 }, :half)
  set_out(edit game, :cliffs)
  expect game.register.stock(own_herd(:dorj)) == Stock { horses: 10, sheep: 65, goats: 25 }
  expect game.register.kept_by(:neighbor(:dorj)).sheep == 105
}

test "a summer's sale stops at 70" {
  (own, sold) = each(
    (Stock { horses: 12, sheep: 4, goats: 4 }, Stock {}),
    (Stock { horses: 14 }, Stock {}),
    (Stock { horses: 14, sheep: 5, goats: 4 }, Stock { horses: 1 }),
    (Stock { horses: 11, sheep: 40, goats: 55 }, Stock { horses: 4, sheep: 6 }),
    // Of 2 horses and 10 sheep, she can spare three quarters.
    (Stock { horses: 8, sheep: 45 }, Stock { horses: 1, sheep: 10 }),
    // Of 2 horses and a sheep, it's the horses that leave just 70.
    (Stock { horses: 9, sheep: 32, goats: 3 }, Stock { horses: 2 }),
  )

  var game = with_herd(own_herd(:tuya), own)
  flock = winter_flock(game, :tuya, Stock {})
  set_out(edit game, :cliffs)
  expect game.register.stock(own_herd(:tuya)) == own.minus(sold)
  expect flock == own.minus(sold)
}
