import ./dealings { agree }
import ./flocks { Toll }
import ./game { Boarding, Season, Tie }
import ./market { Trade }
import ./register { Register, home, placed_with }
import ./seasons { face_winter, set_out }
import ./setups { after_winter, deeds_with, set_herd }
import ./stock { Percent }
import ./weather { Seed }

test "a keeper takes the agreed share of the young, and thinks the better of the family" {
  var game = after_winter(placed_with(:bold), Stock { sheep: 50 })
  game.ties[:bold] = Tie { share: :third }
  thaw(edit game)

  // Fifty sheep bear 22 lambs, and a third of those is 7. He has room for 40 of the family's 65.
  expect game.register.stock(placed_with(:bold)) == Stock { sheep: 40 }
  expect game.past[0].sent_home_by(:bold) == Stock { sheep: 25 }
  expect game.register.stock(own_herd(:bold)).sheep == 47
  expect (game.goodwill(:bold), game.year, game.season) == (12, 2, :spring)
}

test "one spring, worked by hand, with two keepers on different terms and a boarding that ends" {
  var game = Game { ..Game(1), season: :winter, year: 3, register: Register() }
  game.boarding = Boarding { neighbor: :bold, animals: Stock { sheep: 25 }, until: 4 }
  game.ties[:dorj] = Tie { share: :sixth }
  game.ties[:bold] = Tie { share: :quarter }

  herds = [home, placed_with(:dorj), placed_with(:bold), boarded_for(:bold), own_herd(:bold)]
  for i, sheep in [100, 75, 50, 25, 200] {
    (herd, left) = (herds[i], Stock { sheep })
    game.register.add(herd, left)
    game.tolls.push(Toll { herd, valley: :cliffs, winter: :mild, fat: 100, left, lost: Stock {} })
  }

  thaw(edit game)

  // The lambs are 44, 33, 22, 11 and 88. Dorj's sixth of 33, Bold's quarter of 22 and the family's
  // half of 11 each come to five and a half, and so to 6. That leaves 102 with Dorj and 66 with
  // Bold, who each have room for 40.
  expect [Neighbor.dorj, :bold].map(it => game.past[0].sent_home_by(it).sheep) == [62, 26]
  expect herds.map(herd => game.register.stock(herd).sheep)
    == [150 + 62 + 26, 40, 40, 0, 288 + 6 + 30]
  expect game.register.stock(own_herd(:dorj)) == Stock { sheep: 6 }
  expect deeds_with(game, :bold) == [:young_shared(Stock { sheep: 6 }), :boarding]
}

test "a year is filed with its own camps and pens" {
  var game = Game(1)
  set_out(edit game, :larch)
  face_winter(edit game, :lake, Trade { sell: Stock { sheep: 12 }, pens: 2 })
  thaw(edit game)
  year = game.past[0]
  expect (year.number, year.pasture, year.camp) == (1, :larch, :lake)
  expect year.pens.get(:lake) == 2 and year.pens.get(:cliffs) == 1
}

test "the game ends with the spring after the eighteenth winter" {
  var game = after_winter(home, Stock { sheep: 50 }, year: 18)
  thaw(edit game)
  expect game.season == :endured and game.fortune() == 72
  expect thaw(edit game) fails Refusal.out_of_season
}

test "the end of the game can make a friend, but brings no heir, wedding, plea or offer" (
  seed: Seed,
) {
  var game = Game { ..after_winter(placed_with(:bold), Stock { sheep: 100 }, year: 18), seed }
  game.record(:dorj, :gift(Stock { sheep: 10 }))
  game.register.remove(own_herd(:tuya), Stock { goats: 55 })
  thaw(edit game)
  expect Neighbor.all.map(it => game.goodwill(it)) == [15, 5, 27, 5, 5, 5]
  expect game.standing(:bold) == :friend
  expect Neighbor.all.all(it => game.tie(it).plea is none) and game.offer is none
}

// The last winter has left the family 7 sheep, which bear 3 lambs. Only Dorj and Tuya have any
// goodwill, and every neighbor has plenty.
fn last_winter(dorj: Count, tuya: Count) -> Game {
  var game = after_winter(home, Stock { sheep: 7 }, year: 18)
  for it in Neighbor.all { game.record(it, :help_taken(Stock { sheep: 5 })) }
  game.record(:dorj, :gift(Stock { sheep: dorj }))
  game.record(:tuya, :gift(Stock { sheep: tuya }))
  game
}

test "a family with 10 at the last thaw endures only if its neighbors would make that 20" {
  (tuya, ending) = each((4, Season.ruined), (5, Season.endured))
  var game = last_winter(5, Count(tuya))
  thaw(edit game)
  expect (game.season, game.year, game.fortune()) == (ending, 18, 10)

  // The help is only counted.
  expect Neighbor.all.map(it => game.goodwill(it)) == [5, Percent(tuya), 0, 0, 0, 0]
  expect Neighbor.all.all(it => game.register.stock(own_herd(it)) == land.usual_stock(it))
}

test "the last thaw counts only what a neighbor has over 70, in whole animals" {
  (goodwill, own, ending) = each(
    (100, Stock { sheep: 70 }, Season.ruined),
    (100, Stock { sheep: 74 }, Season.ruined),
    (100, Stock { sheep: 75 }, Season.endured),
    (4, Stock { horses: 30 }, Season.ruined),
    (9, Stock { horses: 30 }, Season.endured),
  )

  var game = last_winter(5, Count(goodwill))
  set_herd(edit game, own_herd(:tuya), own)
  thaw(edit game)
  expect game.season == ending
}

test "neighbors who can't split a horse don't pool their goodwill" {
  var game = last_winter(9, 4)
  for it in [Neighbor.dorj, :tuya] { set_herd(edit game, own_herd(it), Stock { horses: 30 }) }
  thaw(edit game)
  expect game.season == :ruined
}

test "the last thaw's own share of the young counts toward the help that saves a family" {
  // Nine sheep bear 4 lambs. Bold's two make his goodwill 2, and the family is left with 18.
  var game = last_winter(0, 0)
  set_herd(edit game, home, Stock { goats: 7 })
  game.register.add(placed_with(:bold), Stock { sheep: 9 })
  game.tolls = [Toll { ..game.tolls[0], herd: placed_with(:bold), left: Stock { sheep: 9 } }]
  thaw(edit game)
  expect (game.season, game.fortune(), game.goodwill(:bold)) == (:endured, 18, 2)
}

test "terms stand when the name falls, until the herd is enlarged" {
  var game = after_winter(placed_with(:dorj), Stock { sheep: 20 })
  game.ties[:dorj] = Tie { share: :quarter }
  game.record(:dorj, :gift(Stock { sheep: 20 }))
  game.name = -20
  thaw(edit game)

  // Twenty sheep bear 9 lambs. A quarter of those is 2, and a third would be 3.
  expect game.register.stock(placed_with(:dorj)) == Stock { sheep: 27 }
  expect agree(edit game, :dorj, Stock { sheep: 28 }, :quarter) fails Refusal.share_too_small
  agree(edit game, :dorj, Stock { sheep: 25 }, :quarter)
  agree(edit game, :dorj, Stock { sheep: 28 }, :third)
}
