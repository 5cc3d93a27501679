import ./flocks { Toll }
import ./game { Refusal, Season }
import ./land { usual_stock }
import ./register { home, placed_with }
import ./setups { after_winter, set_herd }
import ./stock { Percent, Stock }
import ./thaw { thaw }
import ./weather { Seed }

test "the game ends with the spring after the eighteenth winter" {
  var game = after_winter(home, Stock { sheep: 50 }, year: 18)
  thaw(edit game)
  expect game.season == :endured and game.fortune() == 72
  expect thaw(edit game) fails Refusal.out_of_season
}

test "the end of the game can make a friend, but brings no heir, wedding, plea or offer" (
  seed: Seed,
) {
  var game = Game { ..after_winter(placed_with(:bold), Stock { sheep: 100 }, year: 18), seed }
  game.record(:dorj, :gift(Stock { sheep: 10 }))
  game.register.remove(own_herd(:tuya), Stock { goats: 55 })
  thaw(edit game)
  expect Neighbor.all.map(it => game.goodwill(it)) == [15, 5, 27, 5, 5, 5]
  expect game.standing(:bold) == :friend
  expect Neighbor.all.all(it => game.tie(it).plea is none) and game.offer is none
}

// The last winter has left the family 7 sheep, which bear 3 lambs. Only Dorj and Tuya have any
// goodwill, and every neighbor has plenty.
fn last_winter(dorj: Count, tuya: Count) -> Game {
  var game = after_winter(home, Stock { sheep: 7 }, year: 18)
  for it in Neighbor.all { game.record(it, :help_taken(Stock { sheep: 5 })) }
  game.record(:dorj, :gift(Stock { sheep: dorj }))
  game.record(:tuya, :gift(Stock { sheep: tuya }))
  game
}

test "a family with 10 at the last thaw endures only if its neighbors would make that 20" {
  (tuya, ending) = each((4, Season.ruined), (5, Season.endured))
  var game = last_winter(5, Count(tuya))
  thaw(edit game)
  expect (game.season, game.year, game.fortune()) == (ending, 18, 10)

  // The help is only counted.
  expect Neighbor.all.map(it => game.goodwill(it)) == [5, Percent(tuya), 0, 0, 0, 0]
  expect Neighbor.all.all(it => game.register.stock(own_herd(it)) == usual_stock(it))
}

test "the last thaw counts only what a neighbor has over 70, in whole animals" {
  (goodwill, own, ending) = each(
    (100, Stock { sheep: 70 }, Season.ruined),
    (100, Stock { sheep: 74 }, Season.ruined),
    (100, Stock { sheep: 75 }, Season.endured),
    (4, Stock { horses: 30 }, Season.ruined),
    (9, Stock { horses: 30 }, Season.endured),
  )

  var game = last_winter(5, Count(goodwill))
  set_herd(edit game, own_herd(:tuya), own)
  thaw(edit game)
  expect game.season == ending
}

test "neighbors who can't split a horse don't pool their goodwill" {
  var game = last_winter(9, 4)
  for it in [Neighbor.dorj, :tuya] { set_herd(edit game, own_herd(it), Stock { horses: 30 }) }
  thaw(edit game)
  expect game.season == :ruined
}

test "the last thaw's own share of the young counts toward the help that saves a family" {
  // Nine sheep bear 4 lambs. Bold's two make his goodwill 2, and the family is left with 18.
  var game = last_winter(0, 0)
  set_herd(edit game, home, Stock { goats: 7 })
  game.register.add(placed_with(:bold), Stock { sheep: 9 })
  game.tolls = [Toll { ..game.tolls[0], herd: placed_with(:bold), left: Stock { sheep: 9 } }]
  thaw(edit game)
  expect (game.season, game.fortune(), game.goodwill(:bold)) == (:endured, 18, 2)
}
