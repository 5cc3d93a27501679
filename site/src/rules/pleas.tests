import ./dealings { give }
import ./register { home }
import ./seasons { set_out }
import ./setups { after_winter, plead, set_herd }
import ./thaw { thaw }

test "a ruined neighbor asks for help, unless the family is as poor" {
  var game = after_winter(own_herd(:tuya), Stock { sheep: 40 })
  var poor = copy game
  poor.register.remove(home, Stock { sheep: 50 })
  thaw(edit game)
  thaw(edit poor)
  expect Neighbor.all.map(it => game.tie(it).unmet()) == [0, 12, 0, 0, 0, 0]
  expect poor.tie(:tuya).plea is none
}

test "only the gift that answers a plea counts double" {
  var game = Game(1)
  game.ties[:bold] = Tie { plea: Plea { asked: 10, unmet: 10 } }
  give(edit game, :bold, Stock { sheep: 10 })
  expect game.goodwill(:bold) == 25
  give(edit game, :bold, Stock { sheep: 10 })
  expect game.goodwill(:bold) == 35 and game.fortune() == 100
}

// Tuya has goodwill 30 and a herd of that worth, and asks for `asked`.
fn with_plea(own: Count, asked: Count) -> Game {
  var game = Game(1)
  plead(edit game, :tuya, own, asked)
  game.record(:tuya, :gift(Stock { sheep: 25 }))
  game
}

// Her goodwill and what she still asks for after these gifts, and her goodwill on setting out.
fn outcome_of(take game: Game, gifts: [Stock]) -> (Int, Int, Int) {
  for gift in gifts { give(edit game, :tuya, gift) }
  (goodwill, unmet) = (game.goodwill(:tuya), game.tie(:tuya).unmet())
  set_out(edit game, :cliffs)
  (goodwill, unmet, game.goodwill(:tuya))
}

test "a plea lasts until it's met, and setting out costs the part that isn't" {
  game = with_plea(40, 20)
  expect outcome_of(game, []) == (30, 20, 15)
  expect outcome_of(game, [Stock { sheep: 8 }]) == (46, 12, 37)
  expect outcome_of(game, [Stock { sheep: 8 }, Stock { sheep: 12 }]) == (70, 0, 70)
  expect outcome_of(game, [Stock { goats: 1 }]) == (32, 19, 17)
}

test "only what's asked for counts double, and a plea ends when the herd reaches 70" {
  expect outcome_of(with_plea(64, 6), [Stock { sheep: 48 }]) == (84, 0, 84)
  expect outcome_of(with_plea(68, 6), [Stock { sheep: 2 }]) == (34, 0, 34)
  expect outcome_of(with_plea(68, 6), [Stock { sheep: 1 }]) == (32, 5, 19)
}

test "a gift earns the same and leaves the same plea, however it's split" {
  (own, total) = (each(40, 55, 64), each(3..=24))
  first = each(1..total)
  game = with_plea(Count(own), min(70 - own, 20))
  pieces = [first, total - first].map(sheep => Stock { sheep })
  expect outcome_of(game, pieces) == outcome_of(game, [Stock { sheep: total }])
}

test "a gift earns the same name however it's split" {
  (own, total) = (each(40, 55, 64), each(3..=24))
  first = each(1..total)
  var whole = with_plea(Count(own), min(70 - own, 20))
  var split = copy whole
  give(edit whole, :tuya, Stock { sheep: total })
  for sheep in [first, total - first] { give(edit split, :tuya, Stock { sheep }) }
  expect split.name == whole.name and whole.name == min(total, min(70 - own, 20))
}

test "the gift for a plea goes over only when a horse can't be split" {
  expect gift_for_plea(Stock { horses: 8, sheep: 50, goats: 30 }, 20)
    == Stock { horses: 1, sheep: 10, goats: 5 }
  expect gift_for_plea(Stock { horses: 10, sheep: 4 }, 12) == Stock { horses: 2, sheep: 2 }
  expect gift_for_plea(Stock { horses: 10, sheep: 2 }, 8) == Stock { horses: 2 }
  expect gift_for_plea(Stock { horses: 5 }, 1) == Stock { horses: 1 }
}

test "a plea for 6 gets 2 horses from a family with 10, and 3 sheep from one with 23 at home" {
  (at_home, gift, outcome) = each(
    (Stock { horses: 10 }, Stock { horses: 2 }, (46, 0, 46)),
    (Stock { horses: 4, sheep: 3 }, Stock { sheep: 3 }, (36, 3, 28)),
  )

  var game = with_plea(64, 6)
  set_herd(edit game, home, at_home)
  expect gift_for_plea(at_home, 6) == gift and outcome_of(game, [gift]) == outcome
}
