import ./land { Valley }
import ./seasons { set_out }
import ./setups { plead, set_herd }

const ten_sheep = Stock { sheep: 10 }

test "animals are placed, and fetched home again, without changing owner" {
  var game = Game(1)
  agree(edit game, :dorj, Stock { horses: 2, sheep: 20 }, :half)
  expect game.register.stock(home) == Stock { horses: 6, sheep: 30, goats: 30 }

  agree(edit game, :dorj, Stock { sheep: 5, goats: 10 }, :half)
  expect game.register.stock(home) == Stock { horses: 8, sheep: 45, goats: 20 }
  expect game.fortune() == 120 and game.goodwill(:dorj) == 5
}

test "a stranger far away wants more of the young than a friend does" {
  var game = Game(1)
  expect agree(edit game, :oyuna, ten_sheep, :third) fails Refusal.share_too_small
  give(edit game, :oyuna, Stock { goats: 20 })
  agree(edit game, :oyuna, ten_sheep, :third)
  expect agree(edit game, :oyuna, ten_sheep, :quarter) fails Refusal.share_too_small
}

test "a neighbor is far from eight days away, counted from where the family is now" {
  far = [Valley.larch, :wells].map(camp => {
    Neighbor.all.filter(it => share_wanted(Game { ..Game(1), camp }, it) == :half)
  })

  // Saran is just eight days from Larch Vale, and so is Bold from Salt Wells.
  expect far == [[:saran, :temur, :oyuna], [:dorj, :tuya, :bold]]
}

test "animals can be fetched on the old terms after a friendship has cooled" {
  var game = Game(1)
  give(edit game, :dorj, Stock { goats: 20 })
  agree(edit game, :dorj, Stock { sheep: 50 }, :quarter)
  game.record(:dorj, :snub(Plea { asked: 20, unmet: 20 }))

  agree(edit game, :dorj, Stock { sheep: 45 }, :quarter)
  expect agree(
    edit game,
    :dorj,
    Stock { sheep: 44, goats: 1 },
    :quarter,
  ) fails Refusal.share_too_small
}

test "an agreement is refused if it can't be kept" {
  var game = Game(1)
  expect agree(edit game, :dorj, Stock { sheep: 41 }, :half) fails Refusal.no_room
  expect agree(edit game, :dorj, Stock { goats: 31 }, :half) fails Refusal.too_few
  expect agree(edit game, :dorj, Stock {}, :third) fails Refusal.no_change

  agree(edit game, :dorj, Stock { sheep: 40 }, :half)
  agree(edit game, :tuya, Stock { horses: 8 }, :half)
  expect agree(edit game, :bold, Stock { goats: 21 }, :half) fails Refusal.too_few_at_home
  agree(edit game, :bold, Stock { goats: 20 }, :half)

  game.season = :autumn
  expect agree(edit game, :bold, Stock {}, :half) fails Refusal.out_of_season
}

test "only the gift that answers a plea counts double" {
  var game = Game(1)
  game.ties[:bold] = Tie { plea: Plea { asked: 10, unmet: 10 } }
  give(edit game, :bold, ten_sheep)
  expect game.goodwill(:bold) == 25
  give(edit game, :bold, ten_sheep)
  expect game.goodwill(:bold) == 35 and game.fortune() == 100
}

test "help is only for a family in need, and uses up goodwill" {
  var game = Game(1)
  give(edit game, :saran, Stock { sheep: 30 })
  expect ask(edit game, :saran) fails Refusal.no_help

  game.need = 50
  ask(edit game, :saran)
  expect (game.fortune(), game.need, game.goodwill(:saran)) == (125, 15, 0)
  expect ask(edit game, :saran) fails Refusal.no_help
}

test "help from one neighbor leaves less to ask of the next" {
  var game = Game { ..Game(1), need: 12 }
  for neighbor in [Neighbor.dorj, :saran, :temur] { ask(edit game, neighbor) }
  expect ask(edit game, :bold) fails Refusal.no_help
  expect Neighbor.all.map(it => game.goodwill(it)) == [0, 5, 5, 0, 3, 5]
  expect (game.fortune(), game.need) == (132, 0)
}

// Tuya has goodwill 30 and a herd of that worth, and asks for `asked`.
fn with_plea(own: Count, asked: Count) -> Game {
  var game = Game(1)
  plead(edit game, :tuya, own, asked)
  game.record(:tuya, :gift(Stock { sheep: 25 }))
  game
}

// Her goodwill and what she still asks for after these gifts, and her goodwill on setting out.
fn outcome_of(take game: Game, gifts: [Stock]) -> (Int, Int, Int) {
  for gift in gifts { give(edit game, :tuya, gift) }
  (goodwill, unmet) = (game.goodwill(:tuya), game.tie(:tuya).unmet())
  set_out(edit game, :cliffs)
  (goodwill, unmet, game.goodwill(:tuya))
}

test "a plea lasts until it's met, and setting out costs the part that isn't" {
  game = with_plea(40, 20)
  expect outcome_of(game, []) == (30, 20, 15)
  expect outcome_of(game, [Stock { sheep: 8 }]) == (46, 12, 37)
  expect outcome_of(game, [Stock { sheep: 8 }, Stock { sheep: 12 }]) == (70, 0, 70)
  expect outcome_of(game, [Stock { goats: 1 }]) == (32, 19, 17)
}

test "only what's asked for counts double, and a plea ends when the herd reaches 70" {
  expect outcome_of(with_plea(64, 6), [Stock { sheep: 48 }]) == (84, 0, 84)
  expect outcome_of(with_plea(68, 6), [Stock { sheep: 2 }]) == (34, 0, 34)
  expect outcome_of(with_plea(68, 6), [Stock { sheep: 1 }]) == (32, 5, 19)
}

test "a gift earns the same and leaves the same plea, however it's split" {
  (own, total) = (each(40, 55, 64), each(3..=24))
  first = each(1..total)
  game = with_plea(Count(own), min(70 - own, 20))
  pieces = [first, total - first].map(sheep => Stock { sheep })
  expect outcome_of(game, pieces) == outcome_of(game, [Stock { sheep: total }])
}

test "the gift for a plea goes over only when a horse can't be split" {
  expect gift_for_plea(Stock { horses: 8, sheep: 50, goats: 30 }, 20)
    == Stock { horses: 1, sheep: 10, goats: 5 }
  expect gift_for_plea(Stock { horses: 10, sheep: 4 }, 12) == Stock { horses: 2, sheep: 2 }
  expect gift_for_plea(Stock { horses: 10, sheep: 2 }, 8) == Stock { horses: 2 }
  expect gift_for_plea(Stock { horses: 5 }, 1) == Stock { horses: 1 }
}

test "a plea for 6 gets 2 horses from a family with 10, and 3 sheep from one with 23 at home" {
  (at_home, gift, outcome) = each(
    (Stock { horses: 10 }, Stock { horses: 2 }, (46, 0, 46)),
    (Stock { horses: 4, sheep: 3 }, Stock { sheep: 3 }, (36, 3, 28)),
  )

  var game = with_plea(64, 6)
  set_herd(edit game, home, at_home)
  expect gift_for_plea(at_home, 6) == gift and outcome_of(game, [gift]) == outcome
}

test "a gift earns the same name however it's split" {
  (own, total) = (each(40, 55, 64), each(3..=24))
  first = each(1..total)
  var whole = with_plea(Count(own), min(70 - own, 20))
  var split = copy whole
  give(edit whole, :tuya, Stock { sheep: total })
  for sheep in [first, total - first] { give(edit split, :tuya, Stock { sheep }) }
  expect split.name == whole.name and whole.name == min(total, min(70 - own, 20))
}

// From Red Cliffs, Dorj is 5 days away and Temur is 9.
test "room and the least share follow the name, on top of goodwill" {
  (neighbor, gift, name, room, share) = each(
    (Neighbor.dorj, 20, -20, 30, Share.third),
    (Neighbor.dorj, 20, -19, 60, Share.quarter),
    (Neighbor.dorj, 20, 19, 60, Share.quarter),
    (Neighbor.dorj, 20, 20, 90, Share.sixth),
    (Neighbor.temur, 0, -20, 20, Share.half),
    (Neighbor.temur, 0, 20, 60, Share.third),
    (Neighbor.dorj, 55, 20, 120, Share.sixth),
  )

  var game = Game { ..Game(1), name }
  game.register.add(home, Stock { sheep: 100 })
  game.record(neighbor, :gift(Stock { sheep: gift }))
  expect game.camp.days_to(neighbor.valley) == if neighbor == :dorj { 5 } else { 9 }
  expect (room_with(game, neighbor), share_wanted(game, neighbor)) == (room, share)
  expect agree(edit game, neighbor, Stock { sheep: room + 1 }, share) fails Refusal.no_room
  agree(edit game, neighbor, Stock { sheep: room }, share)
}

test "a herd whose room has shrunk stays, and can't be enlarged" {
  var game = Game(1)
  agree(edit game, :dorj, Stock { sheep: 35 }, :half)
  game.name = -20
  expect room_with(game, :dorj) == 20
  expect agree(edit game, :dorj, Stock { sheep: 36 }, :half) fails Refusal.no_room
  agree(edit game, :dorj, Stock { sheep: 30, goats: 5 }, :half)
  agree(edit game, :dorj, Stock { sheep: 30 }, :half)
  expect agree(edit game, :dorj, Stock { sheep: 31 }, :half) fails Refusal.no_room
}
