import ./goodwill { Plea }
import ./land { Valley }

const ten_sheep = Stock { sheep: 10 }

test "animals are placed, and fetched home again, without changing owner" {
  var game = Game(1)
  agree(edit game, :dorj, Stock { horses: 2, sheep: 20 }, :half)
  expect game.register.stock(home) == Stock { horses: 6, sheep: 30, goats: 30 }

  agree(edit game, :dorj, Stock { sheep: 5, goats: 10 }, :half)
  expect game.register.stock(home) == Stock { horses: 8, sheep: 45, goats: 20 }
  expect game.fortune() == 120 and game.goodwill(:dorj) == 5
}

test "a stranger far away wants more of the young than a friend does" {
  var game = Game(1)
  expect agree(edit game, :oyuna, ten_sheep, :third) fails Refusal.share_too_small
  give(edit game, :oyuna, Stock { goats: 20 })
  agree(edit game, :oyuna, ten_sheep, :third)
  expect agree(edit game, :oyuna, ten_sheep, :quarter) fails Refusal.share_too_small
}

test "a neighbor is far from eight days away, counted from where the family is now" {
  far = [Valley.larch, :wells].map(camp => {
    Neighbor.all.filter(it => share_wanted(Game { ..Game(1), camp }, it) == :half)
  })

  // Saran is just eight days from Larch Vale, and so is Bold from Salt Wells.
  expect far == [[:saran, :temur, :oyuna], [:dorj, :tuya, :bold]]
}

test "animals can be fetched on the old terms after a friendship has cooled" {
  var game = Game(1)
  give(edit game, :dorj, Stock { goats: 20 })
  agree(edit game, :dorj, Stock { sheep: 50 }, :quarter)
  game.record(:dorj, :snub(Plea { asked: 20, unmet: 20 }))

  agree(edit game, :dorj, Stock { sheep: 45 }, :quarter)
  expect agree(
    edit game,
    :dorj,
    Stock { sheep: 44, goats: 1 },
    :quarter,
  ) fails Refusal.share_too_small
}

test "an agreement is refused if it can't be kept" {
  var game = Game(1)
  expect agree(edit game, :dorj, Stock { sheep: 41 }, :half) fails Refusal.no_room
  expect agree(edit game, :dorj, Stock { goats: 31 }, :half) fails Refusal.too_few
  expect agree(edit game, :dorj, Stock {}, :third) fails Refusal.no_change

  agree(edit game, :dorj, Stock { sheep: 40 }, :half)
  agree(edit game, :tuya, Stock { horses: 8 }, :half)
  expect agree(edit game, :bold, Stock { goats: 21 }, :half) fails Refusal.too_few_at_home
  agree(edit game, :bold, Stock { goats: 20 }, :half)

  game.season = :autumn
  expect agree(edit game, :bold, Stock {}, :half) fails Refusal.out_of_season
}

test "help is only for a family in need, and uses up goodwill" {
  var game = Game(1)
  give(edit game, :saran, Stock { sheep: 30 })
  expect ask(edit game, :saran) fails Refusal.no_help

  game.need = 50
  ask(edit game, :saran)
  expect (game.fortune(), game.need, game.goodwill(:saran)) == (125, 15, 0)
  expect ask(edit game, :saran) fails Refusal.no_help
}

test "help from one neighbor leaves less to ask of the next" {
  var game = Game { ..Game(1), need: 12 }
  for neighbor in [Neighbor.dorj, :saran, :temur] { ask(edit game, neighbor) }
  expect ask(edit game, :bold) fails Refusal.no_help
  expect Neighbor.all.map(it => game.goodwill(it)) == [0, 5, 5, 0, 3, 5]
  expect (game.fortune(), game.need) == (132, 0)
}

// From Red Cliffs, Dorj is 5 days away and Temur is 9.
test "room and the least share follow the name, on top of goodwill" {
  (neighbor, gift, name, room, share) = each(
    (Neighbor.dorj, 20, -20, 30, Share.third),
    (Neighbor.dorj, 20, -19, 60, Share.quarter),
    (Neighbor.dorj, 20, 19, 60, Share.quarter),
    (Neighbor.dorj, 20, 20, 90, Share.sixth),
    (Neighbor.temur, 0, -20, 20, Share.half),
    (Neighbor.temur, 0, 20, 60, Share.third),
    (Neighbor.dorj, 55, 20, 120, Share.sixth),
  )

  var game = Game { ..Game(1), name }
  game.register.add(home, Stock { sheep: 100 })
  game.record(neighbor, :gift(Stock { sheep: gift }))
  expect game.camp.days_to(neighbor.valley) == if neighbor == :dorj { 5 } else { 9 }
  expect (room_with(game, neighbor), share_wanted(game, neighbor)) == (room, share)
  expect agree(edit game, neighbor, Stock { sheep: room + 1 }, share) fails Refusal.no_room
  agree(edit game, neighbor, Stock { sheep: room }, share)
}

test "a herd whose room has shrunk stays, and can't be enlarged" {
  var game = Game(1)
  agree(edit game, :dorj, Stock { sheep: 35 }, :half)
  game.name = -20
  expect room_with(game, :dorj) == 20
  expect agree(edit game, :dorj, Stock { sheep: 36 }, :half) fails Refusal.no_room
  agree(edit game, :dorj, Stock { sheep: 30, goats: 5 }, :half)
  agree(edit game, :dorj, Stock { sheep: 30 }, :half)
  expect agree(edit game, :dorj, Stock { sheep: 31 }, :half) fails Refusal.no_room
}
