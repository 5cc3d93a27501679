import ./game { Tie }
import ./register { boarded_for }
import ./young { Share }

fn sheep(count: Count) -> Stock { Stock { sheep: count } }

// A spring at Red Cliffs, with just these animals at home.
fn with_at_home(animals: Stock) -> Game {
  var game = Game(1)
  game.register.remove(home, game.register.stock(home))
  game.register.add(home, animals)
  game
}

fn stranger_keeps(edit game: Game, keeper: Neighbor, animals: Stock, share: Share) {
  game.register.add(placed_with(keeper), animals)
  game.ties[keeper] = Tie { ..game.tie(keeper), share }
}

fn friend_keeps(edit game: Game, keeper: Neighbor, animals: Stock, share: Share) {
  game.record(keeper, :gift(sheep(20)))
  stranger_keeps(edit game, keeper, animals, share)
}

// Oyuna is 10 days away and has room for 30 more, and Temur is 9 days away and has room for 40.
fn with_two_keepers(at_home: Stock) -> Game {
  var game = with_at_home(at_home)
  stranger_keeps(edit game, :oyuna, sheep(10), :half)
  friend_keeps(edit game, :temur, sheep(20), :third)
  game
}

fn listed(game: Game) -> List<(Neighbor, Stock)> {
  top_ups_for(game).map((keeper, animals) => (keeper, animals))
}

test "the farthest keeper is filled first, and the next gets what's still over 150" {
  expect listed(with_two_keepers(sheep(200))) == [(:oyuna, sheep(30)), (:temur, sheep(20))]
  expect listed(with_two_keepers(sheep(152))) == [(:oyuna, sheep(2))]
}

test "what the keepers have no room for goes to nobody else" {
  expect listed(with_two_keepers(sheep(260))) == [(:oyuna, sheep(30)), (:temur, sheep(40))]
}

test "a good name's room is used" {
  expect listed(Game { ..with_two_keepers(sheep(200)), name: 20 }) == [(:oyuna, sheep(50))]
}

test "keepers who are as many days away go in their listed order" {
  // On the map, Saran is a little farther than Dorj.
  var game = with_at_home(sheep(165))
  friend_keeps(edit game, :saran, sheep(50), :quarter)
  friend_keeps(edit game, :dorj, sheep(50), :quarter)
  expect listed(game) == [(:dorj, sheep(10)), (:saran, sheep(5))]
}

test "the days are counted from where the camp is now" {
  game = Game { ..with_two_keepers(sheep(200)), camp: :wells }
  expect listed(game) == [(:temur, sheep(40)), (:oyuna, sheep(10))]
}

test "a keeper gets the mix of the herd at home" {
  var game = with_at_home(Stock { horses: 10, sheep: 90, goats: 60 })
  friend_keeps(edit game, :oyuna, sheep(20), :third)
  expect listed(game) == [(:oyuna, Stock { horses: 2, sheep: 18, goats: 12 })]
}

test "the next keeper gets the mix of what's then left at home" {
  // Temur's 30 would have had no horse in it, before Oyuna's sheep had gone.
  expect listed(with_two_keepers(Stock { horses: 6, sheep: 180 }))
    == [(:oyuna, sheep(30)), (:temur, Stock { horses: 1, sheep: 25 })]
}

test "a horse isn't split, and never takes the flock below 150" {
  var game = with_two_keepers(Stock { horses: 31, sheep: 1 })
  game.register.add(placed_with(:oyuna), sheep(27))
  expect listed(game) == [(:oyuna, sheep(1)), (:temur, Stock { horses: 1 })]

  game = with_two_keepers(Stock { horses: 30 })
  game.register.add(boarded_for(:bold), sheep(4))
  expect listed(game) == []
}

test "nothing is sent from a flock of 150 or less, or if there are no keepers" {
  expect listed(with_two_keepers(sheep(each(0, 149, 150)))) == []
  expect listed(with_at_home(sheep(200))) == []
}

test "a keeper who wants a larger share than was agreed is passed over" {
  // A third was enough for Oyuna while the camp was near.
  var game = with_two_keepers(sheep(200))
  game.ties[:oyuna] = Tie { share: :third }
  expect listed(game) == [(:temur, sheep(40))]
}

test "a keeper whose room has shrunk below their herd is passed over" {
  var game = Game { ..with_at_home(sheep(200)), name: -20 }
  stranger_keeps(edit game, :oyuna, sheep(30), :half)
  stranger_keeps(edit game, :tuya, sheep(5), :half)
  expect listed(game) == [(:tuya, sheep(15))]
}

test "boarded animals count toward the flock, but only the family's own are sent, down to 20" {
  var game = with_two_keepers(sheep(140))
  game.register.add(boarded_for(:bold), Stock { goats: 30 })
  expect listed(game) == [(:oyuna, sheep(20))]

  game = with_two_keepers(sheep(25))
  game.register.add(boarded_for(:bold), Stock { goats: 160 })
  expect listed(game) == [(:oyuna, sheep(5))]
}
