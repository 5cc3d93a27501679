import json
import ./dealings { agree }
import ./game { Tie }
import ./players { Player, played }
import ./register { boarded_for }
import ./saga { Saga, play }
import ./setups { with_herd }
import ./weather { Seed }
import ./young { Share }

fn sheep(count: Count) -> Stock { Stock { sheep: count } }

fn stranger_keeps(edit game: Game, keeper: Neighbor, animals: Stock, share: Share) {
  game.register.add(placed_with(keeper), animals)
  game.ties[keeper] = Tie { ..game.tie(keeper), share }
}

fn friend_keeps(edit game: Game, keeper: Neighbor, animals: Stock, share: Share) {
  game.record(keeper, :gift(sheep(20)))
  stranger_keeps(edit game, keeper, animals, share)
}

// Oyuna is 10 days away and has room for 30 more, and Temur is 9 days away and has room for 40.
fn with_two_keepers(at_home: Stock) -> Game {
  var game = with_herd(home, at_home)
  stranger_keeps(edit game, :oyuna, sheep(10), :half)
  friend_keeps(edit game, :temur, sheep(20), :third)
  game
}

fn listed(game: Game) -> List<(Neighbor, Stock)> {
  top_ups_for(game).map((keeper, animals) => (keeper, animals))
}

test "the farthest keeper is filled first, and the next gets what's still over 150" {
  expect listed(with_two_keepers(sheep(200))) == [(:oyuna, sheep(30)), (:temur, sheep(20))]
  expect listed(with_two_keepers(sheep(152))) == [(:oyuna, sheep(2))]
}

test "what the keepers have no room for goes to nobody else" {
  expect listed(with_two_keepers(sheep(260))) == [(:oyuna, sheep(30)), (:temur, sheep(40))]
}

test "a good name's room is used, but not its smaller share" {
  var game = Game { ..with_two_keepers(sheep(200)), name: 20 }
  expect listed(game) == [(:oyuna, sheep(50))]
  top_up(edit game, top_ups_for(game))
  expect game.register.stock(placed_with(:oyuna)) == sheep(60) and game.tie(:oyuna).share == :half
}

test "keepers who are as many days away go in their listed order" {
  // On the map, Saran is a little farther than Dorj.
  var game = with_herd(home, sheep(165))
  friend_keeps(edit game, :saran, sheep(50), :quarter)
  friend_keeps(edit game, :dorj, sheep(50), :quarter)
  expect listed(game) == [(:dorj, sheep(10)), (:saran, sheep(5))]
}

test "the days are counted from where the camp is now" {
  game = Game { ..with_two_keepers(sheep(200)), camp: :wells }
  expect listed(game) == [(:temur, sheep(40)), (:oyuna, sheep(10))]
}

test "a keeper gets the mix of the herd at home" {
  var game = with_herd(home, Stock { horses: 10, sheep: 90, goats: 60 })
  friend_keeps(edit game, :oyuna, sheep(20), :third)
  expect listed(game) == [(:oyuna, Stock { horses: 2, sheep: 18, goats: 12 })]
  top_up(edit game, top_ups_for(game))
  expect game.register.stock(home) == Stock { horses: 8, sheep: 72, goats: 48 }
}

test "the next keeper gets the mix of what's then left at home" {
  // Temur's 30 would have had no horse in it, before Oyuna's sheep had gone.
  expect listed(with_two_keepers(Stock { horses: 6, sheep: 180 }))
    == [(:oyuna, sheep(30)), (:temur, Stock { horses: 1, sheep: 25 })]
}

test "a horse isn't split, and never takes the flock below 150" {
  var game = with_two_keepers(Stock { horses: 31, sheep: 1 })
  game.register.add(placed_with(:oyuna), sheep(27))
  expect listed(game) == [(:oyuna, sheep(1)), (:temur, Stock { horses: 1 })]

  game = with_two_keepers(Stock { horses: 30 })
  game.register.add(boarded_for(:bold), sheep(4))
  expect listed(game) == []
}

test "nothing is sent from a flock of 150 or less, or if there are no keepers" {
  expect listed(with_two_keepers(sheep(each(0, 149, 150)))) == []
  expect listed(with_herd(home, sheep(200))) == []
}

test "a keeper who wants a larger share than was agreed is passed over" {
  // A third was enough for Oyuna while the camp was near.
  var game = with_two_keepers(sheep(200))
  game.ties[:oyuna] = Tie { share: :third }
  expect listed(game) == [(:temur, sheep(40))]
}

test "a keeper whose room has shrunk below their herd is passed over" {
  var game = Game { ..with_herd(home, sheep(200)), name: -20 }
  stranger_keeps(edit game, :oyuna, sheep(30), :half)
  stranger_keeps(edit game, :tuya, sheep(5), :half)
  expect listed(game) == [(:tuya, sheep(15))]
}

test "boarded animals count toward the flock, but only the family's own are sent, down to 20" {
  var game = with_two_keepers(sheep(140))
  game.register.add(boarded_for(:bold), Stock { goats: 30 })
  expect listed(game) == [(:oyuna, sheep(20))]

  game = with_two_keepers(sheep(25))
  game.register.add(boarded_for(:bold), Stock { goats: 160 })
  expect listed(game) == [(:oyuna, sheep(5))]
}

test "a top-up moves just those animals, and changes nothing else" {
  (at_home, to_temur, left) = each((200, 20, 150), (260, 40, 190))
  before = with_two_keepers(sheep(Count(at_home)))
  var game = copy before
  top_up(edit game, top_ups_for(game))
  expect [home, placed_with(:oyuna), placed_with(:temur)].map(it => game.register.stock(it).sheep)
    == [left, 40, 20 + to_temur]
  expect game == Game { ..before, register: game.register }
  expect top_up(edit game, top_ups_for(game)) fails Refusal.no_change
}

test "a top-up is refused out of season, or if it names anything but what would be sent" {
  var game = with_two_keepers(sheep(200))
  shown = top_ups_for(game)
  game.register.remove(home, sheep(1))
  expect top_up(edit game, shown) fails Refusal.out_of_date

  game.season = :autumn
  expect top_up(edit game, top_ups_for(game)) fails Refusal.out_of_season
}

// A slow model: a player tops up each keeper by a visit, the farthest first. It leaves each
// keeper's terms and room to `agree`.
fn top_up_by_visits(edit game: Game) {
  for days in reverse 0..20 {
    for keeper in Neighbor.all.filter(it => game.camp.days_to(it.valley) == days) {
      placed = game.register.stock(placed_with(keeper))
      limit =
        min(game.register.kept_by(:family).worth() - 150, room_with(game, keeper) - placed.worth())
      if placed.is_empty() or limit <= 0 { continue }
      wanted = placed.plus(game.register.stock(home).portion(limit))
      agree(edit game, keeper, wanted, game.tie(keeper).share) catch refusal {
        expect refusal is :share_too_small | :no_change
      }
    }
  }
}

test "in any spring, a top-up does what the visits would, is saved, and is undone at once" (
  player: Player,
  seed: Seed,
) {
  var game = Game(seed), saga = Saga { seed }
  for made in played(player, seed).moves {
    play(edit game, made)
    saga.moves.push(made)
    if made != :thaw or game.is_over() { continue }

    var visited = copy game
    top_up_by_visits(edit visited)
    shown = top_ups_for(game)
    expect shown.is_empty() == (visited == game)
    if shown.is_empty() { continue }

    saga.add(:top_up(shown))
    saga = json.decode<Saga>(json.encode(saga))
    expect saga.game() == visited
    saga.undo()
    expect saga.game() == game
  }
}
