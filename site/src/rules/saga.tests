import json
import ./land { households }
import ./openings { folly, icy_start, idle_years }
import ./players { Player, played }
import ./stock { total }

type Small = Int where 0 <= it <= 30
data Some { horses: Small, sheep: Small, goats: Small }

// Moves with small numbers, so that many of them are allowed.
type Whim =
  | place(Neighbor, Some, Share)
  | top_up
  | gift(Neighbor, Some)
  | beg(Neighbor)
  | host
  | go(Valley, Some)

fn Some.stock(self) -> Stock {
  Stock { horses: @horses / 8, sheep: @sheep, goats: @goats / 2 }
}

fn move_for(whim: Whim, game: Game) -> Move {
  match whim {
    :place(neighbor, animals, share) => :agree(neighbor, animals.stock(), share)
    :top_up => :top_up(top_ups_for(game))
    :gift(neighbor, animals) => :give(neighbor, animals.stock())
    :beg(neighbor) => :ask(neighbor)
    :host => :board
    :go(valley, animals) => match game.season {
      :spring => :set_out(valley)
      :autumn => :face_winter(valley, Trade { sell: animals.stock() })
      else => :thaw
    }
  }
}

// A move that gets on with the game, whatever state it's in.
fn way_on(game: Game) -> Move {
  if game.season == :autumn { return :face_winter(game.camp, Trade {}) }
  if game.season == :winter { return :thaw }
  if game.fortune() < subsistence { return :give_up }
  if game.register.stock(home).worth() >= subsistence { return :set_out(game.camp) }

  keeper = Neighbor.all.first_where(it => not game.register.stock(placed_with(it)).is_empty())
  :agree(keeper else panic("the fortune is nowhere"), Stock {}, :half)
}

test "whatever is tried, the game can be finished, and its save plays out the same" (
  seed: Seed,
  whims: List<Whim>,
) {
  var game = Game(seed), saga = Saga { seed }
  for whim in whims {
    move = move_for(whim, game)
    play(edit game, move) catch _ { continue }
    saga.moves.push(move)
  }

  while not game.is_over() {
    move = way_on(game)
    play(edit game, move)
    saga.moves.push(move)
  }

  owned = total(households.map(it => game.register.owned_by(it)))
  expect owned == total(households.map(it => game.register.kept_by(it)))
  expect json.decode<Saga>(json.encode(saga)).game() == game
}

test "a dealing can be undone, but a season can't" {
  var saga = Saga { seed: 1 }
  saga.add(:give(:bold, Stock { sheep: 9 }))
  saga.undo()
  expect saga.game().fortune() == 120

  saga.add(:set_out(:lake))
  saga.undo()
  expect saga.game().season == :autumn
}

test "a refused move isn't saved, and one that's forged is skipped" {
  var saga = Saga { seed: 1 }
  expect saga.add(:thaw) fails Refusal.out_of_season
  expect saga.moves == []
  expect Saga { seed: 1, moves: [:give(:bold, Stock { sheep: 51 })] }.game() == Game(1)
}

test "the moves after a forged one are still played" {
  expect Saga { seed: 1, moves: [:thaw, :set_out(:lake)] }.game().season == :autumn
}

test "a saved sale is cut to what there is, and buys only hay if it no longer pays for the rest" {
  // The family has 45 sheep and 27 goats. The sheep fetch 900, which pays for seven pens.
  (pens, built) = each((7, 7), (8, 0))
  trade = Trade { sell: Stock { sheep: 48 }, pens: market.Pens(pens) }
  made = Trade { sell: Stock { sheep: 45 }, pens: market.Pens(built) }
  expect Saga { seed: 1, moves: [:set_out(:larch), :face_winter(:lake, trade)] }.game()
    == Saga { seed: 1, moves: [:set_out(:larch), :face_winter(:lake, made)] }.game()
}

test "a saved family that has too little at home fetches herds until it can set out" {
  game = Saga {
    seed: 1,
    moves: [
      :agree(:dorj, Stock { sheep: 40 }, :half),
      :agree(:oyuna, Stock { horses: 8 }, :half),
      :set_out(:larch),
      :face_winter(:cliffs, Trade { sell: Stock { goats: 24 } }),
      :thaw,
      :set_out(:lake),
    ],
  }.game()

  expect (game.year, game.season) == (2, :autumn)
  expect Neighbor.all.filter(it => not game.register.stock(placed_with(it)).is_empty()) == [:oyuna]
}

test "a saved family that now has less than 20 asks for just the help that lets it set out" {
  // The ice leaves 15. The save's own request comes a year later, and mustn't pay for this spring.
  var saga = Saga { seed: icy_start, moves: folly }
  saga.moves.extend([:set_out(:lake), :face_winter(:eagle, Trade {}), :thaw])
  saga.moves.extend([:ask(:saran), :set_out(:rivers)])

  game = saga.game()
  expect game.past.map(year => (year.pasture, year.camp)) == [(:larch, :cliffs), (:lake, :eagle)]
  expect game.tie(:dorj).dealings.first()?.year == 2
  expect game.tie(:bold).dealings.all(dealing => dealing.year > 2)
}

test "a save that placed more than its name now has room for keeps its years and camps" {
  // In year 2 the family rides past Tuya's plea for 20, so Dorj has room for 20 and not 40.
  (two_years, placing) = (idle_years(2, :lake), Move.agree(:dorj, Stock { sheep: 40 }, :half))
  expect refusal_of(Saga { seed: icy_start, moves: two_years }.game(), placing) == Refusal.no_room

  game = Saga { seed: icy_start, moves: two_years + [placing] + two_years }.game()
  expect game.past.map(year => (year.pasture, year.camp))
    == List.filled(4, (Valley.larch, Valley.lake))
  expect game.register.stock(placed_with(:dorj)).is_empty()
}

// Leaving dealings out stands for any change of the rules that would refuse them.
test "whichever dealings a save loses, it keeps its years and camps, unless the family is ruined" (
  seed: Seed,
  lost: u16,
) {
  whole = played(:neighborly, seed)
  var saga = Saga { seed }
  for i, move in whole.moves {
    is_season = move is :set_out(_) | :face_winter(_, _) | :thaw
    if is_season or (lost >> (i % 16)) & 1 == 0 { saga.moves.push(move) }
  }

  years = saga.game().past
  for i, year in whole.game().past {
    expect years.get(i).map(it => (it.pasture, it.camp)) == (year.pasture, year.camp)
    if years[i].register.owned_by(:family).worth() < subsistence { break }
  }
}

test "a save only stops short if nobody can make up 20, and no camp falls in another year" (
  seed: Seed,
  asked: List<Neighbor>,
) {
  // These three are within reach of each other. With no hay, the family is often close to ruin.
  camps = List.filled_by(18, i => [Valley.larch, :cliffs, :lake][i % 3])
  var saga = Saga { seed }
  for i, camp in camps {
    if asked.get(17 - i) is some(neighbor) { saga.moves.push(:ask(neighbor)) }
    saga.moves.extend([:set_out(camp), :face_winter(camp, Trade {}), :thaw])
  }

  game = saga.game()
  expect game.past.map(year => year.camp) == camps[..game.past.size]
  help = Neighbor.all.sum(it => help_offered(game, it).worth())
  expect game.past.size == 18 or game.fortune() + help < 20
}

test "no move that can be written into a save stops the game from opening" (moves: List<Move>) {
  expect Saga { seed: 1, moves }.game().year >= 1
}

test "a forged move with more animals than can be counted is refused" {
  countless = Stock { horses: Int.max_value(), sheep: Int.max_value() }
  expect refusal_of(Game(1), :give(:bold, countless)) == Refusal.too_few

  autumn = Saga { seed: 1, moves: [:set_out(:lake)] }.game()
  expect refusal_of(autumn, :face_winter(:lake, Trade { buy: countless })) == Refusal.too_few
}

// A save is played again to load it, so any change to the rules' numbers changes the games that
// people have saved. These sums are only what the rules gave when this was written. Change them
// if that's what you mean to do.
test "the same steppes, played the same way, still end with the same herds" {
  games = List.filled_by(40, i => played(:neighborly, i + 1).game())
  owned = households.map(it => games.sum(game => game.register.owned_by(it).worth()))
  expect owned == [18422, 6032, 5518, 5937, 5648, 7324, 5835]
}

// This watches the herds from outside, and takes each room from the README's table.
test "no spring opens with a keeper over their room, and the family owns all that came home" (
  player: Player,
  seed: Seed,
) {
  var game = Game(seed)
  for move in played(player, seed).moves {
    play(edit game, move)
    if move != :thaw { continue }
    year = game.past.last() else panic("a year has passed")
    expect game.register.owned_by(:family) == year.register.owned_by(:family)
    if game.is_over() { break }

    rooms = [[20, 30, 40], [40, 60, 80], [60, 90, 120]][Int(game.repute())]
    for keeper in Neighbor.all {
      (room, herd) = (rooms[Int(game.standing(keeper))], placed_with(keeper))
      (before, kept) = (year.register.stock(herd), game.register.stock(herd))
      expect kept.plus(year.sent_home_by(keeper)) == before
      expect if before.worth() <= room { kept == before } else { room - 5 < kept.worth() <= room }
    }
  }
}
