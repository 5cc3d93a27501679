// A game is saved as its seed and its moves, and everything else is worked out by playing those
// again. So a saved game can't hold a state that the rules couldn't reach.
import json { Json }
import ./boarding { standing_offer }
import ./dealings { can_agree, can_give, help_offered, room_due }
import ./game { Game, Refusal, goodwill_with, has_moved, is_sound, pleas_are_true, subsistence }
import ./goodwill { Dealing }
import ./land { Neighbor, Valley }
import ./market { Trade }
import ./register { Herd, boarded_for, home, own_herd, placed_with }
import ./seasons { blame_for_leaving, can_prepare, has_wintered, prepared }
import ./stock { Kind, Stock, worth_of }
import ./thaw { has_thawed, thaw }
import ./top_up { flock_worth, has_topped_up, top_up, top_ups_for }
import ./weather { Seed }
import ./young { Share }

pub type Move =
  | agree(Neighbor, Stock, Share)
  | top_up(Map<Neighbor, Stock>)
  | give(Neighbor, Stock)
  | ask(Neighbor)
  | board
  | set_out(Valley)
  | give_up
  | face_winter(Valley, Trade)
  | thaw

pub Move is Json

// No herd comes near this. A move from a damaged save might, and its sums could then overflow.
const most_of_a_kind = 1_000_000

fn Move.is_countable(self) -> Bool {
  stocks: List<Stock> = match self {
    :agree(_, animals, _) | :give(_, animals) => [animals]
    :face_winter(_, trade) => [trade.sell, trade.buy]
    else => []
  }

  stocks.all(animals => Kind.all.all(kind => animals.count(kind) <= most_of_a_kind))
}

// The only herds that each move may change.
spec fn may_change(game: Game, move: Move, herd: Herd) -> Bool {
  match move {
    :agree(neighbor, _, _) => herd == home or herd == placed_with(neighbor)
    :top_up(shown) => herd == home or any keeper, _ in shown { herd == placed_with(keeper) }
    :give(neighbor, _) | :ask(neighbor) => herd == home or herd == own_herd(neighbor)
    :board =>
      game.offer is some(it) and (herd == own_herd(it.neighbor) or herd == boarded_for(it.neighbor))
    :set_out(_) => herd.owner == herd.keeper
    :give_up => game.boarding is some(it)
      and (herd == own_herd(it.neighbor) or herd == boarded_for(it.neighbor))
    :face_winter(_, _) | :thaw => true
  }
}

// The only ways for animals to leave a keeper who doesn't own them.
spec fn may_leave(game: Game, move: Move, herd: Herd) -> Bool {
  match move {
    :face_winter(_, _) => true
    :agree(neighbor, _, _) => herd == placed_with(neighbor)
    :thaw => (herd.owner == :family and game.year < 18)
      or (game.boarding is some(it)
        and it.until == game.year + 1
        and herd == boarded_for(it.neighbor))
    :give_up => herd.keeper == :family
    else => false
  }
}

spec fn is_allowed(game: Game, move: Move) -> Bool {
  (is_spring, at_home) = (game.season == :spring, game.register.stock(home))
  match move {
    :agree(neighbor, wanted, share) => is_spring and can_agree(game, neighbor, wanted, share)
    :top_up(shown) => is_spring and shown == top_ups_for(game) and not shown.is_empty()
    :give(_, animals) => is_spring and can_give(at_home, animals)
    :ask(neighbor) => is_spring and not help_offered(game, neighbor).is_empty()
    :board => is_spring and standing_offer(game) is not none
    :set_out(pasture) => is_spring and game.camp.can_reach(pasture) and worth_of(at_home) >= 20
    :give_up => is_spring and game.fortune() < 20
    :face_winter(camp, trade) => can_prepare(game, camp, trade)
    :thaw => game.season == :winter
  }
}

spec fn begins_with(dealings: [Dealing], earlier: [Dealing]) -> Bool {
  dealings.size >= earlier.size and dealings[..earlier.size] == earlier
}

// Every change to a game that's being played comes through here. The claims are about the game as a
// whole, then the herds, then the ties with the neighbors, and last the family's name.
pub fn play(edit game: Game, move: Move) {
  claim if fails { identical(game, old game) }
  claim if pleas_are_true(old game) { pleas_are_true(game) }
  claim if is_sound(old game) { is_sound(game) }

  // Nothing can hold up a thaw, and with it the return of boarded animals.
  claim if move is :thaw { succeeds == (old game.season == :winter) }

  // The weather follows from these two, so no move can change a year's.
  claim game.seed == old game.seed and (move is :thaw or game.year == old game.year)

  // The herds. A move changes only those that it concerns, and a winter and a thaw do to each just
  // what their rules say.
  claim every herd: Herd {
    may_change(old game, move, herd) or game.register.stock(herd) == old game.register.stock(herd)
  }

  claim if succeeds and move is :face_winter(camp, trade) {
    has_wintered(prepared(old game, camp, trade), game)
  }

  claim if succeeds and move is :thaw and is_sound(old game) { has_thawed(old game, game) }

  // Animals in another's keeping are never eaten, sold or given away.
  claim every herd: Herd {
    if is_sound(old game) and herd.owner != herd.keeper and not may_leave(old game, move, herd) {
      game.register.stock(herd).covers(old game.register.stock(herd))
    }
  }

  // No spring opens with a keeper over their room.
  claim if succeeds and move is :thaw and game.season == :spring {
    every it: Neighbor {
      worth_of(game.register.stock(placed_with(it))) <= room_due(game, it)
    }
  }

  // Only a winter takes a neighbor below the 70 that they live on, or further below.
  claim every neighbor: Neighbor {
    move is :face_winter(_, _)
      or (move is :thaw and not is_sound(old game))
      or worth_of(game.register.stock(own_herd(neighbor)))
        >= min(worth_of(old game.register.stock(own_herd(neighbor))), 70)
  }

  // The ties. Terms stay as they were made, until they're made anew with that neighbor.
  claim every neighbor: Neighbor {
    game.tie(neighbor).share
      == if succeeds and move is :agree(keeper, _, share) and keeper == neighbor {
        share
      } else {
        old game.tie(neighbor).share
      }
  }

  // No dealing is ever forgotten or rewritten.
  claim every neighbor: Neighbor {
    begins_with(game.tie(neighbor).dealings, old game.tie(neighbor).dealings)
  }

  // Once a spring has opened, nothing renews need, and only a gift wins back a neighbor's goodwill.
  claim move is :thaw or game.need <= old game.need
  claim every neighbor: Neighbor {
    move is :thaw
      or (move is :give(to, _) and to == neighbor)
      or goodwill_with(game, neighbor) <= goodwill_with(old game, neighbor)
  }

  // However gifts are split, they earn no more than their worth and what was asked. Every point
  // beyond their worth comes off the plea, which only a thaw renews.
  claim every neighbor: Neighbor {
    given = if move is :give(to, animals) and to == neighbor { worth_of(animals) } else { 0 }
    asked_less = old game.tie(neighbor).unmet() - game.tie(neighbor).unmet()
    move is :thaw
      or (asked_less >= 0
        and goodwill_with(game, neighbor) - goodwill_with(old game, neighbor) <= given + asked_less)
  }

  // The name rises only by what's given toward a plea, falls only by what's left unmet, and
  // otherwise changes only with an heir.
  claim if succeeds and is_sound(old game) {
    game.name == match move {
      :give(to, animals) =>
        min(old game.name + min(worth_of(animals), old game.tie(to).unmet()), 60)
      :set_out(_) => max(old game.name - blame_for_leaving(old game), -60)
      :thaw if game.year is 7 | 13 => old game.name / 2
      else => old game.name
    }
  }

  if not move.is_countable() { fail Refusal.too_few }
  match move {
    :agree(neighbor, wanted, share) => dealings.agree(edit game, neighbor, wanted, share)
    :top_up(shown) => top_up(edit game, shown)
    :give(neighbor, animals) => dealings.give(edit game, neighbor, animals)
    :ask(neighbor) => dealings.ask(edit game, neighbor)
    :board => boarding.board(edit game)
    :set_out(pasture) => seasons.set_out(edit game, pasture)
    :give_up => seasons.give_up(edit game)
    :face_winter(camp, trade) => seasons.face_winter(edit game, camp, trade)
    :thaw => thaw(edit game)
  }
}

// A move is made with just the neighbor, the animals and the valley that it names.
pub proof fn moves_are_made_as_named(before: Game, move: Move) {
  claim if after_move(before, move) returns some(after) {
    match move {
      :agree(neighbor, wanted, _) => after.register.stock(placed_with(neighbor)) == wanted
      :top_up(shown) => has_topped_up(before, after, shown) and flock_worth(after) >= 150
      :give(neighbor, animals) => has_moved(before, after, animals, home, own_herd(neighbor))
      :ask(neighbor) =>
        has_moved(before, after, help_offered(before, neighbor), own_herd(neighbor), home)
      :set_out(valley) | :face_winter(valley, _) => after.camp == valley
      else => true
    }
  }
}

// Two gifts never earn a better name than one gift of the same animals.
pub proof fn splitting_earns_no_name(game: Game, to: Neighbor, first: Stock, second: Stock) {
  claim if after_move(game, :give(to, first)) returns some(between) {
    if after_move(between, :give(to, second)) returns some(split) {
      if after_move(game, :give(to, first.plus(second))) returns some(whole) {
        split.name <= whole.name
      }
    }
  }
}

// `play` as a function of values, which a claim can call.
fn after_move(take game: Game, move: Move) -> Game? {
  play(edit game, move) catch _ { return none }
  game
}

// Why the rules would refuse a move, if they would.
pub fn refusal_of(game: Game, move: Move) -> Refusal? {
  // `play` refuses a move only by that move's own rule.
  claim (result is none) == (move.is_countable() and is_allowed(game, move))

  var trial = copy game
  play(edit trial, move) catch refusal { return refusal }
  none
}

pub data Saga is Json { seed: Seed, moves: List<Move> = [] }

pub fn Saga.game(self) -> Game {
  // Whatever has been played, nobody who has enough to live on is asking for help.
  claim pleas_are_true(result)
  claim is_sound(result)

  // However the game ends, the family has sent every boarded animal home.
  claim every neighbor: Neighbor {
    result.season is :spring | :autumn | :winter
      or result.register.stock(boarded_for(neighbor)) == Stock {}
  }

  var game = Game(@seed)
  for move in @moves {
    invariant pleas_are_true(game) and is_sound(game)

    replay(edit game, move)
  }

  game
}

// A save may hold a move that only earlier rules allowed. A dealing can just be skipped. But
// skipping a season would put every later move in the wrong year, so the family makes do.
fn replay(edit game: Game, move: Move) {
  proved require pleas_are_true(game) and is_sound(game)
  claim pleas_are_true(game) and is_sound(game)

  if attempt(edit game, move) { return }
  match move {
    :set_out(_) => {
      fetches = Neighbor.all.map(it => Move.agree(it, Stock {}, game.tie(it).share))
      for remedy in fetches + Neighbor.all.map(it => Move.ask(it)) {
        if game.register.stock(home).worth() >= subsistence { return }
        _ = attempt(edit game, remedy)
        if attempt(edit game, move) { return }
      }
    }
    :face_winter(camp, trade) => {
      sell = trade.sell.within(game.register.stock(home))
      if attempt(edit game, :face_winter(camp, Trade { ..trade, sell })) { return }
      _ = attempt(edit game, :face_winter(camp, Trade { sell }))
    }
    else => {}
  }
}

// Returns false if the move is refused.
fn attempt(edit game: Game, move: Move) -> Bool {
  proved require pleas_are_true(game) and is_sound(game)
  claim pleas_are_true(game) and is_sound(game)

  play(edit game, move) catch _ { return false }
  true
}

pub fn Saga.add(edit self, move: Move) {
  if refusal_of(@game(), move) is some(refusal) { fail refusal }
  @moves.push(move)
}

// Only a spring's dealings can be taken back, since the other moves show what the weather does.
pub fn Saga.can_undo(self) -> Bool {
  @moves.last() is some(:agree(_, _, _) | :top_up(_) | :give(_, _) | :ask(_) | :board)
}

pub fn Saga.undo(edit self) {
  // A season can't be taken back, so nobody can look at a winter and then place animals to suit it.
  claim if old @moves.last() is none | some(:set_out(_) | :face_winter(_, _) | :thaw | :give_up) {
    identical(self, old self)
  } else {
    @seed == old @seed and @moves == (old @moves)[..old @moves.size - 1]
  }

  if @can_undo() { _ = @moves.pop() }
}
