// A game is saved as its seed and its moves, and everything else is worked out by playing those
// again. So a saved game can't hold a state that the rules couldn't reach.
import json { Json }
import ./dealings
import ./game { Game, Refusal, pleas_are_true }
import ./land { Neighbor, Valley }
import ./market { Trade }
import ./seasons
import ./stock { Kind, Stock }
import ./thaw { thaw }
import ./weather { Seed }
import ./young { Share }

pub type Move =
  | agree(Neighbor, Stock, Share)
  | give(Neighbor, Stock)
  | ask(Neighbor)
  | board
  | set_out(Valley)
  | give_up
  | face_winter(Valley, Trade)
  | thaw

pub Move is Json

// No herd comes near this. A move from a damaged save might, and its sums could then overflow.
const most_of_a_kind = 1_000_000

fn Move.is_countable(self) -> Bool {
  stocks: List<Stock> = match self {
    :agree(_, animals, _) | :give(_, animals) => [animals]
    :face_winter(_, trade) => [trade.sell, trade.buy]
    else => []
  }

  stocks.all(animals => Kind.all.all(kind => animals.count(kind) <= most_of_a_kind))
}

pub fn play(edit game: Game, move: Move) {
  claim if pleas_are_true(old game) { pleas_are_true(game) }

  if not move.is_countable() { fail Refusal.too_few }
  match move {
    :agree(neighbor, wanted, share) => dealings.agree(edit game, neighbor, wanted, share)
    :give(neighbor, animals) => dealings.give(edit game, neighbor, animals)
    :ask(neighbor) => dealings.ask(edit game, neighbor)
    :board => dealings.board(edit game)
    :set_out(pasture) => seasons.set_out(edit game, pasture)
    :give_up => seasons.give_up(edit game)
    :face_winter(camp, trade) => seasons.face_winter(edit game, camp, trade)
    :thaw => thaw(edit game)
  }
}

// Why the rules would refuse a move, if they would.
pub fn refusal_of(game: Game, move: Move) -> Refusal? {
  var trial = copy game
  play(edit trial, move) catch refusal { return refusal }
  none
}

pub data Saga is Json { seed: Seed, moves: List<Move> = [] }

// A move that's refused changes nothing, so one that has been put into a save by hand, or that
// only earlier rules allowed, is skipped.
pub fn Saga.game(self) -> Game {
  // Whatever has been played, nobody who has enough to live on is asking for help.
  claim pleas_are_true(result)

  var game = Game(@seed)
  for move in @moves {
    play(edit game, move) catch _ { continue }
  }

  game
}

pub fn Saga.add(edit self, move: Move) {
  if refusal_of(@game(), move) is some(refusal) { fail refusal }
  @moves.push(move)
}

// Only a spring's dealings can be taken back, since the other moves show what the weather does.
pub fn Saga.can_undo(self) -> Bool {
  @moves.last() is some(:agree(_, _, _) | :give(_, _) | :ask(_) | :board)
}

pub fn Saga.undo(edit self) {
  if @can_undo() { _ = @moves.pop() }
}
