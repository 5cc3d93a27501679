// A flock that's too large to herd well is thinned by topping up the neighbors who already keep
// some of the family's animals.
import ./dealings { move, room_with, share_wanted }
import ./game { Game, Refusal, manageable_flock, subsistence }
import ./land { Neighbor }
import ./register { home, placed_with }
import ./stock { Count, Stock }

// The move names what the player was shown, and is refused if that's no longer what would be sent.
pub fn top_up(edit game: Game, shown: Map<Neighbor, Stock>) {
  if game.season != :spring { fail Refusal.out_of_season }
  if shown != top_ups_for(game) { fail Refusal.out_of_date }
  if shown.is_empty() { fail Refusal.no_change }

  for keeper in Neighbor.all {
    if shown.get(keeper) is some(animals) { move(edit game, animals, home, placed_with(keeper)) }
  }
}

// What each keeper would get, farthest first. It leaves out those who would get nothing.
pub fn top_ups_for(game: Game) -> Map<Neighbor, Stock> {
  var top_ups = Map<Neighbor, Stock>(), at_home = game.register.stock(home)
  var extra = extra_worth(game)
  for keeper in Neighbor.all.sorted_by(it => -game.camp.days_to(it.valley)) {
    animals = at_home.portion(min(extra, room_to_top_up(game, keeper)))
    if animals.is_empty() { continue }
    top_ups[keeper] = animals
    at_home = at_home.minus(animals)
    extra -= animals.worth()
  }

  top_ups
}

// Boarded animals crowd the flock too, but the family can't live on them.
fn extra_worth(game: Game) -> Count {
  over = game.register.kept_by(:family).worth() - manageable_flock
  max(min(over, game.register.stock(home).worth() - subsistence), 0)
}

// A keeper who now wants a larger share than was agreed takes no more on the old terms.
fn room_to_top_up(game: Game, keeper: Neighbor) -> Count {
  placed = game.register.stock(placed_with(keeper))
  wants_more = game.tie(keeper).share.twelfths < share_wanted(game, keeper).twelfths
  if placed.is_empty() or wants_more { 0 } else { max(room_with(game, keeper) - placed.worth(), 0) }
}
