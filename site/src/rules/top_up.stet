// A top-up sends the extra of a flock that's too large to herd well to the neighbors who already
// keep some of the family's animals. Its button says "Send the extra to your keepers".
import ./dealings { can_agree, room_due, room_with, share_wanted }
import ./game { Game, Refusal, manageable_flock, move, subsistence }
import ./land { Neighbor, Valley, households }
import ./register { Herd, home, placed_with }
import ./stock { Count, Kind, Stock, worth_of }

spec fn part_for(top_ups: Map<Neighbor, Stock>, keeper: Neighbor) -> Stock {
  top_ups.get(keeper) else Stock {}
}

spec fn count_in(top_ups: Map<Neighbor, Stock>, kind: Kind) -> Int {
  Neighbor.all.sum(it => part_for(top_ups, it).count(kind))
}

spec fn worth_in(top_ups: Map<Neighbor, Stock>) -> Int {
  5 * count_in(top_ups, :horse) + count_in(top_ups, :sheep) + count_in(top_ups, :goat)
}

// All that the family keeps, whoever owns it.
pub spec fn flock_worth(game: Game) -> Int {
  households.sum(owner => worth_of(game.register.stock(Herd { owner, keeper: :family })))
}

// Whether just these animals have gone from home to their keepers, and nothing else has changed.
pub spec fn has_topped_up(before: Game, after: Game, top_ups: Map<Neighbor, Stock>) -> Bool {
  identical(after, Game { ..before, register: after.register }) and every herd: Herd {
    every kind: Kind {
      gain = match (herd.owner, herd.keeper) {
        (:family, :family) => -count_in(top_ups, kind)
        (:family, :neighbor(keeper)) => part_for(top_ups, keeper).count(kind)
        else => 0
      }

      after.register.stock(herd).count(kind) == before.register.stock(herd).count(kind) + gain
    }
  }
}

// The move names what the player was shown, and is refused if that's no longer what would be sent.
pub fn top_up(edit game: Game, shown: Map<Neighbor, Stock>) {
  claim succeeds
    == (old game.season == :spring and shown == top_ups_for(old game) and not shown.is_empty())
  claim if fails { identical(game, old game) }
  claim if succeeds { has_topped_up(old game, game, shown) }

  // It never takes the flock below 150, or leaves the family too little to live on.
  claim if succeeds { flock_worth(game) >= 150 }
  claim if succeeds { worth_of(game.register.stock(home)) >= 20 }

  // Nobody is made to take animals that they'd have refused on a visit.
  claim every keeper: Neighbor {
    kept = game.register.stock(placed_with(keeper))
    kept == old game.register.stock(placed_with(keeper))
      or can_agree(old game, keeper, kept, game.tie(keeper).share)
  }

  if game.season != :spring { fail Refusal.out_of_season }
  due = top_ups_for(game)
  if shown != due { fail Refusal.out_of_date }
  if shown.is_empty() { fail Refusal.no_change }

  prove every it: Neighbor { shown.get(it) == due.get(it) }
  prove every kind: Kind { count_in(shown, kind) == count_in(due, kind) }
  prove any it: Neighbor { due.has(it) }
  prove extra_left(game, due) >= 0
  prove every it: Neighbor { worth_of(part_for(due, it)) <= worth_in(due) } by { cases it }
  drive_out(edit game, due)
}

fn drive_out(edit game: Game, top_ups: Map<Neighbor, Stock>) {
  proved require every kind: Kind {
    count_in(top_ups, kind) <= game.register.stock(home).count(kind)
  }

  claim has_topped_up(old game, game, top_ups)

  for at, keeper in Neighbor.all {
    invariant identical(game, Game { ..old game, register: game.register })
    invariant every herd: Herd {
      herd.owner == :family or game.register.stock(herd) == old game.register.stock(herd)
    }

    invariant every it: Neighbor {
      every kind: Kind {
        game.register.stock(placed_with(it)).count(kind)
          == old game.register.stock(placed_with(it)).count(kind)
            + if Int(it) < at { part_for(top_ups, it).count(kind) } else { 0 }
      }
    }

    invariant every kind: Kind {
      game.register.stock(home).count(kind)
        == old game.register.stock(home).count(kind)
          - Neighbor.all.sum(it => if Int(it) < at { part_for(top_ups, it).count(kind) } else { 0 })
    }

    if top_ups.get(keeper) is some(animals) { move(edit game, animals, home, placed_with(keeper)) }
  }
}

proof fn adds_to_count(
  before: Map<Neighbor, Stock>,
  after: Map<Neighbor, Stock>,
  keeper: Neighbor,
) {
  require every it: Neighbor { it == keeper or part_for(after, it) == part_for(before, it) }
  claim every kind: Kind {
    count_in(after, kind) - count_in(before, kind)
      == part_for(after, keeper).count(kind) - part_for(before, keeper).count(kind)
  }

  cases keeper
}

// Whether a neighbor keeps some of the family's animals, for a share that they'd still take.
spec fn takes_more(game: Game, keeper: Neighbor) -> Bool {
  game.register.stock(placed_with(keeper)) != Stock {}
    and game.tie(keeper).share.twelfths >= share_wanted(game, keeper).twelfths
}

spec fn room_left(game: Game, top_ups: Map<Neighbor, Stock>, keeper: Neighbor) -> Int {
  room_due(game, keeper)
    - worth_of(game.register.stock(placed_with(keeper)))
    - worth_of(part_for(top_ups, keeper))
}

// What more could go, and leave a flock of 150, with 20 of the family's own.
spec fn extra_left(game: Game, top_ups: Map<Neighbor, Stock>) -> Int {
  min(flock_worth(game) - 150, worth_of(game.register.stock(home)) - 20) - worth_in(top_ups)
}

// Whether all that's named goes to keepers who will have it, and the family can do without it.
spec fn can_send(game: Game, top_ups: Map<Neighbor, Stock>) -> Bool {
  (every kind: Kind {
    count_in(top_ups, kind) <= game.register.stock(home).count(kind)
  })
    and every it: Neighbor {
      if top_ups.get(it) is some(animals) {
        animals != Stock {}
          and takes_more(game, it)
          and room_left(game, top_ups, it) >= 0
          and extra_left(game, top_ups) >= 0
      }
    }
}

// Whether not one more of the animals at home could go to this keeper.
spec fn has_had_all(game: Game, top_ups: Map<Neighbor, Stock>, keeper: Neighbor) -> Bool {
  limit = min(room_left(game, top_ups, keeper), extra_left(game, top_ups))
  not takes_more(game, keeper) or every kind: Kind {
    limit < kind.worth or count_in(top_ups, kind) == game.register.stock(home).count(kind)
  }
}

spec fn comes_before(camp: Valley, first: Neighbor, second: Neighbor) -> Bool {
  (far, near) = (camp.days_to(first.valley), camp.days_to(second.valley))
  far > near or (far == near and Int(first) < Int(second))
}

// Nobody gets any while a keeper who comes before them still has room for a horse.
spec fn serves_in_order(game: Game, top_ups: Map<Neighbor, Stock>) -> Bool {
  every first: Neighbor {
    every second: Neighbor {
      if comes_before(game.camp, first, second)
          and takes_more(game, first)
          and top_ups.has(second) {
        room_left(game, top_ups, first) < 5
      }
    }
  }
}

// What each keeper would get, farthest first. It leaves out those who would get nothing.
pub fn top_ups_for(game: Game) -> Map<Neighbor, Stock> {
  claim can_send(game, result)
  claim every it: Neighbor { has_had_all(game, result, it) }
  claim serves_in_order(game, result)

  var top_ups = Map<Neighbor, Stock>(), at_home = game.register.stock(home)
  var extra = extra_worth(game)
  keepers = farthest_first(game.camp)
  for at, keeper in keepers {
    invariant serves_in_order(game, top_ups)
    invariant can_send(game, top_ups) and extra == max(extra_left(game, top_ups), 0)
    invariant every kind: Kind {
      at_home.count(kind) == game.register.stock(home).count(kind) - count_in(top_ups, kind)
    }

    invariant every it: Neighbor {
      if keepers[..at].has(it) { has_had_all(game, top_ups, it) } else { not top_ups.has(it) }
    }

    prove not top_ups.has(keeper)
    spec earlier = top_ups
    limit = min(extra, room_to_top_up(game, keeper))
    animals = at_home.portion(limit)
    prove every kind: Kind {
      limit - worth_of(animals) < kind.worth or animals.count(kind) == at_home.count(kind)
    }

    if animals.is_empty() { continue }
    top_ups[keeper] = animals
    proof adds_to_count(earlier, top_ups, keeper)
    at_home = at_home.minus(animals)
    extra -= animals.worth()
  }

  top_ups
}

// The sort is stable, so those who are as many days away stay in their listed order.
fn farthest_first(camp: Valley) -> List<Neighbor> {
  claim every it: Neighbor { result.has(it) }
  claim every at in 0..result.size { not result[..at].has(result[at]) }
  claim every at in 0..result.size {
    every it: Neighbor {
      if comes_before(camp, it, result[at]) { result[..at].has(it) }
    }
  }

  Neighbor.all.sorted_by(it => -camp.days_to(it.valley))
}

// Boarded animals crowd the flock too, but the family can't live on them.
fn extra_worth(game: Game) -> Count {
  claim result == max(extra_left(game, Map()), 0)

  over = game.register.kept_by(:family).worth() - manageable_flock
  max(min(over, game.register.stock(home).worth() - subsistence), 0)
}

// A keeper who now wants a larger share than was agreed takes no more on the old terms.
fn room_to_top_up(game: Game, keeper: Neighbor) -> Count {
  claim result == if takes_more(game, keeper) { max(room_left(game, Map(), keeper), 0) } else { 0 }

  placed = game.register.stock(placed_with(keeper))
  wants_more = game.tie(keeper).share.twelfths < share_wanted(game, keeper).twelfths
  if placed.is_empty() or wants_more { 0 } else { max(room_with(game, keeper) - placed.worth(), 0) }
}
