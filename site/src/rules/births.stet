// The spring's young go to their owners and keepers, on the terms that stand.
import ./boarding { boarding_share }
import ./flocks { Birth, Toll, give_birth }
import ./game { Game, Tie, no_neighbor_keeps_for_another, tolls_match_register }
import ./land { Household, Neighbor, households }
import ./register { Herd, boarded_for, placed_with }
import ./stock { Kind, Stock }
import ./young { Share, part_due, young_of }

part proofs/births

// The keeper's share that was agreed for a herd.
pub fn share_for(ties: Map<Neighbor, Tie>, herd: Herd) -> Share {
  match herd.keeper {
    :family => boarding_share
    :neighbor(neighbor) => (ties.get(neighbor) else Tie {}).share
  }
}

pub fn bear_young(edit game: Game) -> List<Birth> {
  // Each birth is divided as agreed, and the register gains just the young that are reported.
  claim are_as_agreed(old game, result)
  claim has_gained(old game, game, result)

  // So every herd on the steppe grows by just what the agreements give it.
  claim if tolls_match_register(old game) and no_neighbor_keeps_for_another(old game) {
    every herd: Herd {
      every kind: Kind {
        game.register.stock(herd).count(kind) == grown(old game, herd, kind)
      }
    }
  }

  // Nobody comes to keep another's animals by a birth.
  claim if tolls_match_register(old game) and no_neighbor_keeps_for_another(old game) {
    every herd: Herd {
      herd.owner == herd.keeper
        or old game.register.stock(herd) != Stock {}
        or game.register.stock(herd) == Stock {}
    }
  }

  claim identical(game, Game { ..old game, register: game.register })

  var births = List<Birth>()
  for at, toll in game.tolls {
    invariant identical(game, Game { ..old game, register: game.register })
    invariant births.size == at and has_gained(old game, game, births)
    invariant every i in 0..at { is_as_agreed(old game, game.tolls[i], births[i]) }

    births.push(give_birth(edit game.register, toll, share_for(game.ties, toll.herd)))
  }

  proof reports_add_up(old game, births)
  births
}

// How many of a kind a herd has once the young are divided. A keeper's part joins their own herd.
pub spec fn grown(game: Game, herd: Herd, kind: Kind) -> Int {
  earned = match (herd.owner, herd.keeper) {
    (:family, :family) => Neighbor.all.sum(it => keepers_due(game, boarded_for(it), kind))
    (:neighbor(owner), :neighbor(keeper)) if owner == keeper =>
      keepers_due(game, placed_with(keeper), kind)
    else => 0
  }

  game.register.stock(herd).count(kind)
    + young_in(game, herd, kind)
    - keepers_due(game, herd, kind)
    + earned
}

// How many of a kind are born to a herd that has come through the winter.
spec fn young_in(game: Game, herd: Herd, kind: Kind) -> Int {
  opaque

  claim 0 <= result <= game.register.stock(herd).count(kind)

  toll = game.tolls.first_where(toll => toll.herd == herd) else return 0
  young_of(game.register.stock(herd).count(kind), kind, toll.winter, toll.fat)
}

pub spec fn keepers_due(game: Game, herd: Herd, kind: Kind) -> Int {
  keepers_part(game, herd, young_in(game, herd, kind))
}

// A neighbor takes the share that was agreed with them, and the family takes half.
spec fn keepers_part(game: Game, herd: Herd, born: Int) -> Int {
  if herd.owner == herd.keeper { return 0 }
  match herd.keeper {
    :neighbor(keeper) => part_due(born, game.tie(keeper).share)
    :family => part_due(born, :half)
  }
}

pub spec fn are_as_agreed(game: Game, births: [Birth]) -> Bool {
  births.size == game.tolls.size
    and every i, toll in game.tolls { is_as_agreed(game, toll, births[i]) }
}

spec fn is_as_agreed(game: Game, toll: Toll, birth: Birth) -> Bool {
  birth.herd == toll.herd and every kind: Kind {
    born = young_of(toll.left.count(kind), kind, toll.winter, toll.fat)
    to_keeper = keepers_part(game, toll.herd, born)
    birth.young.to_keeper.count(kind) == to_keeper
      and birth.young.to_owner.count(kind) == born - to_keeper
  }
}

spec fn has_gained(before: Game, after: Game, births: [Birth]) -> Bool {
  every herd: Herd {
    every kind: Kind {
      after.register.stock(herd).count(kind)
        == before.register.stock(herd).count(kind) + young_reported(births, herd, kind)
    }
  }
}

// How many of a kind these births say have joined a herd.
spec fn young_reported(births: [Birth], herd: Herd, kind: Kind) -> Int {
  births.sum(birth => young_from(birth, herd, kind))
}

spec fn young_from(birth: Birth, herd: Herd, kind: Kind) -> Int {
  is_keepers = herd.owner == birth.herd.keeper and herd.keeper == birth.herd.keeper
  (if herd == birth.herd { birth.young.to_owner.count(kind) } else { 0 })
    + (if is_keepers { birth.young.to_keeper.count(kind) } else { 0 })
}
