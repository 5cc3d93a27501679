// Why the births, taken one at a time, come to what the agreements give each herd.
part of births

spec fn owners_young(births: [Birth], herd: Herd, kind: Kind) -> Int {
  births.sum(birth => if birth.herd == herd { birth.young.to_owner.count(kind) } else { 0 })
}

spec fn keepers_young(births: [Birth], herd: Herd, kind: Kind) -> Int {
  births.sum(birth => if birth.herd == herd { birth.young.to_keeper.count(kind) } else { 0 })
}

// A herd gains its own young, and a keeper's own herd their part of each herd that they keep.
proof fn reported_by_herd(births: [Birth], herd: Herd, kind: Kind) {
  claim young_reported(births, herd, kind)
    == owners_young(births, herd, kind)
      + if herd.owner == herd.keeper {
        households.sum(owner => keepers_young(births, Herd { owner, keeper: herd.keeper }, kind))
      } else {
        0
      }

  if births.size > 0 { reported_by_herd(births[..births.size - 1], herd, kind) }
}

proof fn one_birth_a_herd(births: [Birth], herd: Herd, kind: Kind) {
  require every later in 0..births.size {
    every earlier in 0..later { births[earlier].herd != births[later].herd }
  }

  claim if every birth in births { birth.herd != herd } {
    owners_young(births, herd, kind) == 0 and keepers_young(births, herd, kind) == 0
  }

  claim every birth in births {
    birth.herd != herd
      or (owners_young(births, herd, kind) == birth.young.to_owner.count(kind)
        and keepers_young(births, herd, kind) == birth.young.to_keeper.count(kind))
  }

  if births.size > 0 { one_birth_a_herd(births[..births.size - 1], herd, kind) }
}

// A herd that has a toll has just one birth, and any other has no animals.
proof fn herd_is_divided(game: Game, births: [Birth], herd: Herd, kind: Kind) {
  require tolls_match_register(game)
    and no_neighbor_keeps_for_another(game)
    and are_as_agreed(game, births)
  claim keepers_young(births, herd, kind) == keepers_due(game, herd, kind)
  claim owners_young(births, herd, kind)
    == young_in(game, herd, kind) - keepers_due(game, herd, kind)

  prove every i in 0..births.size { births[i].herd == game.tolls[i].herd }

  one_birth_a_herd(births, herd, kind)
}

proof fn reported_is_due(game: Game, births: [Birth], herd: Herd, kind: Kind) {
  require tolls_match_register(game)
    and no_neighbor_keeps_for_another(game)
    and are_as_agreed(game, births)
  claim game.register.stock(herd).count(kind) + young_reported(births, herd, kind)
    == grown(game, herd, kind)

  prove every other: Herd {
    other.owner == other.keeper
      or other.owner == :family
      or other.keeper == :family
      or young_in(game, other, kind) == 0
  }

  reported_by_herd(births, herd, kind)
  herd_is_divided(game, births, herd, kind)
  prove every owner: Household {
    keepers_young(births, Herd { owner, keeper: herd.keeper }, kind)
      == keepers_due(game, Herd { owner, keeper: herd.keeper }, kind)
  } by {
    herd_is_divided(game, births, Herd { owner, keeper: herd.keeper }, kind)
  }

  // A keeper earns from each herd that they keep, and a neighbor keeps only the family's.
  prove households.sum(owner => keepers_young(births, Herd { owner, keeper: herd.keeper }, kind))
    == match herd.keeper {
      :family => Neighbor.all.sum(it => keepers_due(game, boarded_for(it), kind))
      :neighbor(keeper) => keepers_due(game, placed_with(keeper), kind)
    }
}

proof fn reports_add_up(game: Game, births: [Birth]) {
  require are_as_agreed(game, births)
  claim every herd: Herd {
    every kind: Kind {
      if tolls_match_register(game) and no_neighbor_keeps_for_another(game) {
        game.register.stock(herd).count(kind) + young_reported(births, herd, kind)
          == grown(game, herd, kind)
      }
    }
  } by {
    reported_is_due(game, births, herd, kind)
  }
}
