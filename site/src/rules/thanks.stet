// At each thaw, a neighbor remembers the share of young that they got, and the winter for which the
// family kept their animals.
import ./flocks { Birth }
import ./game { Game, only_adds_dealings }
import ./goodwill { Dealing }
import ./land { Neighbor }
import ./register { boarded_for, placed_with }
import ./stock { Stock }

pub fn remember_all(edit game: Game, births: [Birth]) {
  claim only_adds_dealings(old game, game)
  claim every it: Neighbor {
    game.tie(it).dealings == old game.tie(it).dealings + thanks_for(births, it, game.year)
  }

  for at, birth in births {
    invariant only_adds_dealings(old game, game)
    invariant every it: Neighbor {
      game.tie(it).dealings == old game.tie(it).dealings + thanks_for(births[..at], it, game.year)
    }

    remember(edit game, birth)
  }
}

fn remember(edit game: Game, birth: Birth) {
  claim every it: Neighbor {
    game.tie(it).dealings == old game.tie(it).dealings + thanks_for_one(birth, it, game.year)
  }

  match (birth.herd.owner, birth.herd.keeper) {
    (:family, :neighbor(keeper)) => if not birth.young.to_keeper.is_empty() {
      game.record(keeper, :young_shared(birth.young.to_keeper))
    }
    (:neighbor(owner), :family) => game.record(owner, :boarding)
    else => {}
  }
}

// The dealings that these births add to what a neighbor remembers.
pub spec fn thanks_for(births: [Birth], neighbor: Neighbor, year: Int) -> [Dealing] {
  births.flat_map(birth => thanks_for_one(birth, neighbor, year))
}

spec fn thanks_for_one(birth: Birth, neighbor: Neighbor, year: Int) -> [Dealing] {
  if birth.herd == boarded_for(neighbor) { return [Dealing { year, deed: :boarding }] }
  if birth.herd != placed_with(neighbor) or birth.young.to_keeper == Stock {} { return [] }
  [Dealing { year, deed: :young_shared(birth.young.to_keeper) }]
}
