// What a new generation does to the family's ties with its neighbors.
import ./game { Game, only_adds_dealings }
import ./goodwill { Dealing }
import ./land { Neighbor }

// The heir marries into the household of the best friend who isn't yet kin. Everyone else who has
// dealt with the family waits to see what the heir is made of.
pub fn pass_to_heir(edit game: Game) {
  claim only_adds_dealings(old game, game)
  claim every it: Neighbor {
    has_only_heirs_after(old game.tie(it).dealings, game.tie(it).dealings)
  }

  friends = Neighbor.all.filter(it => game.standing(it) != :stranger and not is_kin(game, it))
  if friends.max_by(it => game.goodwill(it)) is some(in_laws) { game.record(in_laws, :wedding) }

  for neighbor in Neighbor.all {
    invariant only_adds_dealings(old game, game)
    invariant every it: Neighbor {
      has_only_heirs_after(old game.tie(it).dealings, game.tie(it).dealings)
    }

    if is_kin(game, neighbor) or game.tie(neighbor).dealings.is_empty() { continue }
    game.record(neighbor, :succession)
  }
}

pub fn is_kin(game: Game, neighbor: Neighbor) -> Bool {
  game.tie(neighbor).dealings.any(dealing => dealing.deed == :wedding)
}

// Whether `all` is just these dealings, followed by any that a new heir brings.
pub spec fn has_only_heirs_after(dealings: [Dealing], all: [Dealing]) -> Bool {
  all.size >= dealings.size
    and all[..dealings.size] == dealings
    and every i in dealings.size..all.size { all[i].deed is :wedding | :succession }
}
