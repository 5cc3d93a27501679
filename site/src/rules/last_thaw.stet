// After the eighteenth winter, the family either endures or is ruined.
import ./game { Game, can_go_on, most_help, subsistence }
import ./goodwill { help_from }
import ./land { Neighbor }
import ./register { own_herd }
import ./stock { Count }

// There's no spring left to ask for help in, so what the neighbors would give is only counted.
pub fn end_game(edit game: Game) {
  claim identical(game, Game {
    ..old game,
    season: if (old game).fortune() + help_at_hand(old game) < 20 { :ruined } else { :endured },
    boarding: none,
  })

  claim game.season == :ruined or can_go_on(game)

  game.season = if game.fortune() + help_at_hand(game) < subsistence { :ruined } else { :endured }

  // Any boarded animals went home in the spring.
  game.boarding = none
}

// The worth of all that the neighbors would give, to a family that needed it all.
pub fn help_at_hand(game: Game) -> Count {
  claim Neighbor.all.sum(it => least_help(game, it))
    <= result
    <= Neighbor.all.sum(it => most_help(game, it))

  var help: Count = 0
  for at, neighbor in Neighbor.all {
    invariant Neighbor.all[..at].sum(it => least_help(game, it))
      <= help
      <= Neighbor.all[..at].sum(it => most_help(game, it))

    help += help_worth(game, neighbor)
  }

  help
}

fn help_worth(game: Game, neighbor: Neighbor) -> Count {
  claim least_help(game, neighbor) <= result <= most_help(game, neighbor)

  goodwill = game.goodwill(neighbor)
  help_from(game.register.stock(own_herd(neighbor)), goodwill, goodwill).worth()
}

// A neighbor only gives less than the most for want of sheep and goats, and by less than a horse.
spec fn least_help(game: Game, neighbor: Neighbor) -> Int {
  (own, most) = (game.register.stock(own_herd(neighbor)), most_help(game, neighbor))
  if own.sheep + own.goats >= most { most } else { max(most - 4, 0) }
}
