// A neighbor who has too little to live on asks the family for some, and gifts answer that.
// What a gift earns is claimed of `give`, in dealings.stet.
import ./dealings { can_give }
import ./game { Game, Tie, subsistence }
import ./goodwill { Plea, largest_plea, livelihood, smallest_plea }
import ./land { Neighbor }
import ./register { own_herd }
import ./repute { Name, best_name }
import ./stock { Count, Stock, worth_of }

// This comes once the neighbors' herds are as a visit will show them. Nobody begs from a family
// that has nothing to spare itself.
pub fn hear_pleas(edit game: Game) {
  claim identical(game, Game { ..old game, ties: game.ties })
  claim every it: Neighbor {
    game.tie(it) == Tie { ..old game.tie(it), plea: game.tie(it).plea }
  }

  claim every neighbor: Neighbor {
    old game.tie(neighbor).plea is not none or game.tie(neighbor).plea == plea_due(game, neighbor)
  }

  if game.fortune() <= livelihood { return }
  for at, neighbor in Neighbor.all {
    invariant every it: Neighbor {
      game.tie(it) == Tie { ..old game.tie(it), plea: game.tie(it).plea }
    }

    invariant every other: Neighbor {
      old game.tie(other).plea is not none
        or game.tie(other).plea == if Int(other) < at { plea_due(old game, other) } else { none }
    }

    shortfall = livelihood - game.register.stock(own_herd(neighbor)).worth()
    if shortfall > 0 {
      asked = shortfall.clamp(smallest_plea, largest_plea)
      game.ties.get_or_insert(neighbor, Tie {}).plea = Plea { asked, unmet: asked }
    }
  }
}

pub spec fn plea_due(game: Game, neighbor: Neighbor) -> Plea? {
  own = worth_of(game.register.stock(own_herd(neighbor)))
  asked = min(max(70 - own, 6), 20)
  if own < 70 and game.fortune() > 70 { Plea { asked, unmet: asked } } else { none }
}

// What a neighbor would still be asking for, after this gift.
pub fn plea_after(game: Game, neighbor: Neighbor, gift: Stock) -> Plea? {
  plea = try game.tie(neighbor).plea
  own = game.register.stock(own_herd(neighbor))
  if gift.worth() >= plea.unmet or own.plus(gift).worth() >= livelihood { return none }
  Plea { ..plea, unmet: plea.unmet - gift.worth() }
}

pub fn name_after_gift(game: Game, neighbor: Neighbor, gift: Stock) -> Name {
  min(game.name + min(gift.worth(), game.tie(neighbor).unmet()), best_name)
}

// The gift that the page offers to a neighbor who still asks for that worth.
pub fn gift_for_plea(at_home: Stock, unmet: Count) -> Stock {
  // It meets the plea if any gift that's allowed would, and none of those is smaller.
  claim every gift: Stock {
    if can_give(at_home, gift) and worth_of(gift) >= unmet {
      unmet <= worth_of(result) <= worth_of(gift)
    }
  }

  // It has the usual mix of the herd at home, wherever that comes to just what's asked.
  claim if worth_of(at_home) - unmet >= 20 and at_home.portion(unmet).worth() == unmet {
    result == at_home.portion(unmet)
  }

  // If no gift would meet the plea, it's all that the family has over 20.
  claim if worth_of(at_home) - unmet < 20 { worth_of(result) == max(worth_of(at_home) - 20, 0) }

  // If any gift at all would be allowed, this one is.
  claim every gift: Stock {
    if unmet > 0 and can_give(at_home, gift) { can_give(at_home, result) }
  }

  spare = max(at_home.worth() - subsistence, 0)
  if spare < unmet { return at_home.portion(spare) }
  fullest = at_home.fullest_portion(unmet)

  // It only falls short if there are too few sheep and goats to stand for part of a horse.
  if fullest.worth() == unmet { fullest } else { Stock { horses: fullest.horses + 1 } }
}
