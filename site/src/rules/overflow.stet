// At a thaw, each keeper sends home what they have no room for of the family's herd.
import ./dealings { room_due, room_with }
import ./game { Game, has_moved, move }
import ./land { Neighbor }
import ./register { Herd, home, placed_with }
import ./stock { Kind, Stock, worth_of }

// Returns what each keeper sent.
pub fn send_overflow_home(edit game: Game) -> Map<Neighbor, Stock> {
  claim every it: Neighbor { keeps_what_fits(game, it, result.get(it) else Stock {}) }
  claim has_sent(old game, game, result)

  // It never changes what anyone owns.
  claim every kind: Kind { family_count(game, kind) == family_count(old game, kind) }
  claim every herd: Herd {
    herd.owner == :family or game.register.stock(herd) == old game.register.stock(herd)
  }

  var sent = Map<Neighbor, Stock>()
  for at, keeper in Neighbor.all {
    invariant has_sent(old game, game, sent)
    invariant every kind: Kind { family_count(game, kind) == family_count(old game, kind) }
    invariant every it: Neighbor {
      if Int(it) < at {
        keeps_what_fits(game, it, sent.get(it) else Stock {})
      } else {
        not sent.has(it)
      }
    }

    sent[keeper] = trim_herd(edit game, keeper)
  }

  sent
}

fn trim_herd(edit game: Game, keeper: Neighbor) -> Stock {
  claim keeps_what_fits(game, keeper, result)
  claim has_moved(old game, game, result, placed_with(keeper), home)
  claim every kind: Kind { family_count(game, kind) == family_count(old game, kind) }
  claim identical(game, Game { ..old game, register: game.register })

  placed = game.register.stock(placed_with(keeper))
  overflow = placed.minus(placed.nearest_portion(room_with(game, keeper)))
  move(edit game, overflow, placed_with(keeper), home)
  prove every kind: Kind { family_count(game, kind) == family_count(old game, kind) } by {
    cases keeper
  }

  overflow
}

// Whether a keeper who has sent these animals home is within their room, and couldn't have kept
// more.
pub spec fn keeps_what_fits(game: Game, keeper: Neighbor, sent: Stock) -> Bool {
  (kept, room) = (game.register.stock(placed_with(keeper)), room_due(game, keeper))
  worth_of(kept) <= room and every part: Stock {
    is_in_herd = every kind: Kind { part.count(kind) <= kept.count(kind) + sent.count(kind) }
    if is_in_herd and worth_of(part) <= room { worth_of(part) <= worth_of(kept) }
  }
}

// Whether just these animals have come home, and nothing else has changed, not even goodwill.
spec fn has_sent(before: Game, after: Game, sent: Map<Neighbor, Stock>) -> Bool {
  identical(after, Game { ..before, register: after.register }) and every herd: Herd {
    every kind: Kind {
      after.register.stock(herd).count(kind)
        == before.register.stock(herd).count(kind) + gain_from(sent, herd, kind)
    }
  }
}

// How many of a kind a herd gains when keepers send these animals home. Only the family's change.
pub spec fn gain_from(sent: Map<Neighbor, Stock>, herd: Herd, kind: Kind) -> Int {
  match (herd.owner, herd.keeper) {
    (:family, :family) => sent.values().sum(it => it.count(kind))
    (:family, :neighbor(keeper)) => -(sent.get(keeper) else Stock {}).count(kind)
    else => 0
  }
}

spec fn family_count(game: Game, kind: Kind) -> Int {
  game.register.stock(home).count(kind)
    + Neighbor.all.sum(it => game.register.stock(placed_with(it)).count(kind))
}
