// The moves that take a game from spring through summer and autumn, and into the winter.
import ./boarding { has_returned_boarded, return_boarded }
import ./flocks { Wintering, pass_winter }
import ./game {
  Game, Refusal, Tie, has_recorded, is_sound, subsistence, tolls_are_true, winter_fat, winter_of,
}
import ./goodwill { spare_worth }
import ./land { Household, Neighbor, Valley, households, usual_stock }
import ./market { Trade }
import ./register { Herd, home, own_herd }
import ./repute { Name, worst_name }
import ./stock { Kind, Stock, worth_of }
import ./weather { Sign }

// The worth that the family eats in a year.
pub const year_of_meat = 8

// Ends the spring. The family summers in `pasture`, and is still there when the autumn comes.
pub fn set_out(edit game: Game, pasture: Valley) {
  spec at_home = old game.register.stock(home)
  claim succeeds
    == (old game.season == :spring and old game.camp.can_reach(pasture) and worth_of(at_home) >= 20)
  claim if fails { identical(game, old game) }

  // Nobody eats or sells an animal that they keep for someone else.
  claim every herd: Herd {
    herd.owner == herd.keeper or game.register.stock(herd) == old game.register.stock(herd)
  }

  claim if succeeds {
    game.register.stock(home).plus(meat_from(at_home)) == at_home
  }

  claim if succeeds {
    every neighbor: Neighbor { has_summered(old game, game, neighbor) }
  }

  claim if succeeds {
    every keeper: Household {
      game.fat.get(keeper) == (old game).fat_to_come(keeper, pasture)
    }
  }

  claim if succeeds {
    game.name == max(old game.name - blame_for_leaving(old game), -60)
  }

  claim if succeeds {
    identical(game, Game {
      ..old game,
      season: :autumn,
      camp: pasture,
      pasture,
      need: 0,
      offer: none,
      fat: game.fat,
      register: game.register,
      ties: game.ties,
      name: game.name,
      name_changes: game.name_changes,
    })
  }

  if game.season != :spring { fail Refusal.out_of_season }
  if not game.camp.can_reach(pasture) { fail Refusal.too_far }
  if game.register.stock(home).worth() < subsistence { fail Refusal.too_few_at_home }

  game.fat = Map.of(households, keeper => (keeper, game.fat_to_come(keeper, pasture)))
  game.rename(:snub, name_on_setting_out(game))
  (game.season, game.camp, game.pasture) = (:autumn, pasture, pasture)
  (game.need, game.offer) = (0, none)

  remove(edit game, home, meat_from(game.register.stock(home)))
  pass_neighbors_summer(edit game)
}

// All that open pleas still ask for, as far as the family's fortune is over 70.
pub spec fn blame_for_leaving(game: Game) -> Int {
  min(Neighbor.all.sum(it => game.tie(it).unmet()), max(game.fortune() - 70, 0))
}

// Nobody blames a family for keeping what it needs to live on.
pub fn name_on_setting_out(game: Game) -> Name {
  claim result == max(game.name - blame_for_leaving(game), -60)

  unmet = Neighbor.all.sum(it => game.tie(it).unmet())
  max(game.name - min(unmet, spare_worth(game.register.owned_by(:family))), worst_name)
}

fn pass_neighbors_summer(edit game: Game) {
  claim every neighbor: Neighbor { has_summered(old game, game, neighbor) }
  claim only_changes_neighbors(old game, game)

  for at, neighbor in Neighbor.all {
    invariant only_changes_neighbors(old game, game)
    invariant every other: Neighbor {
      if Int(other) < at {
        has_summered(old game, game, other)
      } else {
        game.tie(other) == old game.tie(other)
          and game.register.stock(own_herd(other)) == old game.register.stock(own_herd(other))
      }
    }

    if game.tie(neighbor).plea is some(plea) { game.record(neighbor, :snub(plea)) }
    game.ties.get_or_insert(neighbor, Tie {}).plea = none
    own = own_herd(neighbor)
    remove(edit game, own, surplus_of(neighbor, game.register.stock(own)))
  }
}

// Whether all is as it was, apart from the neighbors' own herds and their ties with the family.
spec fn only_changes_neighbors(before: Game, after: Game) -> Bool {
  identical(after, Game { ..before, register: after.register, ties: after.ties })
    and every herd: Herd {
      (herd.owner == herd.keeper and herd != home)
        or after.register.stock(herd) == before.register.stock(herd)
    }
}

// A neighbor has sold their surplus, and remembers a plea that wasn't met. The terms stand.
spec fn has_summered(before: Game, after: Game, neighbor: Neighbor) -> Bool {
  (was, now) = (before.tie(neighbor), after.tie(neighbor))
  own = own_herd(neighbor)
  has_sold_surplus(neighbor, before.register.stock(own), after.register.stock(own))
    and now.share == was.share
    and now.plea is none
    and if was.plea is some(plea) {
      has_recorded(before, after, neighbor, :snub(plea))
    } else {
      now.dealings == was.dealings
    }
}

// How many of a kind a neighbor sells when they have plenty.
spec fn for_sale(neighbor: Neighbor, own: Stock, kind: Kind) -> Int {
  max(own.count(kind) - usual_stock(neighbor).count(kind), 0) * 2 / 3
}

// Whether a summer may take a neighbor's herd from `own` to `left`. It takes only what's for sale,
// and never goes below 70, or further below.
spec fn may_sell(neighbor: Neighbor, own: Stock, left: Stock) -> Bool {
  worth_of(left) >= min(worth_of(own), 70) and every kind: Kind {
    0 <= own.count(kind) - left.count(kind) <= for_sale(neighbor, own, kind)
  }
}

// They sell as much as they may, which is all that's for sale if that leaves them 70.
spec fn has_sold_surplus(neighbor: Neighbor, own: Stock, left: Stock) -> Bool {
  may_sell(neighbor, own, left) and every other: Stock {
    if may_sell(neighbor, own, other) { worth_of(left) <= worth_of(other) }
  }
}

// A horse is only eaten when the sheep and goats run short.
pub fn meat_from(herd: Stock) -> Stock {
  claim herd.covers(result)
  claim result.sheep + result.goats == min(herd.sheep + herd.goats, 8)
  claim min(worth_of(herd), 8) <= worth_of(result) < 8 + 5
  claim herd.sheep + herd.goats < 8 or result.horses == 0

  small = Stock { ..herd, horses: 0 }.portion(year_of_meat)
  Stock {
    ..small,
    horses: min(herd.horses, (year_of_meat - small.worth()).ceil_div(Kind.horse.worth)),
  }
}

// Neighbors sell and eat two thirds of what they have beyond their usual herd, as far as they can
// spare it.
pub fn surplus_of(neighbor: Neighbor, own: Stock) -> Stock {
  claim own.covers(result) and has_sold_surplus(neighbor, own, own.minus(result))

  usual = usual_stock(neighbor)
  surplus = Stock {
    horses: max(own.horses - usual.horses, 0) * 2 / 3,
    sheep: max(own.sheep - usual.sheep, 0) * 2 / 3,
    goats: max(own.goats - usual.goats, 0) * 2 / 3,
  }

  surplus.fullest_portion(spare_worth(own))
}

// A neighbor whose animals the family was keeping takes them back, and stops asking for help.
pub fn give_up(edit game: Game) {
  claim succeeds == (old game.season == :spring and old game.fortune() < 20)
  claim if fails { identical(game, old game) }
  claim if succeeds and old game.boarding is some(it) {
    has_returned_boarded(old game, game, it.neighbor) and every neighbor: Neighbor {
      tie = old game.tie(neighbor)
      game.tie(neighbor) == if neighbor == it.neighbor { Tie { ..tie, plea: none } } else { tie }
    }
  } else {
    identical(game.register, old game.register) and identical(game.ties, old game.ties)
  }

  claim if succeeds {
    identical(game, Game {
      ..old game,
      season: :ruined,
      boarding: none,
      register: game.register,
      ties: game.ties,
    })
  }

  if game.season != :spring { fail Refusal.out_of_season }
  if game.fortune() >= subsistence { fail Refusal.not_ruined }

  game.season = :ruined
  if game.boarding.take() is some(boarding) {
    return_boarded(edit game, boarding.neighbor)
    game.ties.get_or_insert(boarding.neighbor, Tie {}).plea = none
  }
}

// The fair is held where the family spent the summer, and hay is priced by the signs there.
pub fn sign_at_fair(game: Game) -> Sign { game.sky().over(game.pasture else game.camp).sign }

pub spec fn can_prepare(game: Game, camp: Valley, trade: Trade) -> Bool {
  game.season == :autumn
    and game.camp.can_reach(camp)
    and game.register.stock(home).covers(trade.sell)
    and trade.spending() <= trade.income()
}

// Makes the autumn's trade and moves to the winter camp.
pub fn prepare(edit game: Game, camp: Valley, trade: Trade) {
  claim succeeds == can_prepare(old game, camp, trade)
  claim if fails { identical(game, old game) }

  // Only the family's own animals at home are sold, and never any that it keeps for a neighbor.
  claim if succeeds {
    game.register.stock(home).plus(trade.sell) == (old game.register.stock(home)).plus(trade.buy)
  }

  claim every herd: Herd {
    herd == home or game.register.stock(herd) == old game.register.stock(herd)
  }

  // The family gets the hay and the pens that it has paid for, at the camp that it chose.
  claim if succeeds { trade.hay(sign_at_fair(old game)) == game.hay - old game.hay }
  claim if succeeds {
    every valley: Valley {
      game.pens_in(valley) == old game.pens_in(valley) + if valley == camp { trade.pens } else { 0 }
    }
  }

  claim if succeeds {
    identical(game, Game {
      ..old game,
      camp,
      register: game.register,
      hay: game.hay,
      pens: game.pens,
    })
  }

  if game.season != :autumn { fail Refusal.out_of_season }
  if not game.camp.can_reach(camp) { fail Refusal.too_far }
  if not game.register.stock(home).covers(trade.sell) { fail Refusal.too_few }
  hay = trade.hay(sign_at_fair(game)) else fail Refusal.too_dear

  remove(edit game, home, trade.sell)
  game.register.add(home, trade.buy)
  game.hay += hay
  game.camp = camp
  game.pens.get_or_insert(camp, 0) += trade.pens
}

// The game as it would go into the winter. The page uses this to show what a plan would come to.
pub fn prepared(take game: Game, camp: Valley, trade: Trade) -> Game {
  prepare(edit game, camp, trade)
  game
}

// Every herd has lost just what its keeper's winter takes under its keeper's care, and nothing
// else has happened to it.
pub spec fn has_wintered(before: Game, after: Game) -> Bool {
  every herd: Herd {
    animals = before.register.stock(herd)
    if animals == Stock {} {
      after.register.stock(herd) == Stock {}
    } else {
      dead = before.care_by(herd.keeper).deaths(winter_of(before, herd.keeper), animals)
      after.register.stock(herd).plus(dead) == animals
    }
  }
}

pub fn face_winter(edit game: Game, camp: Valley, trade: Trade) {
  claim succeeds == can_prepare(old game, camp, trade)
  claim if fails { identical(game, old game) }
  claim if is_sound(old game) { is_sound(game) }

  // Every herd faces this year's winter in the valley of its keeper.
  claim if succeeds {
    every toll in game.tolls {
      toll.valley == toll.herd.keeper.valley(camp)
        and toll.winter == (old game.sky()).over(toll.valley).winter
    }
  }

  claim if succeeds {
    has_wintered(prepared(old game, camp, trade), game) and tolls_are_true(game)
  }

  claim if succeeds {
    identical(game, Game {
      ..prepared(old game, camp, trade),
      season: :winter,
      register: game.register,
      hay: game.hay,
      tolls: game.tolls,
    })
  }

  // A winter brings no animals into anyone else's keeping.
  claim every herd: Herd {
    herd == home
      or old game.register.stock(herd) != Stock {}
      or game.register.stock(herd) == Stock {}
  }

  // What's reported lost is what the register has lost.
  claim if succeeds {
    every toll in game.tolls {
      toll.left.plus(toll.lost) == prepared(old game, camp, trade).register.stock(toll.herd)
    }
  }

  prepare(edit game, camp, trade)
  winter_herds(edit game)
}

fn winter_herds(edit game: Game) {
  claim has_wintered(old game, game)
  claim tolls_are_true(game)

  claim every toll in game.tolls {
    toll.valley == toll.herd.keeper.valley(game.camp)
      and toll.left.plus(toll.lost) == old game.register.stock(toll.herd)
  }

  claim identical(game, Game {
    ..old game,
    season: :winter,
    register: game.register,
    hay: game.hay,
    tolls: game.tolls,
  })

  (sky, camp) = (game.sky(), game.camp)
  cares = Map.of(households, keeper => (keeper, game.care_by(keeper)))
  prove every keeper: Household { cares.get(keeper) == (old game).care_by(keeper) }
  prove every keeper: Household {
    cares.get(keeper) is some(care) and care.fat == winter_fat(old game, keeper)
  }

  game.hay = game.care_by(:family).hay_left(sky.over(camp).winter)
  game.tolls = pass_winter(edit game.register, Wintering { sky, camp, cares })
  game.season = :winter

  prove every toll in game.tolls { toll.left == game.register.stock(toll.herd) }
  prove every toll in game.tolls { toll.winter == winter_of(old game, toll.herd.keeper) }
  prove every toll in game.tolls {
    toll.lost == (old game).care_by(toll.herd.keeper)
      .deaths(toll.winter, old game.register.stock(toll.herd))
  }
}

fn remove(edit game: Game, herd: Herd, animals: Stock) {
  proved require game.register.stock(herd).covers(animals)

  game.register.remove(herd, animals) catch _ { panic("the animals aren't there") }
}
