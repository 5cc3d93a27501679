// The moves that take a game from spring through summer and autumn, and into the winter.
import ./flocks { Wintering, pass_winter }
import ./game { Game, Refusal, subsistence }
import ./land { Neighbor, Valley, households, usual_stock }
import ./market { Trade }
import ./register { Herd, home, own_herd }
import ./stock { Count, Kind, Stock }
import ./weather { Sign }

// The worth that the family eats in a year.
pub const year_of_meat = 8

// Ends the spring. The family summers in `pasture`, and is still there when the autumn comes.
pub fn set_out(edit game: Game, pasture: Valley) {
  claim if fails { identical(game, old game) }

  if game.season != :spring { fail Refusal.out_of_season }
  if not game.camp.can_reach(pasture) { fail Refusal.too_far }
  if game.register.stock(home).worth() < subsistence { fail Refusal.too_few_at_home }

  game.fat = Map.of(households, keeper => (keeper, game.fat_to_come(keeper, pasture)))
  (game.season, game.camp, game.pasture) = (:autumn, pasture, pasture)
  (game.need, game.offer) = (0, none)

  remove(edit game, home, meat_from(game.register.stock(home)))
  for neighbor in Neighbor.all {
    if game.tie(neighbor).plea > 0 { game.record(neighbor, :snub) }
    remove(
      edit game,
      own_herd(neighbor),
      surplus_of(neighbor, game.register.stock(own_herd(neighbor))),
    )
  }

  for _, edit tie in game.ties { tie.plea = 0 }
}

// A horse is only eaten when the sheep and goats run short.
pub fn meat_from(herd: Stock) -> Stock {
  small = Stock { ..herd, horses: 0 }.portion(year_of_meat)
  Stock {
    ..small,
    horses: min(herd.horses, (year_of_meat - small.worth()).ceil_div(Kind.horse.worth)),
  }
}

// Neighbors sell and eat two thirds of what they have beyond their usual herd.
fn surplus_of(neighbor: Neighbor, own: Stock) -> Stock {
  usual = usual_stock(neighbor)
  Stock {
    horses: max(own.horses - usual.horses, 0) * 2 / 3,
    sheep: max(own.sheep - usual.sheep, 0) * 2 / 3,
    goats: max(own.goats - usual.goats, 0) * 2 / 3,
  }
}

pub fn give_up(edit game: Game) {
  if game.season != :spring { fail Refusal.out_of_season }
  if game.fortune() >= subsistence { fail Refusal.not_ruined }
  game.season = :ruined
}

// The fair is held where the family spent the summer, and hay is priced by the signs there.
pub fn sign_at_fair(game: Game) -> Sign { game.sky().over(game.pasture else game.camp).sign }

// Makes the autumn's trade and moves to the winter camp. The page calls this on a copy of the game,
// to show what a plan would come to.
pub fn prepare(edit game: Game, camp: Valley, trade: Trade) {
  claim if fails { identical(game, old game) }

  // Only the family's own animals at home are sold, and never any that it keeps for a neighbor.
  claim if succeeds {
    game.register.stock(home).plus(trade.sell) == (old game.register.stock(home)).plus(trade.buy)
  }

  claim every herd: Herd {
    herd == home or game.register.stock(herd) == old game.register.stock(herd)
  }

  if game.season != :autumn { fail Refusal.out_of_season }
  if not game.camp.can_reach(camp) { fail Refusal.too_far }
  if not game.register.stock(home).covers(trade.sell) { fail Refusal.too_few }
  hay = trade.hay(sign_at_fair(game)) else fail Refusal.too_dear

  remove(edit game, home, trade.sell)
  game.register.add(home, trade.buy)
  game.hay += hay
  game.camp = camp
  game.pens.get_or_insert(camp, 0) += trade.pens
}

pub fn face_winter(edit game: Game, camp: Valley, trade: Trade) {
  claim if fails { identical(game, old game) }

  // Every herd faces this year's winter in the valley of its keeper.
  claim if succeeds {
    every toll in game.tolls {
      toll.valley == toll.herd.keeper.valley(camp)
        and toll.winter == (old game.sky()).over(toll.valley).winter
    }
  }

  sky = game.sky()
  prepare(edit game, camp, trade)
  cares = Map.of(households, keeper => (keeper, game.care_by(keeper)))

  game.hay = game.care_by(:family).hay_left(sky.over(camp).winter)
  game.tolls = pass_winter(edit game.register, Wintering { sky, camp, cares })
  game.season = :winter
}

// The caller has made sure that the animals are there.
fn remove(edit game: Game, herd: Herd, animals: Stock) {
  game.register.remove(herd, animals) catch _ { panic("the animals aren't there") }
}
