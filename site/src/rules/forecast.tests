import ./players { played }
import ./register { placed_with }
import ./saga { play }
import ./weather { Seed }

test "each winter at home takes just what was forecast for its kind" (seed: Seed) {
  var game = Game(seed)
  for move in played(:neighborly, seed).moves {
    before = copy game
    play(edit game, move)
    :face_winter(camp, trade) = move else continue

    forecast = forecast_for(before, camp, trade) else panic("the plan was refused")
    loss = forecast.loss(game.sky().over(camp).winter)
    expect game.register.stock(home).worth() == forecast.own.worth() - loss
  }
}

test "each neighbor winters just the flock that was forecast in the spring" (seed: Seed) {
  var game = Game(seed), flocks = List<Stock>()
  for move in played(:neighborly, seed).moves {
    if move is :set_out(_) {
      flocks = Neighbor.all.map(it => winter_flock(game, it, game.register.stock(placed_with(it))))
    } else if move is :face_winter(_, _) {
      expect flocks == Neighbor.all.map(it => game.care_by(:neighbor(it)).flock)
    }

    play(edit game, move)
  }
}
