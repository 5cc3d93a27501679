import ./players { played }
import ./saga { play }
import ./weather { Seed }

test "each winter at home takes just what was forecast for its kind" (seed: Seed) {
  var game = Game(seed)
  for move in played(:neighborly, seed).moves {
    before = copy game
    play(edit game, move)
    :face_winter(camp, trade) = move else continue

    forecast = forecast_for(before, camp, trade) else panic("the plan was refused")
    loss = forecast.loss(game.sky().over(camp).winter)
    expect game.register.stock(home).worth() == forecast.own.worth() - loss
  }
}
