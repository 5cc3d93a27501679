import ./players { Player, played }

// The final fortunes of a hundred games, from the worst to the best. A ruined family has nothing.
fn outcomes(player: Player) -> List<Int> {
  games = List.filled_by(100, i => played(player, i + 1).game())
  games.map(game => if game.season == :ruined { 0 } else { game.fortune() }).sorted()
}

test "care beats carelessness, and good neighbors beat care" {
  set_time_limit(2m)
  (careless, aloof, neighborly) = (outcomes(:careless), outcomes(:aloof), outcomes(:neighborly))
  expect careless.count(it => it == 0) >= 10
  expect careless[50] < aloof[50] and aloof[50] * 3 / 2 < neighborly[50]

  // In the unluckiest games, it's neighbors who make the difference between poverty and a living.
  expect aloof[10] < 100 and neighborly[10] > 120 and neighborly[0] > 0
}

test "answering pleas typically ends a quarter richer than ignoring them" {
  set_time_limit(2m)
  expect outcomes(:generous)[50] * 4 >= outcomes(:mean)[50] * 5
}

test "the cousin fares just as a careful family that deals with nobody does" (seed: Seed) {
  past = played(:aloof, seed).game().past
  expect cousins_fortunes(seed, past) == past.map(year => year.register.owned_by(:family).worth())
}

test "the cousin has nothing from the year after he falls below 20" (player: Player, seed: Seed) {
  fortunes = cousins_fortunes(seed, played(player, seed).game().past)
  expect fortunes[0] > 0
  for i in 1..fortunes.size { expect fortunes[i - 1] >= 20 or fortunes[i] == 0 }
}
