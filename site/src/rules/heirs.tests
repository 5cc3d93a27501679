import ./register { home }
import ./repute { Repute }
import ./setups { after_winter }
import ./stock { Stock }
import ./thaw { thaw }

test "the heir marries the best friend's child, and has to earn the rest" {
  var game = after_winter(home, Stock { sheep: 200 }, year: 6)
  game.record(:dorj, :gift(Stock { sheep: 35 }))
  game.record(:saran, :gift(Stock { sheep: 55 }))
  thaw(edit game)
  expect Neighbor.all.map(it => game.goodwill(it)) == [30, 5, 5, 80, 5, 5]

  (game.year, game.season) = (12, :winter)
  thaw(edit game)
  expect Neighbor.all.map(it => game.goodwill(it)) == [50, 5, 5, 80, 5, 5]
}

test "the heir doesn't marry among strangers" {
  var game = after_winter(home, Stock { sheep: 200 }, year: 6)
  game.record(:dorj, :gift(Stock { sheep: 19 }))
  thaw(edit game)
  expect Neighbor.all.map(it => game.goodwill(it)) == [18, 5, 5, 5, 5, 5]
}

test "an heir starts with half of the name, rounded toward 0" {
  (name, halved, repute) =
    each((39, 19, Repute.fair), (-39, -19, Repute.fair), (-41, -20, Repute.tight_fisted))

  year = each(1..=18)
  var game = Game { ..after_winter(home, Stock { sheep: 50 }, year: year), name }
  thaw(edit game)
  if year is 6 | 12 {
    expect (game.name, game.repute()) == (halved, repute)
  } else {
    expect game.name == name
  }
}
