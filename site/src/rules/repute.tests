import ./dealings { give }
import ./game { Game }
import ./land { Neighbor }
import ./register { Register, home, placed_with }
import ./seasons { set_out }
import ./setups { plead }
import ./stock { Stock }

expect [-60, -20, -19, 0, 19, 20, 60].map(it => repute_at(it))
  == [:tight_fisted, :tight_fisted, :fair, :fair, :fair, :open_handed, :open_handed]

// A spring in which the family has that many sheep at home, and nobody else has anything yet.
fn spring_with(sheep: Count, name: Name = 0) -> Game {
  var game = Game { ..Game(1), register: Register(), name }
  game.register.add(home, Stock { sheep })
  game
}

// Tuya and Saran each have 40, and ask for 20.
fn two_pleas(sheep: Count, name: Name = 0) -> Game {
  var game = spring_with(sheep, name)
  for it in [Neighbor.tuya, :saran] { plead(edit game, it, 40, 20) }
  game
}

fn name_in_autumn(take game: Game) -> Int {
  set_out(edit game, :cliffs)
  game.name
}

test "meeting one plea raises the name, and riding past another lowers it again" {
  var game = two_pleas(200)
  expect name_in_autumn(game) == -40
  give(edit game, :tuya, Stock { sheep: 25 })
  expect (game.name, game.repute()) == (20, :open_handed)
  set_out(edit game, :cliffs)
  expect game.name_changes == [
    NameChange { year: 1, cause: :gift, from: 0, to: 20 },
    NameChange { year: 1, cause: :snub, from: 20, to: 0 },
  ]
}

test "a gift to a neighbor who has no plea leaves the name as it is" {
  var game = two_pleas(200)
  give(edit game, :dorj, Stock { sheep: 25 })
  expect game.name == 0 and game.name_changes == []
}

test "setting out costs no more than the fortune is over 70, counting placed animals and the meat" {
  (placed, name) = each((60, -15), (46, -1), (45, 0), (0, 0))
  var game = two_pleas(25)
  game.register.add(placed_with(:bold), Stock { sheep: placed })
  expect name_in_autumn(game) == name
}

test "the name stays from -60 to 60" {
  expect name_in_autumn(two_pleas(200, name: -50)) == -60
  var game = two_pleas(200, name: 50)
  give(edit game, :tuya, Stock { sheep: 20 })
  expect game.name == 60
}

test "a plea that ends at 70 earns only what was given, and the rest costs nothing" {
  var game = spring_with(200)
  plead(edit game, :tuya, 68, 6)
  give(edit game, :tuya, Stock { sheep: 2 })
  expect game.name == 2 and name_in_autumn(game) == 2
}

test "a gift raises the name even where there's no more goodwill to earn" {
  var game = two_pleas(200)
  game.record(:tuya, :gift(Stock { sheep: 100 }))
  give(edit game, :tuya, Stock { sheep: 7 })
  expect game.name == 7 and name_in_autumn(game) == 7 - 13 - 20
}
