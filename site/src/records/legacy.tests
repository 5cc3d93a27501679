import ../rules/stock { Stock }

test "each kind of dealing is added up by itself" {
  var game = Game(1)
  game.record(:bold, :gift(Stock { horses: 1 }))
  game.record(:dorj, :relief(Stock { sheep: 20 }))
  game.record(:dorj, :young_shared(Stock { goats: 3 }))
  game.record(:tuya, :help_taken(Stock { sheep: 4 }))
  legacy = legacy_of(game)
  expect (legacy.given, legacy.young_shared, legacy.received) == (25, 3, 4)
}

expect [0, 119, 120, 300, 549, 550].map(renown_for)
  == [:poor, :poor, :respected, :rich, :rich, :sung]
