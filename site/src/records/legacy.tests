import ../rules/players { Player, played }
import ../rules/repute { repute_at }
import ../rules/saga { play }
import ../rules/stock { Stock }
import ../rules/weather { Seed }
import ../rules/young { born_to }

test "each kind of dealing is added up by itself" {
  var game = Game(1)
  game.record(:bold, :gift(Stock { horses: 1 }))
  game.record(:dorj, :relief(Stock { sheep: 20 }, 6))
  game.record(:dorj, :young_shared(Stock { goats: 3 }))
  game.record(:tuya, :help_taken(Stock { sheep: 4 }))
  legacy = legacy_of(game)
  expect (legacy.given, legacy.young_shared, legacy.received) == (25, 3, 4)
}

// This watches the family's herds move by move, and never looks at the record of dealings.
test "each sum is the total of what happened in the whole game" (player: Player, seed: Seed) {
  var game = Game(seed), given = 0, received = 0, young_shared = 0, thaws = List<Int>()
  for move in played(player, seed).moves {
    before = copy game
    play(edit game, move)
    match move {
      :give(_, _) => given += before.fortune() - game.fortune()
      :ask(_) => received += game.fortune() - before.fortune()
      :thaw => {
        thaws.push(game.fortune())
        for toll in before.tolls {
          (:family, :neighbor(keeper)) = (toll.herd.owner, toll.herd.keeper) else continue
          sent_home = game.past[before.year - 1].sent_home_by(keeper)
          kept = game.register.stock(toll.herd).plus(sent_home).worth() - toll.left.worth()
          young_shared += born_to(toll.left, toll.winter, toll.fat).worth() - kept
        }
      }
      else => {}
    }
  }

  legacy = legacy_of(game)
  expect (legacy.given, legacy.received, legacy.young_shared) == (given, received, young_shared)
  expect legacy.lowest == thaws.min()
}

expect [0, 119, 120, 300, 549, 550].map(it => renown_for(it, :fair))
  == [:poor, :poor, :respected, :rich, :rich, :sung]

test "only a tight-fisted family with 300 or more is rich, and alone" {
  (fortune, name, title) = each(
    (683, -20, "Rich, and alone"),
    (683, -19, "The stuff of songs"),
    (683, 60, "The stuff of songs"),
    (300, -20, "Rich, and alone"),
    (299, -60, "A family that endured"),
  )

  expect renown_for(fortune, repute_at(name)).title == title
}
