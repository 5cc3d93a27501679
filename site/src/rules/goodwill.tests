fn after(deeds: [Deed]) -> Int { goodwill_from(deeds.map(deed => Dealing { year: 1, deed })) }

const ten_sheep = Stock { sheep: 10 }

test "goodwill follows the dealings, in their order" {
  expect after([]) == 5
  expect after([:gift(Stock { horses: 1, goats: 2 })]) == 12
  expect after([:relief(ten_sheep, 10), :young_shared(ten_sheep), :boarding]) == 40
  expect after([:relief(ten_sheep, 10), :help_taken(ten_sheep)]) == 15
  expect after([:relief(ten_sheep, 6)]) == 21
  expect after([:snub(Plea { asked: 6, unmet: 6 }), :gift(ten_sheep)]) == 10
  expect after([:gift(Stock { sheep: 500 }), :succession]) == 75
  expect after([:wedding]) == 25
}

test "standing changes at 25 and at 60" {
  expect [0, 24, 25, 59, 60].map(it => standing_at(it).name) == [
    "stranger",
    "stranger",
    "friend",
    "friend",
    "sworn",
  ]
}

test "help is held back by goodwill, by need and by what can be spared" {
  rich = Stock { sheep: 200 }
  expect help_from(rich, 30, 50) == Stock { sheep: 30 }
  expect help_from(rich, 30, 12) == Stock { sheep: 12 }
  expect help_from(Stock { sheep: 78 }, 30, 50) == Stock { sheep: 8 }
  expect help_from(Stock { sheep: 60 }, 100, 50) == Stock {}
  expect help_from(rich, 0, 50) == Stock {}
}
