test "fat herds bear more after a mild winter than thin ones after a dzud" {
  herd = Stock { horses: 10, sheep: 100, goats: 50 }
  expect born_to(herd, :mild, 100) == Stock { horses: 3, sheep: 44, goats: 27 }
  expect born_to(herd, :iron, 0) == Stock { horses: 0, sheep: 3, goats: 2 }
}

test "the odd one of an even split goes to the keeper" {
  expect divide(Stock { horses: 1, sheep: 7, goats: 4 }, :half) == Division {
    to_owner: Stock { sheep: 3, goats: 2 },
    to_keeper: Stock { horses: 1, sheep: 4, goats: 2 },
  }
}

test "each share is what its name says" {
  kept = Share.all.map(share => (share.title, divide(Stock { sheep: 24 }, share).to_keeper.sheep))
  expect kept == [("a sixth", 4), ("a quarter", 6), ("a third", 8), ("half", 12)]
}
