test "a horse is worth five sheep or goats" {
  expect Stock { horses: 8, sheep: 50, goats: 30 }.worth() == 120
}

test "a portion has about the mix of its herd" {
  herd = Stock { horses: 8, sheep: 50, goats: 30 }
  expect herd.portion(30) == Stock { horses: 2, sheep: 13, goats: 7 }
  expect herd.portion(4) == Stock { sheep: 3, goats: 1 }
  expect herd.portion(500) == herd
  expect Stock { horses: 3 }.portion(9) == Stock { horses: 1 }
  expect Stock {}.portion(9) == Stock {}
}

test "half an animal rounds up" {
  expect percent_of(5, 50) == 3
  expect percent_of(5, 49) == 2
}

test "the fullest portion takes another horse if that comes nearer" {
  herd = Stock { horses: 3, sheep: 3, goats: 1 }
  expect herd.portion(12) == Stock { horses: 1, sheep: 3, goats: 1 }
  expect herd.fullest_portion(12) == Stock { horses: 2, sheep: 2 }
  expect Stock { horses: 3, goats: 1 }.fullest_portion(9) == Stock { horses: 1, goats: 1 }
}

test "the fullest portion has the usual mix wherever that's exact" (
  horses: u8,
  sheep: u8,
  goats: u8,
  limit: u8,
) {
  herd = Stock { horses, sheep, goats }
  expect herd.portion(limit).worth() < limit or herd.fullest_portion(limit) == herd.portion(limit)
}
