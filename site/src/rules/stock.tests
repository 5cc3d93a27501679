test "a horse is worth five sheep or goats" {
  expect Stock { horses: 8, sheep: 50, goats: 30 }.worth() == 120
}

test "a portion has about the mix of its herd" {
  herd = Stock { horses: 8, sheep: 50, goats: 30 }
  expect herd.portion(30) == Stock { horses: 2, sheep: 13, goats: 7 }
  expect herd.portion(4) == Stock { sheep: 3, goats: 1 }
  expect herd.portion(500) == herd
  expect Stock { horses: 3 }.portion(9) == Stock { horses: 1 }
  expect Stock {}.portion(9) == Stock {}
}

test "half an animal rounds up" {
  expect percent_of(5, 50) == 3
  expect percent_of(5, 49) == 2
}

test "the fullest portion takes another horse if that's worth more" {
  herd = Stock { horses: 3, sheep: 3, goats: 1 }
  expect herd.portion(12) == Stock { horses: 1, sheep: 3, goats: 1 }
  expect herd.fullest_portion(12) == Stock { horses: 2, sheep: 2 }
  expect Stock { horses: 3, goats: 1 }.fullest_portion(9) == Stock { horses: 1, goats: 1 }
}

test "the fullest portion has the usual mix wherever that's exact" (
  horses: u8,
  sheep: u8,
  goats: u8,
  limit: u8,
) {
  herd = Stock { horses, sheep, goats }
  expect herd.portion(limit).worth() < limit or herd.fullest_portion(limit) == herd.portion(limit)
}

test "the nearest portion keeps the only horse of a herd that's a little too large" {
  herd = Stock { horses: 1, sheep: 40, goats: 20 }
  expect herd.fullest_portion(60) == Stock { sheep: 40, goats: 20 }
  expect herd.nearest_portion(60) == Stock { horses: 1, sheep: 37, goats: 18 }
  expect Stock { horses: 9, goats: 1 }.nearest_portion(22) == Stock { horses: 4, goats: 1 }
}

test "no part that's worth as much has a nearer mix than the nearest portion" {
  for horses in 0..=7 {
    for (sheep, goats) in [(0, 0), (0, 2), (3, 1), (1, 9), (7, 7), (23, 10)] {
      herd = Stock { horses, sheep, goats }
      for limit in 0..herd.worth() { expect_nearest(herd, limit) }
    }
  }
}

// Tries every part of the herd. The horses come first, and then the goats among the rest.
fn expect_nearest(herd: Stock, limit: Count) {
  parts = List.filled_by(herd.horses + 1, it => it).flat_map(horses => {
    List.filled_by(herd.goats + 1, it => it).flat_map(goats => {
      List.filled_by(herd.sheep + 1, sheep => Stock { horses, sheep, goats })
    })
  })

  kept = herd.nearest_portion(limit)
  expect parts.has(kept) and kept.worth() <= limit
  for part in parts.filter(it => kept.worth() <= it.worth() <= limit) {
    expect part.worth() == kept.worth()
    horses_off = [kept, part].map(it => (it.horses * herd.worth() - herd.horses * it.worth()).abs())
    goats_off = [kept, part].map(it => (it.goats * herd.small() - herd.goats * it.small()).abs())
    expect horses_off[0] <= horses_off[1]
    expect part.horses != kept.horses or goats_off[0] <= goats_off[1]
  }
}
