const flock = Stock { horses: 10, sheep: 50, goats: 20 }
const neglected = Care { flock: Stock { ..flock, horses: 0 }, hay: 0, pen_room: 0, fat: 0 }

test "a mild winter takes little, and an iron dzud takes most of a neglected flock" {
  expect neglected.deaths(:mild, neglected.flock) == Stock { sheep: 2, goats: 1 }
  expect neglected.deaths(:iron, neglected.flock) == Stock { sheep: 46, goats: 18 }
}

test "each horse opens the snow for seven sheep or goats" {
  losses = [0, 5, 10, 20].map(horses => {
    Care { ..neglected, flock: Stock { ..flock, horses } }.loss(:white, :sheep)
  })

  // The toll is 60, and leading half of the flock or all of it prevents 13% or 26% of that.
  expect losses == [60, 52, 44, 44]
}

test "horses open the snow for goats too" {
  losses = [0, 5, 10, 20].map(horses => {
    Care { ..neglected, flock: Stock { ..flock, horses } }.loss(:white, :goat)
  })

  expect losses == [69, 60, 51, 51]
}

test "under ice, horses save some goats even if they're thin and have no pens" {
  fed = Care { flock, hay: 70, pen_room: 0, fat: 41 }
  cares = [fed, Care { ..fed, fat: 42 }, Care { ..fed, pen_room: 70 }]
  expect cares.map(care => care.loss(:iron, :goat)) == [86, 86, 70]
  expect cares.all(care => Care { ..care, flock: neglected.flock }.loss(:iron, :goat) == 92)
}

test "ice takes a point less for each whole sixth of the flock that horses lead" {
  small = Stock { sheep: 70, goats: 70 }
  cares =
    [0, 3, 4, 10, 19, 20, 99].map(horses => Care { ..neglected, flock: Stock { ..small, horses } })
  expect cares.map(care => care.loss(:iron, :sheep)) == [92, 92, 91, 89, 87, 86, 86]
  expect [0, 3, 5].map(i => cares[i].deaths(:iron, small)) == [
    Stock { sheep: 64, goats: 64 },
    Stock { sheep: 62, goats: 62 },
    Stock { sheep: 60, goats: 60 },
  ]

  best = Care { ..cares[5], hay: 140, pen_room: 140, fat: 100 }
  expect best.deaths(:iron, small) == Stock { sheep: 33, goats: 38 }
}

test "even the best care loses nearly half of its sheep to an iron dzud" {
  best = Care { flock, hay: 70, pen_room: 80, fat: 100 }
  expect Kind.all.map(kind => best.loss(:iron, kind)) == [47, 47, 54]
}

test "hay that a winter doesn't need is kept" {
  care = Care { flock, hay: 60, pen_room: 0, fat: 50 }
  expect Winter.all.map(winter => care.hay_left(winter)) == [39, 18, 0, 0]
}

test "crowded grass leaves animals thin" {
  expect [0, 200, 300, 500, 900].map(mouths => fat_from(300, mouths)) == [100, 100, 50, 0, 0]
}
