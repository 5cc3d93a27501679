test "the family starts with a herd worth 120, one pen, and no friends" (seed: Seed) {
  game = Game(seed)
  expect game.fortune() == 120
  expect Valley.all.map(valley => game.pens_in(valley)) == [0, 1, 0, 0, 0, 0]
  expect Neighbor.all.all(neighbor => game.standing(neighbor) == :stranger)
}

test "last summer's pasture grows less grass" (seed: Seed) {
  fresh = Game(seed)
  expect Game { ..fresh, pasture: :lake }.grass_in(:lake) == fresh.grass_in(:lake) * 7 / 10
  expect Game { ..fresh, pasture: :lake }.grass_in(:larch) == fresh.grass_in(:larch)
}

test "the family shares a valley's grass with the neighbor who lives there" (seed: Seed) {
  game = Game(seed)
  grass = game.grass_in(:larch)

  // Dorj's herd is worth 125, and the family's 120.
  expect game.fat_to_come(:family, :larch) == fat_from(grass, 245)
  expect game.fat_to_come(:neighbor(:dorj), :cliffs) == fat_from(grass, 125)
}

test "a neighbor winters the family's animals with their own, on their own hay and pens" {
  var game = Game { ..Game(1), hay: 500 }
  game.fat[:family] = 90
  game.fat[:neighbor(:tuya)] = 30
  game.register.add(register.placed_with(:tuya), Stock { horses: 4, sheep: 15 })

  // With her own 85 she has 100 sheep and goats, and hay for 70% of them and pens for 60%.
  expect game.care_by(:neighbor(:tuya))
    == Care { flock: Stock { horses: 9, sheep: 45, goats: 55 }, hay: 70, pen_room: 60, fat: 30 }
  expect game.care_by(:family) == Care { flock: first_herd, hay: 500, pen_room: 40, fat: 90 }
}

test "wintering on the summer pasture costs fat, and pens stay where they were built" {
  summered = Game {
    ..Game(1),
    pasture: :lake,
    fat: Map.of([Household.family], it => (it, Percent(80))),
  }

  stayed = Game { ..summered, camp: :lake }.care_by(:family)
  moved = Game { ..summered, camp: :cliffs }.care_by(:family)
  expect (stayed.fat, stayed.pen_room, moved.fat, moved.pen_room) == (45, 0, 80, 40)
}

test "a flock that's too large to herd loses two points of fat for every three sheep" {
  var game = Game(1)
  game.register.add(home, Stock { sheep: 30 })
  expect game.neglect() == 0
  game.register.add(register.boarded_for(:bold), Stock { sheep: 30 })
  expect game.neglect() == 20
  expect game.fat_to_come(:family, :larch)
    == max(game.fat_to_come(:neighbor(:dorj), :larch) - 20, 0)
}
