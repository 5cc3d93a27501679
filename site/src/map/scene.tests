import ../rules/register { home, own_herd, placed_with }

fn scene_with(herds: List<Grazing>) -> Scene {
  Scene { season: :winter, sky: sky_of(1, 1), camp: :cliffs, herds }
}

test "a figure stands for ten sheep or two horses, and the dead are marked" {
  alive = Stock { horses: 3, sheep: 10, goats: 1 }
  figures = scene_with([Grazing { herd: home, alive, lost: Stock { sheep: 20 } }]).figures()
  expect figures.map(it => it.kind) == [:horse, :horse, :sheep, :sheep, :sheep, :goat]
  expect figures.map(it => it.is_lost) == [false, false, false, true, true, false]
}

test "animals stand in their keeper's valley, however many there are" (sheep: u8) {
  alive = Stock { sheep: 1 + Int(sheep) * 4 }
  scene = scene_with([
    Grazing { herd: placed_with(:temur), alive },
    Grazing { herd: own_herd(:temur), alive: Stock { goats: 10 } },
  ])

  figures = scene.figures()
  expect figures.all(it => (it.at.x - 770.0).abs() < 130.0 and (it.at.y - 200.0).abs() < 105.0)
  expect figures.all(it => it.is_ours == (it.kind == :sheep))
  expect Set.of(figures.map(it => it.id)).size == figures.size
}
