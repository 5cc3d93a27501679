import ./register { boarded_for, home, own_herd, placed_with }
import ./repute { Name }
import ./setups { after_winter }
import ./stock { Stock }
import ./thaw { thaw }

test "a family is in need when it's poor, or has lost more than a quarter" {
  needs = [(50, 0), (100, 0), (200, 100), (200, 400)].map(((left, lost)) => {
    var game = after_winter(home, Stock { sheep: left }, lost: Stock { sheep: lost })
    thaw(edit game)
    game.need
  })

  // With their lambs, those herds come to 72, 144, 288 and 288.
  expect needs == [28, 0, 0, 162]
}

test "need counts the family's losses wherever they fell, and nobody else's" {
  needs = [placed_with(:bold), boarded_for(:bold), own_herd(:bold)].map(herd => {
    var game = after_winter(herd, Stock {}, lost: Stock { sheep: 200 })
    thaw(edit game)
    game.need
  })

  // Three quarters of 200 is 150, and the family still has 120 at home.
  expect needs == [30, 0, 0]
}

test "animals that are away count against need, and boarded ones don't" {
  needs = [placed_with(:bold), boarded_for(:bold)].map(herd => {
    var game = after_winter(home, Stock { sheep: 50 })
    game.register.add(herd, Stock { sheep: 10 })
    thaw(edit game)
    game.need
  })

  // With their lambs, the sheep at home come to 72.
  expect needs == [18, 28]
}

// What the family may ask for, if it took `before` into that year's winter and has `after` now.
fn need_after(before: Count, after: Count, name: Name, year: Int = 1) -> Int {
  lost = Stock { sheep: before }
  var game = Game { ..after_winter(home, Stock {}, lost: lost, year: year), name }
  game.register.add(home, Stock { sheep: after })
  thaw(edit game)
  game.need
}

test "help may restore half, three quarters or all, and always up to 100" {
  names: List<Name> = [-20, 0, 20]
  expect names.map(name => need_after(400, 260, name)) == [0, 40, 140]
  expect names.map(name => need_after(120, 50, name)) == [50, 50, 70]
}

test "an heir's first spring has the need that goes with the halved name" {
  names: List<Name> = [39, -39, -41]
  expect names.map(name => need_after(400, 260, name, year: 6)) == [40, 40, 0]
}
