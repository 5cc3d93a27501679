test "placed animals are still the family's, but are in their keeper's flock" {
  var register = Register()
  register.add(home, Stock { horses: 4, sheep: 30 })
  register.add(own_herd(:bold), Stock { sheep: 7, goats: 2 })
  register.move(Stock { horses: 1, sheep: 10 }, home, placed_with(:bold))

  expect register.owned_by(:family) == Stock { horses: 4, sheep: 30 }
  expect register.kept_by(:family) == Stock { horses: 3, sheep: 20 }
  expect register.owned_by(:neighbor(:bold)) == Stock { sheep: 7, goats: 2 }
  expect register.kept_by(:neighbor(:bold)) == Stock { horses: 1, sheep: 17, goats: 2 }
}

test "animals that aren't there can't be moved or removed" {
  var register = Register()
  register.add(home, Stock { sheep: 30 })
  expect register.move(Stock { goats: 1 }, home, own_herd(:tuya)) fails TooFew {}
  expect register.remove(home, Stock { sheep: 31 }) fails TooFew {}
  register.remove(home, Stock { sheep: 30 })
  expect register.herds() == []
}
