test "a family can move to the valleys beside its own, and no farther" {
  expect Valley.all.filter(to => Valley.cliffs.can_reach(to)) == [:larch, :cliffs, :lake, :rivers]
  expect Valley.all.filter(to => Valley.wells.can_reach(to)) == [:rivers, :eagle, :wells]
  expect Valley.larch.days_to(:wells) == 12
}

test "a ride is as long one way as the other" (from: Valley, to: Valley) {
  expect from.days_to(to) == to.days_to(from)
}

test "one neighbor lives in each valley" {
  expect Neighbor.all.map(neighbor => neighbor.valley) == Valley.all
}
