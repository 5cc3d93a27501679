import ./goodwill { Deed }
import ./setups { after_winter }
import ./thaw { thaw }

test "every thaw's shares and boarding are recorded, under the year that the family is then in" {
  year = each(1..=18)
  (herd, deed) = each(
    (placed_with(:bold), Deed.young_shared(Stock { sheep: 11 })),
    (boarded_for(:bold), Deed.boarding),
  )

  var game = after_winter(herd, Stock { sheep: 50 }, year: year)
  thaw(edit game)
  expect game.tie(:bold).dealings.first() == Dealing { year: min(year + 1, 18), deed }
}
