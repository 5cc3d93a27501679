import ./register { home, own_herd, placed_with }
import ./weather { sky_of }

const hundred_sheep = Stock { sheep: 100 }
const no_care = Care { flock: hundred_sheep, hay: 0, pen_room: 0, fat: 0 }

// The first year in which Larch Vale is iced over while Salt Wells is mild.
fn uneven_sky() -> Sky {
  skies = List.filled_by(200, i => sky_of(i + 1, 4))
  skies.first_where(sky => sky.over(:larch).winter == :iron and sky.over(:wells).winter == :mild)
    else panic("no such year")
}

test "animals die by the weather where they're kept, and not where their owner is" {
  herds = [home, own_herd(:dorj), placed_with(:dorj), placed_with(:oyuna)]
  var register = Register()
  for herd in herds { register.add(herd, hundred_sheep) }

  cares = Map.of(herds, herd => (herd.keeper, no_care))
  tolls = pass_winter(edit register, Wintering { sky: uneven_sky(), camp: :larch, cares })
  expect tolls.map(toll => toll.lost.sheep) == [92, 92, 92, 3]
  expect herds.map(herd => register.stock(herd).sheep) == [8, 8, 8, 97]
}

test "the keeper's young become the keeper's, and the owner's stay where they were born" {
  herd = placed_with(:saran)
  var register = Register()
  register.add(herd, hundred_sheep)

  toll = Toll {
    herd,
    valley: :rivers,
    winter: :mild,
    fat: 100,
    left: hundred_sheep,
    lost: Stock {},
  }

  _ = give_birth(edit register, toll, :quarter)
  expect register.stock(herd) == Stock { sheep: 133 }
  expect register.stock(own_herd(:saran)) == Stock { sheep: 11 }
}
