fn many_skies() -> List<Sky> {
  var skies = List<Sky>()
  for seed in 1..=100 {
    for year in 1..=last_year { skies.push(sky_of(seed, year)) }
  }

  skies
}

fn is_dzud(sky: Sky, valley: Valley) -> Bool { sky.over(valley).winter is :white | :iron }

test "every generation meets an iron dzud, which always spares some valley" (seed: Seed) {
  for first in [1, 7, 13] {
    skies = List.filled_by(6, i => sky_of(seed, first + i))
    expect skies.any(sky => sky.valleys.any(weather => weather.winter == :iron))
    expect skies.all(sky => sky.valleys.any(weather => weather.winter != :iron))
  }
}

test "the farther a valley is, the less often it shares an iron dzud" {
  struck = many_skies().filter(sky => sky.over(:cliffs).winter == :iron)
  shared = [Valley.larch, Valley.rivers, Valley.wells].map(valley => {
    struck.count(sky => sky.over(valley).winter == :iron) * 100 / struck.size
  })

  // The next valley shares about two thirds of them, and the far end of the steppe hardly any.
  expect 60 <= shared[0] <= 70 and shared[0] > shared[1] > shared[2] and shared[2] < 10
}

test "the signs are worth heeding, but not to be trusted" {
  skies = many_skies()
  dzuds = Sign.all.map(sign => {
    read = skies.filter(sky => sky.over(:rivers).sign == sign)
    read.count(sky => is_dzud(sky, :rivers)) * 100 / read.size
  })

  expect 0 < dzuds[0] < 10 and 25 < dzuds[1] < 60 and 75 < dzuds[2] < 100
}
