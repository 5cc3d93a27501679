// Each year's weather follows from the game's seed alone, so nothing that the family does can
// change it. It's drawn for valleys, and never for herds.
import random
import ./land { Valley }
import ./stock { Percent }

pub const years_a_generation = 6
pub const last_year = 3 * years_a_generation

pub type Seed = Int where 1 <= it <= 99_999, "Choose a number from 1 to 99999."

// `toll` is the percentage of sheep that it would kill if nothing protected them, which may be
// more than all of them. `births` is the percentage of the usual young that the survivors bear.
pub table Winter | title: Str   | toll: Size | births: Percent | hay_eaten: Percent {
  mild           | "Mild"       | 3          | 100             | 30
  hard           | "Hard"       | 15         | 95              | 60
  white          | "White dzud" | 60         | 55              | 100
  iron           | "Iron dzud"  | 170        | 35              | 100
}

pub table Summer | title: Str | grass: Size {
  dry            | "Dry"      | 65
  ordinary       | "Ordinary" | 100
  rainy          | "Rainy"    | 125
}

// What the elders make of the coming winter. They're often right.
pub table Sign | title: Str {
  good         | "Good signs"
  uneasy       | "Uneasy signs"
  ominous      | "Ominous signs"
}

pub data Weather { summer: Summer, sign: Sign, winter: Winter }

// A winter has one storm, which is worst at its eye and weakens with distance.
pub data Storm { x: Int, y: Int, force: Int }

pub type Sky { pub readonly storm: Storm, valleys: List<Weather> }
  where valleys.size == Valley.all.size

pub fn Sky.over(self, valley: Valley) -> Weather { @valleys[Int(valley)] }

pub fn sky_of(seed: Seed, year: Int) -> Sky {
  var rng = random.stream(seed, year)
  storm = draw_storm(edit rng, is_great: is_great_dzud(seed, year))
  misreading = rng.between(-32, 32)

  var valleys = List<Weather>()
  for valley in Valley.all {
    severity = storm.severity_in(valley) + rng.between(-6, 6)
    valleys.push(Weather {
      summer: summer_for(rng.below(100)),
      sign: sign_for(severity + misreading + rng.between(-40, 40)),
      winter: winter_for(severity),
    })
  }

  Sky { storm, valleys }
}

// Every generation meets one great dzud, though never in its first two years or its last.
fn is_great_dzud(seed: Seed, year: Int) -> Bool {
  generation = (year - 1) / years_a_generation
  var rng = random.stream(seed, last_year + 1 + generation)
  year == generation * years_a_generation + rng.between(3, 5)
}

fn draw_storm(edit rng: random.Rng, is_great: Bool) -> Storm {
  near = Valley.all[rng.below(Valley.all.size)]
  force = if is_great {
    rng.between(152, 165)
  } else {
    min(rng.between(15, 115), rng.between(15, 115))
  }

  Storm { x: near.x + rng.between(-70, 70), y: near.y + rng.between(-70, 70), force }
}

// This is steep enough that no storm ices over all six valleys.
const weakening_a_map_unit = 0.245

fn Storm.severity_in(self, valley: Valley) -> Int {
  weakening = valley.distance_to(@x, @y) * weakening_a_map_unit
  @force - (weakening.to_int() else panic("off the map")) + valley.exposure
}

fn winter_for(severity: Int) -> Winter {
  if severity >= 80 {
    :iron
  } else if severity >= 52 {
    :white
  } else if severity >= 0 {
    :hard
  } else {
    :mild
  }
}

fn sign_for(severity: Int) -> Sign {
  if severity >= 70 { :ominous } else if severity >= 35 { :uneasy } else { :good }
}

table summer_for(roll: Int) -> Summer {
  0..=21  => :dry
  22..=74 => :ordinary
  else    => :rainy
}
