// What keeps a flock alive in winter, and how much of it each winter takes.
import ./stock { Count, Kind, Percent, Stock, percent_of }
import ./weather { Winter }

// A horse paws through the crust, and this many sheep and goats graze where it has dug.
pub const followers_a_horse = 7
pub const head_a_pen = 40

// Some always come through, however bad the winter is. Horses that lead all the sheep and goats
// take that many points off their worst loss.
const worst_loss = 92
const led_points = 6

// The percentage of a winter's toll that each kind of care prevents, if it covers the whole flock.
const horse_relief = 26
const hay_relief = 22
const pen_relief = 12
const fat_relief = 12

pub fn led_in(flock: Stock) -> Count { min(flock.horses * followers_a_horse, flock.small()) }

// How a flock goes into the winter. It has hay, and room in pens, for that many sheep and goats.
pub data Care { flock: Stock, hay: Count, pen_room: Count, fat: Percent }

// How many of the sheep and goats have a horse to follow, hay to eat, and a pen to sleep in.
pub fn Care.led(self) -> Count { led_in(@flock) }
pub fn Care.fed(self) -> Count { min(@hay, @flock.small()) }
pub fn Care.penned(self) -> Count { min(@pen_room, @flock.small()) }

// The percentage of a winter's toll that this kind is spared. Horses winter in the open and dig for
// themselves, so only their fat makes a difference.
fn Care.relief(self, kind: Kind) -> Percent {
  from_fat = fat_relief * @fat / 100
  if kind == :horse { return horse_relief + from_fat }
  if @flock.small() == 0 { return from_fat }
  covered = horse_relief * @led() + hay_relief * @fed() + pen_relief * @penned()
  from_fat + covered / @flock.small()
}

// The largest percentage of this kind that any winter takes.
fn Care.most_lost(self, kind: Kind) -> Percent {
  if kind == :horse or @flock.small() == 0 { return worst_loss }
  worst_loss - led_points * @led() / @flock.small()
}

// The percentage of this kind that dies.
pub fn Care.loss(self, winter: Winter, kind: Kind) -> Percent {
  min(winter.toll * kind.frailty * (100 - @relief(kind)) / 10_000, @most_lost(kind))
}

// The deaths in one of the flock's herds. A keeper tends every owner's animals alike.
pub fn Care.deaths(self, winter: Winter, herd: Stock) -> Stock {
  claim herd.covers(result)

  // Each kind loses its own percentage, to the nearest whole animal.
  claim every kind: Kind {
    -50 < result.count(kind) * 100 - herd.count(kind) * @loss(winter, kind) <= 50
  }

  Stock {
    horses: percent_of(herd.horses, @loss(winter, :horse)),
    sheep: percent_of(herd.sheep, @loss(winter, :sheep)),
    goats: percent_of(herd.goats, @loss(winter, :goat)),
  }
}

pub fn Care.hay_left(self, winter: Winter) -> Count {
  @hay - min(@hay, percent_of(@flock.small(), winter.hay_eaten))
}

// More horses, more hay, more pens or more fat never makes a winter worse for any animal.
pub proof fn better_care_never_harms(worse: Care, better: Care, winter: Winter, kind: Kind) {
  require better.flock.sheep == worse.flock.sheep and better.flock.goats == worse.flock.goats
  require better.flock.horses >= worse.flock.horses
  require better.hay >= worse.hay and better.pen_room >= worse.pen_room and better.fat >= worse.fat
  claim better.loss(winter, kind) <= worse.loss(winter, kind)
}

// Sheep and goats that have a horse for every 21 do better than they would with no horses, in every
// winter but a mild one, whatever other care they have.
pub proof fn horses_save_small_stock(care: Care, winter: Winter, kind: Kind) {
  require kind != :horse and care.flock.count(kind) > 0 and winter != :mild
  require care.flock.horses * 21 >= care.flock.small()

  spec horseless = Care { ..care, flock: Stock { ..care.flock, horses: 0 } }
  claim care.loss(winter, kind) < horseless.loss(winter, kind)

  prove care.relief(kind) >= horseless.relief(kind) + 8
}

// No winter takes more than 92%, less a point for each whole sixth of the flock that's led. Ice
// takes just that from a flock that has no hay or pens.
pub proof fn each_sixth_led_saves_a_point(care: Care, winter: Winter, kind: Kind, sixths: Int) {
  require kind != :horse and care.flock.count(kind) > 0

  spec small = care.flock.sheep + care.flock.goats

  require sixths * small <= 6 * min(care.flock.horses * 7, small) < (sixths + 1) * small

  claim care.loss(winter, kind) <= 92 - sixths
  claim if winter == :iron and care.hay == 0 and care.pen_room == 0 {
    care.loss(winter, kind) == 92 - sixths
  }
}

// How fat a valley's animals get in a summer, where `mouths` is their worth in sheep. They're thin
// with grass for six in ten of them, and as fat as can be with grass for fourteen.
pub fn fat_from(grass: Count, mouths: Count) -> Percent {
  if mouths == 0 { return 100 }
  ((grass * 100 / mouths - 60) * 100 / 80).clamp(0, 100)
}
