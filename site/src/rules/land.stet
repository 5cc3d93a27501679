// The six valleys, and the households that live in them.
import json { Json }
import ./stock { Percent, Stock }

// The longest move that a family can make with its gers in one season, in days.
pub const longest_move = 5
const map_units_a_day = 62.0

// `x` and `y` are places on the map. `grass` is how many sheep it feeds in an ordinary summer.
// `exposure` makes its winters worse, so the richest grass lies where the snow is deepest.
pub table Valley | title: Str   | x: Int | y: Int | grass: Size | exposure: Int {
  larch          | "Larch Vale" | 160    | 205    | 390         | 4
  cliffs         | "Red Cliffs" | 255    | 470    | 310         | -6
  lake           | "Crane Lake" | 445    | 205    | 400         | 5
  rivers         | "Two Rivers" | 560    | 455    | 360         | 0
  eagle          | "Eagle Pass" | 770    | 200    | 410         | 7
  wells          | "Salt Wells" | 855    | 470    | 290         | -8
}

pub fn Valley.distance_to(self, x: Int, y: Int) -> F64 {
  F64((@x - x).pow(2) + (@y - y).pow(2)).sqrt()
}

pub fn Valley.days_to(self, other: Valley) -> Int {
  (@distance_to(other.x, other.y) / map_units_a_day).round().to_int() else panic("off the map")
}

pub fn Valley.can_reach(self, other: Valley) -> Bool { @days_to(other) <= longest_move }

// Each neighbor lives in one valley all year. They have `hay` and `pens` for that percentage of
// the sheep and goats that they keep.
pub table Neighbor | title: Str | valley: Valley | hay: Percent | pens: Percent | about: Str {
  dorj             | "Dorj"     | :larch         | 70           | 100           | "Builds the stoutest pens on the steppe."
  tuya             | "Tuya"     | :cliffs        | 70           | 60            | "Keeps goats, and too few horses to lead them."
  bold             | "Bold"     | :lake          | 60           | 40            | "A horse breeder, whose herd can open any snow."
  saran            | "Saran"    | :rivers        | 100          | 50            | "Mows the water meadows, and has hay to show for it."
  temur            | "Temur"    | :eagle         | 80           | 60            | "Rich in good years, high up where the storms hit."
  oyuna            | "Oyuna"    | :wells         | 60           | 50            | "Lives on thin grass, under the kindest sky."
}

// What a neighbor starts with. They sell most of whatever they have beyond this.
pub table usual_stock(neighbor: Neighbor) -> Stock {
  :dorj  => Stock { horses: 9, sheep: 55, goats: 25 }
  :tuya  => Stock { horses: 5, sheep: 30, goats: 55 }
  :bold  => Stock { horses: 17, sheep: 40, goats: 15 }
  :saran => Stock { horses: 8, sheep: 70, goats: 20 }
  :temur => Stock { horses: 12, sheep: 65, goats: 25 }
  :oyuna => Stock { horses: 7, sheep: 35, goats: 35 }
}

pub type Household = family | neighbor(Neighbor)

pub const households = [Household.family] + Neighbor.all.map(it => Household.neighbor(it))

// The totals for each owner and keeper go through this list.
pub proof fn each_household_is_listed_once(household: Household) {
  claim households.count(it => it == household) == 1
}

// Where a household's flock is, given where the family has its camp.
pub fn Household.valley(self, camp: Valley) -> Valley {
  match self {
    :family => camp
    :neighbor(neighbor) => neighbor.valley
  }
}

pub Valley is Json
pub Neighbor is Json
