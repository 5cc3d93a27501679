// A neighbor's goodwill is nothing but the sum of past dealings, and is what their help rests on.
import ./stock { Count, Percent, Stock, worth_of }
import ./young { Share }

// A neighbor gives and sells nothing that would leave them with less than this worth, and asks for
// help when they fall below it.
pub const livelihood = 70

const acquaintance = 5
const wedding_goodwill = 20
pub const boarding_goodwill = 5
pub const snub_cost = 15

pub const smallest_plea = 6
pub const largest_plea = 20

// A neighbor has asked for that worth this spring, and `unmet` of it is still to be given.
pub data Plea { asked: Count, unmet: Count }
  where smallest_plea <= asked <= largest_plea and 1 <= unmet <= asked

// The goodwill that's lost by setting out with the plea as it stands.
pub fn Plea.cost(self) -> Count {
  claim (result - 1) * @asked < 15 * @unmet <= result * @asked

  (snub_cost * @unmet).ceil_div(@asked)
}

// `relief` is a gift to a neighbor who was still asking for `unmet`, and `snub` is setting out with
// a plea open.
pub type Deed =
  | gift(Stock)
  | relief(animals: Stock, unmet: Count)
  | snub(Plea)
  | young_shared(Stock)
  | boarding
  | help_taken(Stock)
  | wedding
  | succession

pub data Dealing { year: Int, deed: Deed }

pub fn deed_of_giving(animals: Stock, plea: Plea?) -> Deed {
  if plea is some(it) { :relief(animals, it.unmet) } else { :gift(animals) }
}

pub fn goodwill_after(goodwill: Percent, deed: Deed) -> Percent {
  // Being generous never costs goodwill, and leaning on a neighbor never earns any.
  claim if deed is :gift(_) | :relief(_, _) | :young_shared(_) | :boarding { result >= goodwill }
  claim if deed is :snub(_) | :help_taken(_) { result <= goodwill }

  change = match deed {
    :gift(animals) | :young_shared(animals) => animals.worth()
    :relief(animals, unmet) => animals.worth() + min(animals.worth(), unmet)
    :snub(plea) => -plea.cost()
    :boarding => boarding_goodwill
    :help_taken(animals) => -animals.worth()
    :wedding => wedding_goodwill
    :succession => -(goodwill / 4)
  }

  (goodwill + change).clamp(0, 100)
}

// Every dealing counts once, in its order.
pub spec fn goodwill_of(dealings: [Dealing]) -> Int {
  claim 0 <= result <= 100

  last = dealings.last() else return 5
  before = goodwill_of(dealings[..dealings.size - 1])
  match last.deed {
    :gift(animals) | :young_shared(animals) => min(before + worth_of(animals), 100)
    :relief(animals, unmet) => min(before + worth_of(animals) + min(worth_of(animals), unmet), 100)
    :boarding => min(before + 5, 100)
    :wedding => min(before + 20, 100)
    :help_taken(animals) => max(before - worth_of(animals), 0)
    :snub(plea) => max(before - (15 * plea.unmet + plea.asked - 1) / plea.asked, 0)
    :succession => before - before / 4
  }
}

pub fn goodwill_from(dealings: [Dealing]) -> Percent {
  claim result == goodwill_of(dealings)

  var goodwill: Percent = acquaintance
  for dealing in dealings { goodwill = goodwill_after(goodwill, dealing.deed) }
  goodwill
}

pub table Standing | title: Str | least_goodwill: Percent {
  stranger         | "Stranger" | 0
  friend           | "Friend"   | 25
  sworn            | "Sworn"    | 60
}

pub fn standing_at(goodwill: Percent) -> Standing {
  Standing.all.last_where(standing => goodwill >= standing.least_goodwill)
    else panic("a stranger needs no goodwill")
}

// A neighbor this many days away comes to fetch the animals, and wants more for the trouble.
pub const long_drive = 8

// The smallest share of the young for which a neighbor will take animals in.
pub table least_share(standing: Standing, is_long_drive: Bool) -> Share {
  :stranger | true  => :half
  :stranger | false => :third
  :friend   | true  => :third
  :friend   | false => :quarter
  :sworn    | true  => :quarter
  :sworn    | false => :sixth
}

// The most of the family's animals that a neighbor will keep, by their worth.
pub table room_for(standing: Standing) -> Count {
  :stranger => 40
  :friend   => 60
  :sworn    => 80
}

pub fn spare_worth(own: Stock) -> Count { max(own.worth() - livelihood, 0) }

// What a neighbor gives from their own herd to a family in need: a sheep's worth for each point of
// goodwill, as far as they can spare it.
pub fn help_from(own: Stock, goodwill: Percent, need: Count) -> Stock {
  claim own.covers(result)
  claim result.worth() <= goodwill and result.worth() <= need

  // Nobody is made poor by helping.
  claim result.is_empty() or own.worth() - result.worth() >= 70

  // And nobody holds back, except that a horse can't be split.
  claim result.worth() > min(min(goodwill, need), own.worth() - 70) - 5

  own.portion(min(min(goodwill, need), spare_worth(own)))
}
