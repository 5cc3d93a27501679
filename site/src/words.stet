// How the page puts the game into words.
import ./rules/game { generation_in }
import ./rules/stock { Kind, Stock }
import ./rules/weather { Winter }

const zodiac: List<Text> = [
  "Dragon", "Snake", "Horse", "Sheep", "Monkey", "Rooster", "Dog", "Pig", "Mouse", "Ox", "Tiger",
  "Hare",
]

const heads: List<Text> = ["Naran", "Batu", "Altan"]

pub fn year_name(year: Int) -> Text { "Year of the {zodiac[(year - 1) % zodiac.size]}" }

// Who leads the family in that year.
pub fn head_in(year: Int) -> Text { heads[generation_in(year)] }

pub fn counted(count: Int, kind: Kind) -> Text { count.with_noun(kind.one, kind.many) }

// Such as "2 horses, 13 sheep and 1 goat".
pub fn described(animals: Stock) -> Text {
  kinds = Kind.all.filter(kind => animals.count(kind) > 0)
  parts = kinds.map(kind => counted(animals.count(kind), kind))
  last = parts.last() else return "nothing"
  if parts.size == 1 { last } else { "{parts[..parts.size - 1].join(", ")} and {last}" }
}

pub fn fatness(fat: Int) -> Str {
  if fat >= 75 {
    "Fat"
  } else if fat >= 45 {
    "Sturdy"
  } else if fat >= 20 {
    "Lean"
  } else {
    "Starved"
  }
}

pub table winter_story(winter: Winter) -> Str {
  :mild  => "The snow lies thin, and the herd grazes every day."
  :hard  => "The cold is long and bitter, and the weakest don't see the spring."
  :white => "Snow buries the grass. The flock crowds into the trenches that the horses dig."
  :iron  => "It thaws for a day, and then freezes. The whole valley is sealed under ice."
}

expect described(Stock { horses: 2, sheep: 13, goats: 1 }) == "2 horses, 13 sheep and 1 goat"
expect described(Stock { horses: 1, goats: 2 }) == "1 horse and 2 goats"
expect described(Stock { sheep: 1 }) == "1 sheep" and described(Stock {}) == "nothing"
expect (year_name(1), year_name(17)) == ("Year of the Dragon", "Year of the Monkey")
expect (head_in(6), head_in(7), head_in(18)) == ("Naran", "Batu", "Altan")
