// How the page puts the game into words.
import ./rules/game { generation_in }
import ./rules/goodwill { Deed, Plea }
import ./rules/land { Neighbor }
import ./rules/repute { Name, NameChange, notable_name, repute_at }
import ./rules/stock { Kind, Stock }
import ./rules/weather { Winter }

const zodiac: List<Text> = [
  "Dragon", "Snake", "Horse", "Sheep", "Monkey", "Rooster", "Dog", "Pig", "Mouse", "Ox", "Tiger",
  "Hare",
]

const heads: List<Text> = ["Naran", "Batu", "Altan"]

pub fn year_name(year: Int) -> Text { "Year of the {zodiac[(year - 1) % zodiac.size]}" }

// Who leads the family in that year.
pub fn head_in(year: Int) -> Text { heads[generation_in(year)] }

pub fn counted(count: Int, kind: Kind) -> Text { count.with_noun(kind.one, kind.many) }

// Such as "2 horses, 13 sheep and 1 goat".
pub fn described(animals: Stock) -> Text {
  kinds = Kind.all.filter(kind => animals.count(kind) > 0)
  parts = kinds.map(kind => counted(animals.count(kind), kind))
  last = parts.last() else return "nothing"
  if parts.size == 1 { last } else { "{parts[..parts.size - 1].join(", ")} and {last}" }
}

// Such as "Oyuna would get 30 sheep, and Temur 1 horse and 15 sheep." For more than two keepers it
// only gives each one's worth, so that it still fits in two lines.
pub fn top_ups_text(top_ups: Map<Neighbor, Stock>) -> Text {
  var parts = List<Text>()
  for keeper, animals in top_ups {
    (verb, unit) = if parts.is_empty() { (" would get", " sheep's worth") } else { ("", "") }
    amount = if top_ups.size <= 2 { described(animals) } else { "{animals.worth()}{unit}" }
    parts.push("{keeper.title}{verb} {amount}")
  }

  last = parts.pop() else return ""
  if parts.is_empty() { "{last}." } else { "{parts.join(", ")}, and {last}." }
}

// Such as "12 sheep's worth, including a horse".
pub fn meat_text(meat: Stock) -> Text {
  worth = "{meat.worth()} sheep's worth"
  match meat.horses {
    0 => worth
    1 => "{worth}, including a horse"
    else => "{worth}, including {meat.horses} horses"
  }
}

pub fn fatness(fat: Int) -> Str {
  if fat >= 75 {
    "Fat"
  } else if fat >= 45 {
    "Sturdy"
  } else if fat >= 20 {
    "Lean"
  } else {
    "Starved"
  }
}

pub table winter_story(winter: Winter) -> Str {
  :mild  => "The snow lies thin, and the herd grazes every day."
  :hard  => "The cold is long and bitter, and the weakest don't see the spring."
  :white => "Snow buries the grass. The flock crowds into the trenches that the horses dig."
  :iron  => "It thaws for a day, and then freezes. The whole valley is sealed under ice."
}

pub fn deed_text(deed: Deed) -> Text {
  match deed {
    :gift(animals) => "You gave them {described(animals)}"
    :relief(animals, _) => "You gave them {described(animals)} in their need"
    :snub(plea) if plea.unmet == plea.asked => "You rode past them in their need"
    :snub(plea) => "You left {plea.unmet} of their plea for {plea.asked} unmet"
    :young_shared(animals) => "Their share of your young was {described(animals)}"
    :boarding => "You kept their animals through a winter"
    :help_taken(animals) => "They gave you {described(animals)} in your need"
    :wedding => "Your heir married one of their children"
    :succession => "Your heir has yet to prove a friend"
  }
}

// What a gift "would" do, given what it would leave of a plea.
pub fn effect_on_plea(left: Plea?) -> Text {
  if left is some(plea) { "leave {plea.unmet} still asked for" } else { "end the plea" }
}

pub fn setting_out_cost(plea: Plea, goodwill: Int) -> Text {
  cost = "{plea.cost()} goodwill"
  if goodwill >= plea.cost() { return cost }
  "{cost}, though you have {if goodwill == 0 { "none" } else { "only {goodwill}" }} to lose"
}

// Like `signed`, but with no plus.
pub fn numeral(number: Int) -> Text {
  if number < 0 { signed(number) } else { "{number}" }
}

// Such as "−20, tight-fisted".
pub fn titled(name: Name) -> Text { "{numeral(name)}, {repute_at(name).title.lower_ascii()}" }

pub fn change_text(change: NameChange) -> Text {
  cause = match change.cause {
    :gift => "A gift toward a plea"
    :snub => "Leaving a plea unmet"
    :heir => "{head_in(change.year)}'s succession"
  }

  "{cause} took the name from {titled(change.from)}, to {titled(change.to)}."
}

pub fn distance_to_change(name: Name) -> Text {
  match repute_at(name) {
    :tight_fisted => "A rise of {1 - notable_name - name} makes it fair."
    :fair => "A rise of {notable_name - name} makes it open-handed, and a fall of {name + notable_name} tight-fisted."
    :open_handed => "A fall of {name - notable_name + 1} makes it fair."
  }
}

pub fn signed(number: Int) -> Text {
  if number < 0 { "−{-number}" } else { "+{number}" }
}
