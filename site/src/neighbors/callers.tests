import test_tabs { css }
import ../playing { fortune, open_game, open_saga, summer_at, text_of, winter_at }
import ../rules/game { first_herd }
import ../rules/openings { generous_spring, icy_start, idle_years, into_the_ice, out_of_the_ice }
import ../rules/players { after_boarding, after_plain_years, played }
import ../rules/register { home }
import ../rules/saga { Saga }
import ../rules/stock { Stock }

with test_tabs

test "after the ice, each neighbor offers what past dealings and their own luck allow" {
  tab = open_game(generous_spring + into_the_ice)
  expect tab.texts(css(".help li span")) == [
    "Dorj offers 4 sheep and 1 goat",
    "Tuya has nothing to spare",
    "Bold offers 4 sheep and 1 goat",
    "Saran offers 1 horse, 15 sheep and 5 goats",
    "Temur offers 4 sheep and 1 goat",
    "Oyuna offers 1 horse, 7 sheep and 5 goats",
  ]
  expect fortune(tab) == "64"

  tab.click("Ask Saran")
  expect fortune(tab) == "89" and tab.is_visible("Saran owes you nothing")
  expect tab.has_text(css(".help p"), "up to 11 sheep's worth")
  tab.click("Ask Oyuna")
  expect fortune(tab) == "100" and tab.count(css(".help")) == 0
  expect tab.is_disabled("Choose a summer pasture")
}

test "helping a ruined neighbor makes a friend" {
  tab = open_game(out_of_the_ice)
  before = fortune(tab).to_int() else 0
  expect tab.count(css(".plea")) == 1
  tab.click("Help Tuya")
  expect fortune(tab) == "{before - 20}" and tab.count(css(".plea")) == 0
  tab.click("Visit Tuya")
  expect tab.is_visible("45, friend")
}

test "a neighbor's animals join the flock at home, and can make it too large" {
  tab = open_saga(played(:aloof, 6, until: 2))
  before = fortune(tab)
  expect tab.count(css(".crowded")) == 0
  tab.click("Take them in")
  expect fortune(tab) == before and tab.count(css(".offer")) == 0
  expect text_of(tab, ".crowded")
    .starts_with("A flock worth {(before.to_int() else 0) + 30} is more")
}

test "taking in a neighbor's animals can be undone after a reload, and the offer comes back" {
  tab = open_game(idle_years(1, :cliffs), seed: 6)
  tab.click("Take them in")
  expect text_of(tab, ".crowded").starts_with("A flock worth 185 is more")
    and text_of(tab, ".crowded").contains("costs 23 points of fat")

  tab.reload()
  tab.click("Undo")
  expect text_of(tab, ".offer p")
    .starts_with("Temur asks you to keep 2 horses, 15 sheep and 5 goats")
  expect text_of(tab, ".crowded").starts_with("A flock worth 155 is more")
    and text_of(tab, ".crowded").contains("costs 3 points of fat")
}

test "boarded animals are no part of the fortune, and are fetched after three winters" {
  set_time_limit(1m)
  tab = open_saga(played(:aloof, 6, until: 2))
  expect text_of(tab, ".offer p")
    == "Temur asks you to keep 2 horses, 15 sheep and 5 goats for 3 winters, for half of their young."
  tab.click("Take them in")

  for _ in 0..3 {
    expect tab.count(css(".returned")) == 0
    summer_at(tab, "Larch Vale")
    before = fortune(tab)
    winter_at(tab, "Crane Lake")
    expect text_of(tab, ".reckoning") == "Your fortune goes from {before} to {fortune(tab)}."
    expect text_of(tab, ".tolls.ours strong") == "At home | Temur's, in your care"
    tab.click("Wait for the thaw")
  }

  expect text_of(tab, ".returned") == "Temur has come for the animals that you kept."
}

test "a neighbor who has enough once their animals are back makes no plea" {
  tab = open_saga(after_boarding(88))
  expect text_of(tab, ".returned") == "Dorj has come for the animals that you kept."
  expect not tab.is_visible("Help Dorj")
  tab.click("Visit Dorj")
  expect tab.texts(css(".facts .tally > span")) == ["7", "35", "13"]
  expect tab.texts(css(".facts dd"))[1..3] == ["13", "5, stranger"]
  tab.click("Close")

  summer_at(tab, "Larch Vale")
  tab.click("Visit Dorj")
  expect tab.texts(css(".facts dd"))[2] == "5, stranger"
}

test "a neighbor who is still short once their animals are back asks for just the rest" {
  tab = open_saga(after_boarding(37))
  expect text_of(tab, ".returned") == "Saran has come for the animals that you kept."
  expect tab.has_text(
    css(".plea", showing: "Saran"),
    "A gift of 1 horse, 4 sheep and 2 goats would",
  )
  tab.click("Visit Saran")
  expect tab.texts(css(".facts .tally > span")) == ["5", "28", "6"]
}

// A spring in which Tuya asks for 20, and the family has just these animals at home. It has placed
// the rest with its neighbors.
fn asked_with(at_home: Stock) -> Saga {
  var saga = Saga { seed: icy_start, moves: out_of_the_ice }
  for keeper in Neighbor.all {
    rest = saga.game().register.stock(home).minus(at_home)
    if not rest.is_empty() { saga.add(:agree(keeper, rest.portion(40), :half)) }
  }

  saga
}

test "a family that can't afford the whole plea is offered what it can give" {
  placed = Saga { seed: icy_start, moves: [:agree(:oyuna, first_herd.portion(40), :half)] }
  var saga = after_plain_years(placed, 1)
  saga.add(:agree(:dorj, saga.game().past[0].sent_home_by(:oyuna), :half))
  tab = open_saga(saga)
  expect text_of(tab, ".plea p")
    == "Tuya has too little to live on, and asks for 20 sheep's worth, which counts double. A gift of 1 horse, 8 sheep and 3 goats would leave 4 still asked for. Setting out now would cost 15 goodwill, though you have only 5 to lose."
  tab.click("Help Tuya")
  expect tab.is_disabled("Help Tuya")
  tab.click("Herd book")
  expect tab.texts(css("tbody td"))[..6] == ["You", "You", "Red Cliffs", "2", "6", "4"]
  tab.click("Visit Tuya")
  expect tab.is_visible("37, friend")
}

test "a plea can be answered with whatever animals are over the 20 that the family needs" {
  (at_home, gift, left) = each(
    (Stock { sheep: 21 }, "1 sheep", 19),
    (Stock { horses: 4, goats: 3 }, "3 goats", 17),
    (Stock { horses: 5 }, "1 horse", 15),
  )

  tab = open_saga(asked_with(at_home))
  expect tab.has_text(css(".plea"), "A gift of {gift} would leave {left} still asked for.")
  tab.click("Help Tuya")
  expect tab.is_disabled("Help Tuya") and text_of(tab, ".tag text").starts_with("20 | ")
}

test "a plea that no animal can be spared for says why" {
  tab = open_saga(asked_with(Stock { sheep: 20 }))
  expect tab.is_disabled("Help Tuya")
  expect text_of(tab, ".plea p")
    == "Tuya has too little to live on, and asks for 20 sheep's worth, which counts double. You can't give any animal and still have 20 sheep's worth at home. Setting out now would cost 15 goodwill, though you have only 5 to lose."
}

test "a neighbor can't spare the same animals twice, once as help and once to be kept" {
  // Bold's herd is worth 114. He offers 22 as help, and asks the family to keep 30.
  tab = open_saga(played(:neighborly, 159, until: 8))
  expect text_of(tab, ".offer p").starts_with("Bold asks you to keep 3 horses, 10 sheep and 5")
  tab.click("Ask Bold")
  expect tab.count(css(".offer")) == 0

  // In the other order, it's his help that shrinks.
  tab.click("Undo")
  tab.click("Take them in")
  tab.click("Ask Bold")
  tab.click("Visit Bold")
  expect tab.texts(css(".facts .tally > span")) == ["10", "11", "9"]
}

test "a plea's card follows each gift, and each gift that's undone" {
  tab = open_game(out_of_the_ice + [:give(:tuya, Stock { sheep: 8 })])
  card = text_of(tab, ".plea p")
  expect card
    == "Tuya has too little to live on, and still asks for 12 sheep's worth, which counts double. A gift of 7 sheep and 5 goats would end the plea. Setting out now would cost 9 goodwill."
  tab.click("Help Tuya")
  expect tab.count(css(".plea")) == 0

  tab.click("Undo")
  expect text_of(tab, ".plea p") == card
  tab.click("Undo")
  expect tab.has_text(css(".plea"), "and asks for 20 sheep's worth,")
}

test "the button gives a whole horse to meet the rest of a plea" {
  var saga = asked_with(Stock { horses: 10, sheep: 14 })
  saga.add(:give(:tuya, Stock { sheep: 14 }))
  tab = open_saga(saga)
  expect tab.has_text(
    css(".plea"),
    "for 6 sheep's worth, which counts double. A gift of 2 horses would end the plea.",
  )
  tab.click("Help Tuya")
  expect tab.count(css(".plea")) == 0
  tab.click("Visit Tuya")
  expect tab.is_visible("49, friend")
}
