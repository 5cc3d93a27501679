import test_tabs { BrowserTab, css }
import ../playing {
  fortune, open_game, open_saga, save_of, save_unheard, saved_text, summer_at, text_of,
}
import ../rules/land { Neighbor }
import ../rules/market { Trade }
import ../rules/openings { generous_spring, icy_start, into_the_ice }
import ../rules/players { played }
import ../rules/register { home }
import ../rules/saga { Move, Saga }
import ../rules/stock { Count, Stock }

with test_tabs

const button = "Send the extra to your keepers"

// A spring at Red Cliffs, with a name of 0, just that many sheep at home and none placed. Temur is
// a friend and Oyuna a stranger. It takes eight lucky years to breed so many.
fn ninth_spring(sheep: Count) -> Saga {
  var saga = Saga { seed: 18907 }
  for year in 1..=8 {
    if year is 3..=6 {
      saga.add(:agree(Neighbor.all[year - 3], Stock { sheep: 40 }, :half))
    }

    trade = match year {
      1 => Trade { sell: Stock { goats: 27 }, buy: Stock { sheep: 15 } }
      8 => Trade { sell: Stock { horses: 24 }, buy: Stock { sheep: 80 } }
      else => Trade {}
    }

    saga.add(:set_out(if year % 2 == 0 { :lake } else { :larch }))
    saga.moves.extend([:face_winter(:cliffs, trade), :thaw])
  }

  for keeper in Neighbor.all[..4] { saga.add(:agree(keeper, Stock {}, :half)) }
  saga.add(:give(:temur, Stock { horses: 4 }))
  saga.add(:give(:tuya, saga.game().register.stock(home).minus(Stock { sheep })))
  saga
}

// The same spring, once Oyuna keeps 10 and Temur keeps 20.
fn ninth_spring_with_keepers(at_home: Count) -> Saga {
  var saga = ninth_spring(at_home + 30)
  saga.add(:agree(:oyuna, Stock { sheep: 10 }, :half))
  saga.add(:agree(:temur, Stock { sheep: 20 }, :third))
  saga
}

// The family's herds, as the herd book has them.
fn herds(tab: BrowserTab) -> List<Text> {
  tab.click("Herd book")
  tab.texts(css(".records tbody tr")).filter(row => row.starts_with("You "))
}

fn note_for(worth: Int, fat: Int) -> Text {
  "A flock worth {worth} is more than the 150 that you can herd well, and costs {fat} points of fat. Place some with neighbors."
}

test "a top-up sends what the note says, and one Undo takes it all back after a reload" {
  tab = open_saga(ninth_spring_with_keepers(200))
  expect tab.texts(css(".crowded > *"))
    == [note_for(200, 33), "Oyuna would get 30 sheep, and Temur 20 sheep.", button]

  tab.click(button)
  for _ in 0..2 {
    expect herds(tab) == [
      "You You Red Cliffs 0 150 0 all",
      "You Temur Eagle Pass 0 40 0 a third",
      "You Oyuna Salt Wells 0 40 0 half",
    ]
    expect tab.count(css(".crowded")) == 0
    tab.reload()
  }

  tab.click("Undo")
  expect herds(tab) == [
    "You You Red Cliffs 0 200 0 all",
    "You Temur Eagle Pass 0 20 0 a third",
    "You Oyuna Salt Wells 0 10 0 half",
  ]
  expect tab.is_visible(button)
}

test "the note stays, with no button, once the keepers are full" {
  tab = open_saga(ninth_spring_with_keepers(260))
  expect text_of(tab, "#top-ups") == "Oyuna would get 30 sheep, and Temur 40 sheep."
  tab.click(button)
  expect herds(tab) == [
    "You You Red Cliffs 0 190 0 all",
    "You Temur Eagle Pass 0 60 0 a third",
    "You Oyuna Salt Wells 0 40 0 half",
  ]
  expect text_of(tab, ".crowded") == note_for(190, 26)
}

test "there's a button from 152, where the flock begins to lose fat" {
  expect text_of(open_saga(ninth_spring_with_keepers(152)), "#top-ups")
    == "Oyuna would get 2 sheep."
  tab = open_saga(ninth_spring_with_keepers(each(150, 151)))
  expect tab.count(css(".crowded")) == 0 and not tab.is_visible(button)
}

test "a family with no keepers has the note, and no button" {
  expect text_of(open_saga(ninth_spring(200)), ".crowded") == note_for(200, 33)
}

test "a tab that's behind places nothing that its note didn't say" {
  var saga = ninth_spring_with_keepers(200)
  tab = open_saga(saga)
  saga.add(:give(:tuya, Stock { sheep: 10 }))
  save_unheard(tab, saga)

  tab.click(button)
  expect tab.is_visible("The herds have changed since that was worked out.")
  expect saved_text(tab) == save_of(saga)
  expect text_of(tab, "#top-ups") == "Oyuna would get 30 sheep, and Temur 10 sheep."
}

test "a note that names all six keepers fits a phone" {
  tab = open_saga(played(:generous, 12, until: 18))
  tab.resize(360, 740)
  expect text_of(tab, "#top-ups")
    == "Oyuna would get 20 sheep's worth, Temur 56, Dorj 15, Bold 28, Saran 41, and Tuya 14."
  expect not tab.overflows_horizontally(css("html"))
    and not tab.overflows_horizontally(css(".panel-body"))

  // They kept 45, 46, 12, 19, 24 and 60, and each is now full.
  tab.click(button)
  expect tab.texts(css(".neighbors .placed")) == [60, 60, 40, 60, 80, 80].map(it => "keeps {it}")
}

fn meat_shown(tab: BrowserTab) -> Text {
  tab.texts(css(".hint", showing: "will eat")).join("").cut_text("The family will eat ").1 else ""
}

test "the spring gives the meat that setting out takes from the herd that's at home" {
  (sheep, meat, left) = each(
    (3, "12 sheep's worth, including a horse.", "108"),
    (5, "10 sheep's worth, including a horse.", "110"),
    (2, "8 sheep's worth.", "112"),
  )

  tab = open_game([:agree(:dorj, Stock { sheep: 40 }, :half)])
  expect meat_shown(tab) == "8 sheep's worth."
  tab.click("Visit Oyuna")
  tab.type("With Oyuna: goats", "30")
  tab.type("With Oyuna: sheep", "{sheep}")
  tab.click("Shake on it")
  expect meat_shown(tab) == meat

  summer_at(tab, "Larch Vale")
  expect fortune(tab) == left
}

// Just this herd is at home, and the rest is placed.
fn first_spring(herd: Stock) -> Saga {
  var saga = Saga { seed: icy_start }
  saga.add(:agree(:dorj, Stock { sheep: 40 }, :half))
  saga.add(:agree(:oyuna, Stock { sheep: 10 - herd.sheep, goats: 30 - herd.goats }, :half))
  saga.add(:agree(:temur, Stock { horses: 8 - herd.horses }, :half))
  saga
}

test "whatever is at home, the spring's meat is what the family then loses by setting out" {
  set_time_limit(2m)
  (horses, goats) = each((4, 0), (7, 3))
  tab = open_saga(first_spring(Stock { horses, sheep: each(0..=9), goats }))
  said = meat_shown(tab)
  tab.press_in("Camp at Larch Vale", "enter")
  tab.press_in("Summer at Larch Vale", "enter")

  eaten = 120 - (fortune(tab).to_int() else panic("it's a number"))
  horses_left = tab.texts(css(".goods"))[0].to_int() else panic("it's a number")
  ending = ["", ", including a horse", ", including 2 horses"][horses - horses_left]
  expect said == "{eaten} sheep's worth{ending}."
}

test "with too little at home to set out, the spring gives the usual meat" {
  var saga = Saga { seed: icy_start }
  for keeper in [Neighbor.dorj, :bold] { saga.add(:agree(keeper, Stock { sheep: 25 }, :half)) }
  saga.add(:agree(:oyuna, Stock { goats: 30 }, :half))
  saga.add(:agree(:temur, Stock { horses: 3 }, :half))
  for move in into_the_ice { saga.add(move) }

  herd = saga.game().register.stock(home)
  expect herd.worth() < 20 and herd.small() < 8 and herd.horses > 0

  tab = open_saga(saga)
  expect tab.is_disabled("Bring some animals home") and meat_shown(tab) == "8 sheep's worth."
}

test "a family with under 20 at home can't set out until it has fetched or been given more" {
  more_away: List<Move> = [:agree(:temur, Stock { horses: 4 }, :half)]
  tab = open_game(generous_spring + more_away + into_the_ice)
  expect tab.is_disabled("Bring some animals home")
  tab.click("Ask Saran")
  expect tab.is_disabled("Choose a summer pasture")
}
