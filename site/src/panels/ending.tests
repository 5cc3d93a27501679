import test_tabs { css, wait }
import ../playing { fortune, open_game, open_saga, summer_at, text_of, winter_at }
import ../rules/market { Trade }
import ../rules/openings { folly }
import ../rules/players { after_plain_years, played }
import ../rules/register { home }
import ../rules/saga { Saga }
import ../rules/stock { Stock }

with test_tabs

test "a ruined family can still be saved by its neighbors" {
  tab = open_game(folly)
  expect fortune(tab) == "15" and tab.is_visible("Leave the steppe")
  tab.click("Ask Dorj")
  expect tab.is_disabled("Choose a summer pasture") and not tab.is_visible("Leave the steppe")
}

test "leaving the steppe asks first, and then sums up the game" {
  tab = open_game(folly)
  tab.click("Leave the steppe")
  tab.press("escape")
  tab.click("Leave the steppe")
  tab.click("Leave")
  expect text_of(tab, ".panel hgroup > *") == "After 1 winter on steppe 14 | The road to town"
  expect text_of(tab, ".rivals dd") == "15 | 46"
  expect text_of(tab, ".sums dd") == "15 | 20 | 0 | 0 | Tuya | 0, fair"

  tab.click("Face the same weather again")
  tab.click("Start over")
  expect fortune(tab) == "120" and tab.is_visible("Rainy · grass for 487")
}

test "a whole game can be played by pressing the page's buttons" {
  set_time_limit(2m)
  tab = open_game(seed: 2)
  for year in 1..=18 {
    expect text_of(tab, ".year").starts_with("Year {year} of 18")
    summer_at(tab, "Larch Vale")
    tab.click("Sell enough for hay")
    winter_at(tab, "Red Cliffs")
    tab.click("Wait for the thaw")
  }

  expect text_of(tab, ".panel hgroup p") == "After 18 winters on steppe 2"
  expect text_of(tab, ".rivals .ours") == fortune(tab) and tab.count(css(".column")) == 18
}

test "the winters are retold in turn, until that's stopped or a new game begins" {
  tab = open_saga(played(:neighborly, 4))
  tab.click("Watch the winters again")
  wait(4s)
  expect text_of(tab, ".recalling span").starts_with("Winter 3,")
  tab.click("Stop")
  wait(4s)
  expect tab.count(css(".recalling")) == 0

  tab.click("Watch the winters again")
  tab.click("Try another steppe")
  tab.click("Start over")
  wait(4s)
  expect tab.count(css(".recalling")) == 0 and tab.is_visible("Begin")
}

test "the last thaw's share of the young counts like any other" {
  // This family has ignored every plea, so Oyuna has room for 20.
  tab = open_saga(after_plain_years(Saga { seed: 12 }, 17))
  tab.click("Visit Oyuna")
  tab.click("Fill with a mix")
  tab.click("half")
  tab.click("Shake on it")
  summer_at(tab, "Larch Vale")
  tab.click("Sell enough for hay")
  winter_at(tab, "Red Cliffs")
  tab.click("Wait for the thaw")

  expect text_of(tab, ".rivals .ours") == "188"
  expect text_of(tab, ".sums > div:nth-child(3) > *") == "Young shared with keepers | 8"
  tab.click("Visit Oyuna")
  expect tab.is_visible("8, stranger")
  expect tab.texts(css(".dealings li > *"))[..3]
    == ["Year 18", "Their share of your young was 1 horse, 1 sheep and 2 goats", "+8"]
}

test "a family that leaves the steppe gives back the animals that it was keeping" {
  sale = Trade { sell: Stock { horses: 6, sheep: 45, goats: 27 } }
  tab = open_game([:set_out(:larch), :face_winter(:cliffs, sale), :thaw], seed: 6)
  tab.click("Herd book")
  herds = text_of(tab, "tbody td")
  tab.click("Take them in")
  expect text_of(tab, "tbody td").contains("Temur | You")

  tab.click("Leave the steppe")
  tab.click("Leave")
  expect tab.is_visible("The road to town")
  expect text_of(tab, "tbody td") == herds
}

test "the ending asks before it erases the family's story" {
  tab = open_game(folly + [:give_up])
  tab.click(each("Face the same weather again", "Try another steppe"))
  tab.press("escape")
  tab.reload()
  expect tab.is_visible("The road to town")
}

// In the last autumn, the family sells all but these animals.
fn last_winter_with(kept: Stock) -> Saga {
  var saga = after_plain_years(Saga { seed: 12 }, 17)
  saga.add(:set_out(:larch))
  saga.add(:face_winter(:cliffs, Trade { sell: saga.game().register.stock(home).minus(kept) }))
  saga
}

test "a family that nobody can bring back to 20 at the last thaw takes the road to town" {
  tab = open_saga(last_winter_with(Stock { horses: 1 }))
  tab.click("Wait for the thaw")
  expect text_of(tab, ".panel hgroup > *") == "After 18 winters on steppe 12 | The road to town"
  expect text_of(tab, ".rivals .ours") == "5"
}

test "a family that needs help at the last thaw is told so, and the help is in no sum" {
  tab = open_saga(last_winter_with(Stock { horses: 3 }))
  tab.click("Wait for the thaw")
  expect text_of(tab, "#season-title") == "Smoke from one small ger"
  expect text_of(tab, ".story")
    == "The herd is too small to live on, but the family's neighbors will see it through."
  expect text_of(tab, ".rivals .ours") == "15" and fortune(tab) == "15"
  expect text_of(tab, ".sums dd") == "15 | 0 | 0 | 0 | None | −60, tight-fisted"
}

test "a family with 20 at the last thaw needs nobody" {
  tab = open_saga(last_winter_with(Stock { horses: 3, sheep: 4 }))
  tab.click("Wait for the thaw")
  expect text_of(tab, ".rivals .ours") == "20"
  expect text_of(tab, ".story").ends_with("but the family is still here.")
}

test "a rich family ends alone if it's tight-fisted, and the ending gives its name" {
  tab = open_saga(played(:mean, 1))
  expect text_of(tab, "#season-title") == "Rich, and alone"
  expect text_of(tab, ".story").ends_with("travelers take their tea elsewhere.")
  expect text_of(tab, ".sums > div:last-child > *") == "The family's name | −60, tight-fisted"
}
