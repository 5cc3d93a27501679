import test_tabs { css }
import ../playing { open_game, open_saga, text_of }
import ../rules/openings { generous_spring, idle_years, into_the_ice }
import ../rules/players { played }
import ../rules/saga { Move }
import ../rules/stock { Stock }

with test_tabs

test "the spring tells how the young were divided" {
  tab = open_game(generous_spring + into_the_ice)
  tab.click("The thaw brought you 6 sheep.")
  expect text_of(tab, "details li")
    == "Of your herd with Oyuna: 6 sheep for you, and 1 horse and 7 sheep for them."
  expect text_of(tab, ".valley[data-valley=larch] .outlook") == "Grazed · grass for 273"
}

test "the spring tells who sent what home, and names no keeper who had room" {
  placings: List<Move> = [
    :agree(:dorj, Stock { goats: 5 }, :half),
    :agree(:temur, Stock { horses: 3, goats: 25 }, :half),
    :agree(:oyuna, Stock { sheep: 40 }, :half),
  ]

  // Both herds fill their room, and the family's half of 14 kids and 18 lambs is too much.
  expect text_of(open_game(placings + into_the_ice), ".sent-home")
    == "For want of room, Temur sent home 7 goats. Oyuna sent home 9 sheep."
  expect open_game(placings[..1].list() + into_the_ice).count(css(".sent-home")) == 0
}

test "a new generation is announced, with its wedding" {
  tab = open_saga(played(:neighborly, 1, until: 7))
  expect text_of(tab, ".succession")
    .starts_with("Naran has grown old, and Batu leads the family now. There's a wedding")
  expect tab.texts(css(".neighbors small")).count(it => it.starts_with("Kin")) == 1
}

test "of two equal friends, the heir marries into the one who is listed first" {
  gifts: List<Move> = [:give(:bold, Stock { sheep: 20 }), :give(:oyuna, Stock { goats: 20 })]
  tab = open_game(gifts + idle_years(6, :lake))
  expect text_of(tab, ".succession").contains("There's a wedding at Bold's ger")
  expect ["bold", "oyuna"].map(
    it => tab.attribute(css("[data-neighbor={it}] meter"), "value") else ""
  ) == ["45", "19"]
}

test "the news says what the heir did to the name, whatever has been given since" {
  // In year 7 of this game the name is halved from −46, and a neighbor is pleading.
  var saga = played(:mean, 2, until: 7)
  for it in Neighbor.all {
    if saga.game().tie(it).plea is not none { saga.add(:give(it, Stock { sheep: 4 })) }
  }

  tab = open_saga(saga)
  expect text_of(tab, ".succession")
    .ends_with("half of the family's name, so −46 has become −23, tight-fisted.")
  expect text_of(tab, ".reputation strong").ends_with(", fair")
}

test "the news says so if the heir had no name to halve" {
  expect text_of(open_saga(played(:mean, 36, until: 7)), ".succession")
    .ends_with("The family's name was 0, so the heir starts with 0 too.")
}
