import test_tabs { BrowserTab, css }
import ../playing { open_game, open_saga, summer_at, text_of }
import ../rules/players { played }
import ../rules/register { home }

with test_tabs

// The name is 0 and the fortune 201. Saran and Oyuna each ask for 20.
fn open_two_pleas() -> BrowserTab { open_saga(played(:aloof, 45, until: 5)) }

fn offer_sheep(tab: BrowserTab, neighbor: Str, sheep: Int) {
  tab.click("Visit {neighbor}")
  tab.click("Give")
  tab.type("For {neighbor}: sheep", "{sheep}")
}

test "a spring with no plea shows the name, and nothing at stake" {
  tab = open_game()
  expect text_of(tab, ".reputation > *")
    == "0, fair | A rise of 20 makes it open-handed, and a fall of 20 tight-fisted."
  expect tab.count(css(".at-stake")) == 0
}

test "a gift's change to the name is previewed, made at once, and undone" {
  tab = open_two_pleas()
  offer_sheep(tab, "Saran", 25)
  expect text_of(tab, ".name-after") == "Your name would go from 0 to 20, open-handed."
  tab.click("Make the gift")
  expect text_of(tab, ".reputation > *") == "20, open-handed | A fall of 1 makes it fair."
  expect text_of(tab, ".falling")
    == "Your title would fall. Setting out now would make your name 0, fair."

  tab.click("Undo")
  expect text_of(tab, ".reputation strong") == "0, fair"
  expect text_of(tab, ".falling")
    == "Your title would fall. Setting out now would make your name −40, tight-fisted."
}

test "a gift to a neighbor with no plea is said to leave the name as it is" {
  tab = open_two_pleas()
  offer_sheep(tab, "Dorj", 25)
  expect text_of(tab, ".name-after") == "Your name would stay at 0, fair."
  tab.click("Make the gift")
  expect text_of(tab, ".reputation strong") == "0, fair"
}

test "there's no warning if the title would stand, and nothing at stake once the pleas are met" {
  tab = open_two_pleas()
  offer_sheep(tab, "Saran", 11)
  tab.click("Make the gift")
  expect text_of(tab, ".at-stake") == "Setting out now would make your name −18, fair."
  expect tab.count(css(".falling")) == 0

  tab.click("Help Saran")
  tab.click("Help Oyuna")
  expect text_of(tab, ".reputation strong") == "40, open-handed"
    and tab.count(css(".at-stake")) == 0
}

test "a family that has given itself down to 70 is told that its name is safe" {
  var saga = played(:aloof, 45, until: 5)
  saga.add(:give(:dorj, saga.game().register.stock(home).portion(131)))
  expect text_of(open_saga(saga), ".at-stake")
    == "Setting out now would leave your name at 0, fair."
}

test "the chronicle records each change of title as it happens, and forgets one that's undone" {
  tab = open_two_pleas()
  tab.click("Chronicle")
  tab.click("Help Oyuna")
  expect tab.count(css(".titles li")) == 1
  tab.click("Undo")
  expect tab.count(css(".titles")) == 0

  tab.click("Help Saran")
  summer_at(tab, "Larch Vale")
  expect tab.texts(css(".titles li")) == [
    "Year 5: Leaving a plea unmet took the name from 20, open-handed, to 0, fair.",
    "Year 5: A gift toward a plea took the name from 0, fair, to 20, open-handed.",
  ]
}

test "the chronicle records an heir's change of title, and no change that leaves the title" {
  // The name also falls to −28 in year 5.
  tab = open_saga(played(:mean, 4, until: 7))
  tab.click("Chronicle")
  expect tab.texts(css(".titles li")) == [
    "Year 7: Batu's succession took the name from −28, tight-fisted, to −14, fair.",
    "Year 4: Leaving a plea unmet took the name from 0, fair, to −20, tight-fisted.",
  ]
}
