import test_tabs
import ../playing { fortune, open_game, summer_at, text_of, winter_at }

with test_tabs

// After a summer at Larch Vale the family has 8 horses, 45 sheep and 27 goats, as fat as can be.
// The signs there are uneasy, so hay costs 3.

test "a sale buys hay and a pen, and the winter takes what was forecast" {
  tab = open_game([:set_out(:larch)])
  tab.click("Camp at Red Cliffs")
  expect text_of(tab, ".readiness dd:not(.bar)") == "56 of 72 | 0 for 72 | 40 of 72 | 100%"

  tab.type("Sell sheep", "12")
  tab.click("Sell goats: more")
  tab.click("Build pens: more")
  expect text_of(tab, ".balance") == "The 135 silver that's left buys hay for 45, at 3 each."
  expect text_of(tab, ".readiness dd:not(.bar)") == "56 of 59 | 45 for 59 | 59 of 59 | 100%"
  expect text_of(tab, ".stake") == "Of your 99 sheep's worth at Red Cliffs, you'd lose:"
  expect fortune(tab) == "112"

  // The care prevents 65% of the toll, so ice takes 47% of the horses, 59% of the sheep and 68% of
  // the goats. That's 4, 19 and 18 of them.
  expect text_of(tab, ".losses dd") == "0 | 4 | 18 | 57"
  tab.click("Winter at Red Cliffs")
  expect text_of(tab, ".reckoning") == "Your fortune goes from 99 to 42."
}

test "staying on the summer's grass costs fat" {
  tab = open_game([:set_out(:larch)])
  tab.click("Camp at Larch Vale")
  expect text_of(tab, ".readiness dd:not(.bar)") == "56 of 72 | 0 for 72 | 0 of 72 | 65%"
}

test "a trade that doesn't pay for itself holds up the winter" {
  tab = open_game([:set_out(:larch)])
  tab.click("Camp at Crane Lake")
  tab.click("Buy horses: more")
  expect text_of(tab, ".balance") == "You're 120 silver short. Sell more, or buy less."
  expect tab.is_disabled("Balance your trade")

  tab.click("Sell enough for hay")
  expect (tab.value("Sell sheep"), tab.value("Sell goats")) == ("10", "6")
  expect text_of(tab, ".readiness dd:not(.bar)").starts_with("56 of 56 | 56 for 56")
}

test "one autumn's trade isn't carried into the next" {
  tab = open_game([:set_out(:larch)])
  tab.type("Sell sheep", "5")
  winter_at(tab, "Crane Lake")
  tab.click("Wait for the thaw")
  summer_at(tab, "Two Rivers")
  expect tab.value("Sell sheep") == "0"
}

test "a number that's still being typed counts when the family leaves" {
  tab = open_game([:set_out(:larch)])
  tab.click("Camp at Red Cliffs")
  tab.type("Sell sheep", "12")
  tab.click("Winter at Red Cliffs")
  expect text_of(tab, ".reckoning").starts_with("Your fortune goes from 100 to")
}

test "asking for enough hay keeps the sale that was entered, if no sale would be enough" {
  tab = open_game([:set_out(:larch)])
  tab.type("Sell sheep", "40")
  tab.type("Buy horses", "11")
  tab.click("Sell enough for hay")
  expect tab.value("Sell sheep") == "40"
  expect text_of(tab, ".balance") == "You're 520 silver short. Sell more, or buy less."
}

test "hay that's left from last winter counts, so asking for enough can take a sale back" {
  tab = open_game([:set_out(:larch)])
  tab.type("Sell sheep", "20")
  winter_at(tab, "Crane Lake")
  tab.click("Wait for the thaw")
  summer_at(tab, "Two Rivers")
  expect text_of(tab, ".readiness dd:not(.bar)").contains("| 102 for 62 |")

  tab.type("Sell sheep", "5")
  tab.click("Sell enough for hay")
  expect tab.value("Sell sheep") == "0"
}

test "the forecast counts what horses save from ice, even with no hay" {
  tab = open_game([:set_out(:larch)])
  tab.click("Camp at Red Cliffs")

  // The horses lead four whole sixths, so ice takes 88%: 40 sheep and 24 goats, and 4 horses too.
  expect text_of(tab, ".losses .iron dd") == "84"
}
