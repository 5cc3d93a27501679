import json
import test_tabs { BrowserTab, css }
import ../playing { icy_start, open_game, saved_text, text_of }
import ../rules/market { Trade }
import ../rules/saga { Saga }
import ../rules/stock { Stock }

with test_tabs

// The family has 8 horses, 45 sheep and 27 goats, and hay costs 3.
fn open_fair() -> BrowserTab {
  tab = open_game([:set_out(:larch)])
  tab.click("Camp at Red Cliffs")
  tab
}

fn has_wintered_with(tab: BrowserTab, trade: Trade) -> Bool {
  saga = Saga { seed: icy_start, moves: [:set_out(:larch), :face_winter(:cliffs, trade)] }
  tab.is_visible("Wait for the thaw") and saved_text(tab) == "\{\"saga\":{json.encode(saga)}}"
}

test "the silver and the forecast follow a number as it's typed, and one press sells it" {
  tab = open_fair()
  tab.type("Sell sheep", "20")
  expect tab.is_focused("Sell sheep")
  expect text_of(tab, ".balance") == "The 400 silver that's left buys hay for 133, at 3 each."
  expect text_of(tab, ".stake") == "Of your 92 sheep's worth at Red Cliffs, you'd lose:"
  expect text_of(tab, ".losses dd") == "0 | 2 | 16 | 49"

  tab.click("Winter at Red Cliffs")
  expect has_wintered_with(tab, Trade { sell: Stock { sheep: 20 } })
}

test "a slip is named, and holds up the winter until it's corrected or emptied" {
  slip = each("50", "46", "2o", "-1", "2.5")
  (correction, sheep) = each(("45", 45), ("", 0))
  tab = open_fair()
  before = saved_text(tab)

  tab.type("Sell sheep", slip)
  for key in ["enter", "tab"] {
    expect text_of(tab, ".balance") == "“Sell sheep” takes a whole number from 0 to 45."
    expect tab.is_disabled(css(".onward"))
    tab.press(key)
    expect tab.value("Sell sheep") == slip and saved_text(tab) == before
  }

  tab.type("Sell sheep", correction)
  tab.click("Winter at Red Cliffs")
  expect has_wintered_with(tab, Trade { sell: Stock { sheep } })
}

test "the fair supplies 99 of anything, and no more" {
  field = each("Buy goats", "Build pens")
  tab = open_fair()
  tab.type(field, "100")
  expect text_of(tab, ".balance") == "“{field}” takes a whole number from 0 to 99."
  expect tab.is_disabled(css(".onward"))

  tab.type(field, "99")
  expect text_of(tab, ".balance").ends_with("silver short. Sell more, or buy less.")
}
