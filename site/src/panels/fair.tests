import test_tabs { BrowserTab, css }
import ../playing { open_game, save_of, save_unheard, saved_text, text_of }
import ../rules/forecast { forecast_for }
import ../rules/market { Trade }
import ../rules/openings { icy_start, out_of_the_ice }
import ../rules/saga { Saga }
import ../rules/stock { Count, Stock }
import ../rules/weather { Winter }

with test_tabs

// The family has 8 horses, 45 sheep and 27 goats, and hay costs 3.
fn open_fair() -> BrowserTab {
  tab = open_game([:set_out(:larch)])
  tab.click("Camp at Red Cliffs")
  tab
}

fn has_wintered_with(tab: BrowserTab, trade: Trade) -> Bool {
  saga = Saga { seed: icy_start, moves: [:set_out(:larch), :face_winter(:cliffs, trade)] }
  tab.is_visible("Wait for the thaw") and saved_text(tab) == save_of(saga)
}

test "the silver and the forecast follow a number as it's typed, and one press sells it" {
  tab = open_fair()
  tab.type("Sell sheep", "20")
  expect tab.is_focused("Sell sheep")
  expect text_of(tab, ".balance") == "The 400 silver that's left buys hay for 133, at 3 each."
  expect text_of(tab, ".stake") == "Of your 92 sheep's worth at Red Cliffs, you'd lose:"
  expect text_of(tab, ".losses dd") == "0 | 2 | 16 | 49"

  tab.click("Winter at Red Cliffs")
  expect has_wintered_with(tab, Trade { sell: Stock { sheep: 20 } })
}

test "a slip is named, and holds up the winter until it's corrected or emptied" {
  slip = each("50", "46", "2o", "-1", "2.5")
  (correction, sheep) = each(("45", 45), ("", 0))
  tab = open_fair()
  before = saved_text(tab)

  tab.type("Sell sheep", slip)
  for key in ["enter", "tab"] {
    expect text_of(tab, ".balance") == "“Sell sheep” takes a whole number from 0 to 45."
    expect tab.is_disabled("Correct “Sell sheep”")
    expect tab.attribute("Sell sheep", "aria-invalid") == "true"
    tab.press(key)
    expect tab.value("Sell sheep") == slip and saved_text(tab) == before
  }

  tab.type("Sell sheep", correction)
  tab.click("Winter at Red Cliffs")
  expect has_wintered_with(tab, Trade { sell: Stock { sheep } })
}

test "the fair supplies 99 of anything, and no more" {
  field = each("Buy goats", "Build pens")
  tab = open_fair()
  tab.type(field, "100")
  expect text_of(tab, ".balance") == "“{field}” takes a whole number from 0 to 99."
  expect tab.is_disabled(css(".onward"))

  tab.type(field, "99")
  expect text_of(tab, ".balance").ends_with("silver short. Sell more, or buy less.")
}

table Box     | label: Str    | limit: Int {
  sell_horses | "Sell horses" | 8
  buy_horses  | "Buy horses"  | 99
  sell_sheep  | "Sell sheep"  | 45
  buy_sheep   | "Buy sheep"   | 99
  sell_goats  | "Sell goats"  | 27
  buy_goats   | "Buy goats"   | 99
  pens        | "Build pens"  | 99
}

type Small = Int where 0 <= it <= 9
type Keys = number(Small) | near_limit(Small) | negative(Small) | fraction(Small) | letter | nothing
type Step = enter(Box, Keys) | more(Box) | fewer(Box) | enough_hay | move_on

fn Keys.text(self, box: Box) -> Text {
  match self {
    :number(count) => "{count}"
    :near_limit(offset) => "{box.limit - 4 + offset}"
    :negative(count) => "-{count + 1}"
    :fraction(count) => "{count}.5"
    :letter => "2o"
    :nothing => ""
  }
}

// What a player would take a field to say, or none if that isn't allowed.
fn count_in(tab: BrowserTab, box: Box) -> Count? {
  text = tab.value(box.label)
  count = if text == "" { 0 } else { try text.bytes.parse_digits(10) }
  if count <= box.limit { count } else { none }
}

fn trade_in(tab: BrowserTab) -> Trade? {
  Trade {
    sell: Stock {
      horses: try count_in(tab, :sell_horses),
      sheep: try count_in(tab, :sell_sheep),
      goats: try count_in(tab, :sell_goats),
    },
    buy: Stock {
      horses: try count_in(tab, :buy_horses),
      sheep: try count_in(tab, :buy_sheep),
      goats: try count_in(tab, :buy_goats),
    },
    pens: try count_in(tab, :pens),
  }
}

// Checks the rest of the page against the fields, and gives their trade if a winter can start with
// it.
fn shown_trade(tab: BrowserTab) -> Trade? {
  balance = text_of(tab, ".balance")
  for box in Box.all {
    expect balance.contains("“{box.label}” takes a whole number from 0 to {box.limit}.")
      == (count_in(tab, box) is none)
  }

  trade = trade_in(tab)
  if trade is some(it) and it.income() != it.spending() {
    expect balance.contains(" {(it.income() - it.spending()).abs()} silver ")
  }

  game = Saga { seed: icy_start, moves: [:set_out(:larch)] }.game()
  if trade is some(it) and forecast_for(game, :cliffs, it) is some(forecast) {
    expect tab.texts(css(".losses dd")) == Winter.all.map(winter => "{forecast.loss(winter)}")
    expect tab.is_enabled("Winter at Red Cliffs")
    return trade
  }

  expect tab.count(css(".losses")) == 0 and tab.is_disabled(css(".onward"))
  none
}

test "a winter starts only with the trade that the fields, silver and forecast all showed" (
  steps: List<Step>,
) {
  set_time_limit(2m)
  tab = open_fair()
  for step in steps[..min(steps.size, 8)] {
    var entries = Box.all.map(box => tab.value(box.label))
    match step {
      :enter(box, keys) => {
        entries[Int(box)] = keys.text(box)
        tab.type(box.label, keys.text(box))
      }
      :more(box) | :fewer(box) => {
        (word, change) = if step is :more(_) { ("more", 1) } else { ("fewer", -1) }
        if tab.is_disabled("{box.label}: {word}") { continue }
        count = count_in(tab, box) else panic("a button would replace what was typed")
        entries[Int(box)] = "{count + change}"
        tab.click("{box.label}: {word}")
      }
      :enough_hay => {
        if tab.is_disabled("Sell enough for hay") { continue }
        expect trade_in(tab) is not none
        tab.click("Sell enough for hay")
        entries = Box.all.map(box => tab.value(box.label))
      }
      :move_on => tab.focus("Camp at Red Cliffs")
    }

    // Nothing that's typed is ever cut or put back.
    expect Box.all.map(box => tab.value(box.label)) == entries
    _ = shown_trade(tab)
  }

  if shown_trade(tab) is some(trade) {
    tab.click("Winter at Red Cliffs")
    expect has_wintered_with(tab, trade)
  }
}

test "a tab that's behind doesn't start a winter whose forecast it never showed" {
  tab = open_fair()
  tab.type("Sell sheep", "20")
  next_autumn = Saga { seed: icy_start, moves: out_of_the_ice + [:set_out(:larch)] }
  save_unheard(tab, next_autumn)

  tab.click("Winter at Red Cliffs")
  expect saved_text(tab) == save_of(next_autumn)
  expect tab.is_visible("The game has moved on in another tab.") and tab.value("Sell sheep") == "0"
}
