import test_tabs { BrowserTab, css, open_tab, wait }
import ./playing { fortune, open_game, open_saga, save_key, save_of, summer_at, text_of, winter_at }
import ./rules/openings { icy_start, idle_years }
import ./rules/players { after_plain_years, played }
import ./rules/saga { Saga }
import ./rules/stock { Stock }
import ./rules/weather { sky_of }

with test_tabs

test "the map shows the family's first herd, a figure for each ten sheep's worth" {
  tab = open_tab("/")
  expect tab.count(css(".figure .ours.horse")) == 4
  expect tab.count(css(".figure .ours.sheep")) == 5
  expect tab.count(css(".figure .ours.goat")) == 3
}

test "a game begins on the steppe that's asked for, and not without one" {
  tab = open_tab("/")
  for entry in ["", "0", "100000", "abc"] {
    tab.type(css("input"), entry)
    expect tab.is_disabled("Choose a number from 1 to 99999")
  }

  tab.type(css("input"), "14")
  tab.click("Begin")
  expect text_of(tab, ".year") == "Year 1 of 18 · Naran's time" and fortune(tab) == "120"
  expect tab.texts(css(".outlook"))[..2] == ["Rainy · grass for 487", "Dry · grass for 201"]
}

test "the pastures within reach are offered, each with the fat that it would give" {
  tab = open_game()
  expect tab.is_disabled("Choose a summer pasture")
  expect tab.is_visible("Camp at Two Rivers") and not tab.is_visible("Camp at Eagle Pass")

  // At Red Cliffs there's grass for 201 of 230, and at Two Rivers for 360 of 250.
  expect tab.texts(css(".camps small"))
    == ["Fat herd, 100%", "Lean herd, 33%", "Fat herd, 100%", "Fat herd, 100%"]
  tab.click(css(".camps [data-valley=lake]"))
  expect tab.attribute("Camp at Crane Lake", "aria-pressed") == "true"
  tab.click("Camp at Red Cliffs")
  expect text_of(tab, ".prospect") == "The herd will reach 33% of its best fat."
}

test "a later spring's pastures run from starved to fat" {
  tab = open_game(idle_years(1, :lake), seed: 1)
  expect tab.texts(css(".camps strong"))
    == ["Larch Vale", "Red Cliffs", "Crane Lake", "Two Rivers", "Eagle Pass"]
  expect tab.texts(css(".camps small")) == [
    "Starved herd, 0%", "Lean herd, 30%", "Fat herd, 100%", "Sturdy herd, 67%", "Sturdy herd, 71%",
  ]
}

test "an unprepared family loses most of its herd to the ice" {
  tab = open_game()
  summer_at(tab, "Larch Vale")
  expect fortune(tab) == "112" and tab.is_disabled("Choose a winter camp")
  expect text_of(tab, ".camps small")
    == "Uneasy signs · grazed | Ominous signs · 1 pen | Good signs"
  expect text_of(tab, ".steppe .pens text") == "1 pen"
    and tab.count(css("[data-valley=cliffs] .pens")) == 1
  expect text_of(tab, ".valley[data-valley=cliffs] .outlook") == "Ominous signs"

  winter_at(tab, "Red Cliffs")
  expect text_of(tab, "#season-title") == "Iron dzud at Red Cliffs"
  expect text_of(tab, ".reckoning") == "Your fortune goes from 112 to 28."
  expect text_of(tab, ".tolls.ours small") == "Lost 4 horses, 40 sheep and 24 goats"
  expect (tab.attribute(css(".tolls.ours .survivors span"), "style") else "").contains("width: 25%")
  storm = sky_of(icy_start, 1).storm
  expect ["cx", "cy"].map(it => tab.attribute(css("circle.storm"), it) else "")
    == ["{storm.x}", "{storm.y}"]
  expect text_of(tab, ".tolls.theirs strong") == "Tuya's own"
  expect tab.count(css(".figure.lost .ours")) == 8
  expect text_of(tab, ".valley.iron .valley-name") == "Red Cliffs"

  tab.click("Wait for the thaw")
  expect text_of(tab, "#season-title") == "Year of the Snake"
    and tab.is_focused(css("#season-title"))
}

test "a first year on steppe 14 goes as README.md shows" {
  tab = open_game()
  summer_at(tab, "Larch Vale")
  tab.click("Camp at Crane Lake")
  tab.type("Sell sheep", "20")
  tab.type("Buy horses", "1")
  tab.type("Buy goats", "2")
  tab.type("Build pens", "1")
  expect text_of(tab, ".balance") == "The 120 silver that's left buys hay for 40, at 3 each."
  expect text_of(tab, ".stake") == "Of your 99 sheep's worth at Crane Lake, you'd lose:"
  expect text_of(tab, ".losses dd") == "0 | 3 | 18 | 57"

  tab.click("Winter at Crane Lake")
  expect text_of(tab, ".tolls.ours small") == "Lost 1 sheep and 2 goats"
  expect text_of(tab, ".reckoning") == "Your fortune goes from 99 to 96."
  expect text_of(tab, "[data-valley=lake] .pens text") == "1 pen"
}

test "a double click doesn't skip the winter" {
  tab = open_game([:set_out(:larch)])
  tab.click("Camp at Red Cliffs")
  tab.double_click("Winter at Red Cliffs")
  expect tab.is_visible("Wait for the thaw")
}

test "a game outlasts a reload, and a second tab follows it" {
  tab = open_game()
  other = open_tab("/")
  other.click("Camp at Two Rivers")
  summer_at(tab, "Larch Vale")
  tab.reload()
  expect fortune(tab) == "112"
  expect other.is_disabled("Choose a winter camp")
}

test "a tab that hasn't heard of a saved game doesn't begin another in its place" {
  tab = open_tab("/")
  saved = save_of(Saga { seed: 3, moves: [:set_out(:larch)] })
  tab.store(each(:local, :unsent), save_key, saved, is_heard: false)
  tab.click("Begin")
  expect tab.is_disabled("Choose a winter camp")
}

test "starting over asks first" {
  tab = open_game([:set_out(:larch)])
  tab.click("New game")
  tab.press("escape")
  expect fortune(tab) == "112"
  tab.click("New game")
  tab.click("Start over")
  tab.click("Begin")
  expect fortune(tab) == "120"
}

test "the guide gives the terms that the neighbors really ask" {
  tab = open_tab("/")
  tab.click("How to play")
  expect tab.texts(css(".standings li")) == [
    "Stranger, from 0 goodwill: keeps 40, for a third of the young, or half if far.",
    "Friend, from 25 goodwill: keeps 60, for a quarter of the young, or a third if far.",
    "Sworn, from 60 goodwill: keeps 80, for a sixth of the young, or a quarter if far.",
  ]
  expect text_of(tab, ".pleas")
    == "A neighbor who has less than 70 may plead for 6 to 20 sheep's worth. Each gift lowers the plea, and counts double as far as it's still asked for. The plea ends when it's met, or when their own herd reaches 70. Setting out before that costs 15 goodwill, times the part that's unmet, rounded up."
  tab.click("Back to the herds")
  expect tab.count(css(".standings")) == 0
}

test "the guide explains the name, and what keepers send home" {
  tab = open_tab("/")
  tab.click("How to play")
  expect text_of(tab, ".naming")
    .starts_with("Word travels. Your name starts at 0, and stays from −60 to 60.")
  expect text_of(tab, ".reputes strong")
    == "Tight-fisted, at −20 or less: | Fair, in between: | Open-handed, at 20 or more:"
  expect text_of(tab, ".overflow").contains("sends the rest home")
}

test "the guide tells of the button for a top-up" {
  tab = open_tab("/")
  tab.click("How to play")
  expect text_of(tab, ".top-up")
    .contains("“Send the extra to your keepers” places what it's worth over 150")
}

test "every season fits a phone" {
  tab = open_saga(played(:neighborly, 4, until: 10))
  tab.resize(360, 740)
  for _ in 0..2 {
    expect not tab.overflows_horizontally(css("html"))
      and not tab.overflows_horizontally(css(".panel-body"))
    tab.click(css(".camps [data-valley=cliffs]"))
    tab.click(css(".onward"))
    wait(1s)
  }

  tab.click("Chronicle")
  expect tab.is_visible("Wait for the thaw") and not tab.overflows_horizontally(css("html"))
}

// How many pixels of nothing the wheel can reach, below the records and the season's panel. It
// scrolls to find out, since whatever sticks out of the page's box lengthens the page too.
fn blank_at_foot(tab: BrowserTab, width: Int, height: Int) -> F64 {
  tab.resize(width, height)
  tab.scroll_by(css(".records"), 0.0, -9000.0)
  wait(1s)
  boxes = [".records", ".panel"].map(it => tab.bounding_box(css(it)))
  lowest = boxes.map(box => box.y + box.height).max() else panic("there are two")

  tab.scroll_by(css("h1"), 0.0, 9000.0)
  wait(1s)
  scrolled = -tab.bounding_box(css("html")).y
  if scrolled == 0.0 { 0.0 } else { scrolled + F64(height) - lowest }
}

test "the page ends just below the chart, in a spring and at the ending" {
  set_time_limit(2m)
  (width, height) = each((1366, 768), (1440, 1000))
  tab = open_saga(played(:neighborly, 4, until: each(1, 99)))
  expect blank_at_foot(tab, width, height) <= 40.0
}

test "no season, record or window leaves the page running on into nothing" {
  set_time_limit(2m)

  // This spring's panel has far more than fits, since the family is in need and has animals away.
  placed = Saga { seed: icy_start, moves: [:agree(:oyuna, Stock { sheep: 40 }, :half)] }
  spring = after_plain_years(placed, 1)
  tab = match each("spring", "autumn", "winter", "ending") {
    "spring" => open_saga(spring)
    "autumn" => open_game(spring.moves[..2].list())
    "winter" => open_game(spring.moves[..3].list())
    else => open_saga(played(:neighborly, 4))
  }

  for record in ["Fortune", "Herd book", "Chronicle"] {
    tab.click(record)
    for (width, height) in [(1366, 768), (1920, 1080), (920, 500), (1000, 1200), (390, 800)] {
      expect blank_at_foot(tab, width, height) <= 40.0
    }
  }
}

test "pressing things at random breaks nothing" {
  set_time_limit(2m)
  open_saga(played(:neighborly, 4, until: 10)).run_random_steps(120)
}
