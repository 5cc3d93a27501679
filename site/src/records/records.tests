import test_tabs { css }
import ../playing { open_game, text_of }
import ../rules/openings { generous_spring, idle_years, into_the_ice }

with test_tabs

// The family takes 52 into the ice and keeps 18. Its 40 with Oyuna lose nothing, and gain 6,
// which she sends home.
const first_year = generous_spring + into_the_ice

// The cousin sells 7 sheep and 4 goats for hay, and the ice leaves him 4 horses, 16 sheep and 7
// goats. With their young, those are worth 46.
const first_column = "Year 1: 24 at home, 40 away, 34 lost. Your cousin had 46."

test "the chart draws each year to scale" {
  tab = open_game(first_year)
  expect tab.attribute(css(".column"), "aria-label") == first_column
  expect text_of(tab, ".axis span") == "200 | 100 | 0"
  for (part, height) in [("at-home", "12%"), ("away", "20%"), ("lost", "17%")] {
    expect (tab.attribute(css(".column .{part}"), "style") else "").contains("height: {height}")
  }

  expect tab.attribute(css("polyline.cousin"), "points") == "1,154"
}

test "a past winter can be seen on the map, where nothing can then be chosen" {
  tab = open_game(first_year)
  tab.click(first_column)
  expect text_of(tab, ".recalling span") == "Winter 1, the Year of the Dragon, in Naran's time"
  expect text_of(tab, ".tag text") == "18 | 40"
    and text_of(tab, ".valley.iron .valley-name") == "Red Cliffs"
  expect not tab.is_visible("Camp at Crane Lake") and not tab.is_visible("Visit Bold")

  tab.click("Back to the present")
  expect text_of(tab, ".tag text") == "24 | 40"
  expect tab.is_visible("Camp at Crane Lake") and tab.is_visible("Visit Bold")
}

test "pressing a year again, or choosing a pasture, brings the map back to the present" {
  tab = open_game(idle_years(3, :lake))
  tab.click(css(".column:nth-child(2)"))
  expect text_of(tab, ".recalling span").starts_with("Winter 2,")
  tab.click(css(".column:nth-child(2)"))
  expect tab.count(css(".recalling")) == 0

  tab.click(css(".column:nth-child(1)"))
  expect text_of(tab, ".recalling span").starts_with("Winter 1,")
  tab.click(css(".camps [data-valley=larch]"))
  expect tab.count(css(".recalling")) == 0 and tab.is_enabled("Summer at Larch Vale")
}

test "the herd book gives every herd's owner and keeper" {
  tab = open_game(generous_spring)
  tab.click("Herd book")
  cells = tab.texts(css("tbody td"))
  expect cells.size == 8 * 7
  expect cells[..7] == ["You", "You", "Red Cliffs", "6", "20", "10", "all"]
  expect cells[7..14] == ["You", "Oyuna", "Salt Wells", "2", "30", "0", "half"]
  expect cells[35..42] == ["Saran", "Saran", "Two Rivers", "8", "70", "40", "all"]
}

test "the chronicle lists the years, or says that there are none" {
  tab = open_game(first_year)
  tab.click("Chronicle")
  expect text_of(tab, "tbody td") == "1 | Larch Vale | Red Cliffs | Iron dzud | 34 | 6 | 64 | 46"

  fresh = open_game()
  fresh.click("Chronicle")
  expect fresh.is_visible("No year has passed yet.")
}

test "the chronicle has the latest year first, and can be sorted by what was lost" {
  tab = open_game(idle_years(3, :lake))
  tab.click("Chronicle")
  expect text_of(tab, "tbody td:nth-child(1)") == "3 | 2 | 1"
  expect text_of(tab, "tbody td:nth-child(5)") == "2 | 10 | 8"

  for years in ["3 | 1 | 2", "2 | 1 | 3"] {
    tab.click("Lost")
    expect text_of(tab, "tbody td:nth-child(1)") == years
  }
}
