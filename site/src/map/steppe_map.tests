import test_tabs { css }
import ../playing { open_game }

with test_tabs

test "the chosen valley shows the focus until it moves on, and stays chosen" {
  tab = open_game()
  tab.press_in("Camp at Red Cliffs", "enter")
  expect tab.is_visible(css("[data-valley=cliffs] .focus-ring"))
  expect tab.attribute("Camp at Red Cliffs", "aria-pressed") == "true"

  tab.press("tab")
  expect tab.is_visible(css("[data-valley=lake] .focus-ring"))
  expect not tab.is_visible(css("[data-valley=cliffs] .focus-ring"))
  expect tab.attribute("Camp at Red Cliffs", "aria-pressed") == "true"
}
