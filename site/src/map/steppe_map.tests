import test_tabs { css }
import ../playing { open_game }
import ../rules/saga { Move }

with test_tabs

test "the chosen valley shows the focus until it moves on, and stays chosen" {
  tab = open_game()
  tab.press_in("Camp at Red Cliffs", "enter")
  expect tab.is_visible(css("[data-valley=cliffs] .focus-ring"))
  expect tab.attribute("Camp at Red Cliffs", "aria-pressed") == "true"

  tab.press("tab")
  expect tab.is_visible(css("[data-valley=lake] .focus-ring"))
  expect not tab.is_visible(css("[data-valley=cliffs] .focus-ring"))
  expect tab.attribute("Camp at Red Cliffs", "aria-pressed") == "true"
}

test "in spring and autumn, just the focused valley has the mark, whichever one is chosen" {
  set_time_limit(2m)
  tab = open_game(each(List<Move>(), [:set_out(:rivers)], [:set_out(:lake)]))

  valleys = Valley.all.filter(it => tab.count(css("[data-valley={it.name}] .target")) == 1)
  expect valleys.size >= 4
  for chosen in valleys {
    tab.press_in("Camp at {chosen.title}", "space")
    for focused in valleys {
      tab.press_in("Camp at {focused.title}", "shift")
      expect valleys.filter(it => tab.is_visible(css("[data-valley={it.name}] .focus-ring")))
        == [focused]
      expect valleys.filter(it => tab.attribute("Camp at {it.title}", "aria-pressed") == "true")
        == [chosen]
    }
  }
}
