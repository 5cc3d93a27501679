import json
import test_tabs { BrowserTab, css, open_tab }
import ./playing { fortune, icy_start, summer_at, winter_at }
import ./rules/stock { Stock }

with test_tabs

const key = "wealth-on-the-hoof"

type Step = go_on | give | undo | start_over | reload | change_tabs

// Takes a step on the page if it's offered, and gives the game that there should then be.
fn take_step(tab: BrowserTab, step: Step, before: Saga?) -> Saga? {
  if step == :reload { tab.reload() }
  var saga = before else {
    if step != :go_on { return none }
    tab.type(css("input"), "{icy_start}")
    tab.click("Begin")
    return Saga { seed: icy_start }
  }

  match (step, saga.game().season) {
    (:go_on, :spring) => {
      summer_at(tab, "Larch Vale")
      saga.add(:set_out(:larch))
    }
    (:go_on, :autumn) => {
      winter_at(tab, "Crane Lake")
      saga.add(:face_winter(:lake, Trade {}))
    }
    (:go_on, :winter) => {
      tab.click("Wait for the thaw")
      saga.add(:thaw)
    }
    (:give, :spring) => {
      tab.click("Visit Dorj")
      tab.click("Give")
      tab.type("For Dorj: sheep", "1")
      tab.click("Make the gift")
      saga.add(:give(:dorj, Stock { sheep: 1 }))
    }
    (:undo, _) if saga.can_undo() => {
      tab.click("Undo")
      saga.undo()
    }
    (:start_over, _) => {
      tab.click("New game")
      tab.click("Start over")
      return none
    }
    else => {}
  }

  saga
}

fn shows(tab: BrowserTab, saga: Saga?) -> Bool {
  if saga is some(it) { fortune(tab) == "{it.game().fortune()}" } else { tab.is_visible("Begin") }
}

// `:unsent` is the one area that outlasts a crash, and test/crash.mjs checks that it does.
test "whatever either tab does is saved at once, where a crash can't take it" (steps: List<Step>) {
  set_time_limit(2m)
  var tab = open_tab("/"), other = open_tab("/")
  var saga: Saga? = none
  for step in [Step.go_on].list() + steps[..min(steps.size, 8)].list() {
    if step == :change_tabs { (tab, other) = (other, tab) }
    saga = take_step(tab, step, saga)
    expect shows(tab, saga) and shows(other, saga)
    expect tab.stored(:unsent, key) == json.encode(Save { saga })
  }
}
