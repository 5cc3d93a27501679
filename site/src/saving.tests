import json
import random
import test_tabs { BrowserTab, TabStorageArea, css, open_tab }
import ./playing {
  fortune, open_saga, open_save, save_of, saved_text, summer_at, text_of, winter_at,
}
import ./rules/market { Trade }
import ./rules/openings { icy_start, idle_years }
import ./rules/players { after_boarding, played }
import ./rules/stock { Stock }

with test_tabs

type Step = go_on | give | undo | start_over | reload | change_tabs

// Clicks in quick succession would move these tests to Chromium, where they take many minutes.
fn press(tab: BrowserTab, labels: [Str]) {
  for label in labels { tab.press_in(label, "enter") }
}

// Takes a step on the page if it's offered, and gives the game that there should then be.
fn take_step(tab: BrowserTab, step: Step, before: Saga?) -> Saga? {
  if step == :reload { tab.reload() }
  var saga = before else {
    if step != :go_on { return none }
    tab.type(css("input"), "{icy_start}")
    press(tab, ["Begin"])
    return Saga { seed: icy_start }
  }

  match (step, saga.game().season) {
    (:go_on, :spring) => {
      press(tab, ["Camp at Larch Vale", "Summer at Larch Vale"])
      saga.add(:set_out(:larch))
    }
    (:go_on, :autumn) => {
      press(tab, ["Camp at Crane Lake", "Winter at Crane Lake"])
      saga.add(:face_winter(:lake, Trade {}))
    }
    (:go_on, :winter) => {
      press(tab, ["Wait for the thaw"])
      saga.add(:thaw)
    }
    (:give, :spring) => {
      press(tab, ["Visit Dorj", "Give"])
      tab.type("For Dorj: sheep", "1")
      press(tab, ["Make the gift"])
      saga.add(:give(:dorj, Stock { sheep: 1 }))
    }
    (:undo, _) if saga.can_undo() => {
      press(tab, ["Undo"])
      saga.undo()
    }
    (:start_over, _) => {
      press(tab, ["New game", "Start over"])
      return none
    }
    else => {}
  }

  saga
}

fn shows(tab: BrowserTab, saga: Saga?) -> Bool {
  if saga is some(it) { fortune(tab) == "{it.game().fortune()}" } else { tab.is_visible("Begin") }
}

// `:unsent` is the one area that outlasts a crash, and test/crash.mjs checks that it does.
test "whatever either tab does is saved at once, where a crash can't take it" {
  set_time_limit(2m)
  var dice = random.new(each(0..20))
  var tab = open_tab("/"), other = open_tab("/")
  var saga: Saga? = none
  for _ in 0..16 {
    step = if saga is none { Step.go_on } else { Step.all[dice.below(Step.all.size)] }
    if step == :change_tabs { (tab, other) = (other, tab) }
    saga = take_step(tab, step, saga)
    expect shows(tab, saga) and shows(other, saga)
    expect tab.stored(:unsent, key) == json.encode(Save { saga })
  }
}

const old_game = Saga { seed: icy_start, moves: [:give(:dorj, Stock { sheep: 3 })] }

test "a game from an earlier release opens where it was, and goes on being saved" {
  tab = open_save(save_of(old_game), area: :local)
  expect fortune(tab) == "117" and saved_text(tab) is none

  saga = take_step(tab, each(:go_on, :give, :undo), old_game)
  expect saga != old_game and saved_text(tab) == json.encode(Save { saga })
  tab.reload()
  expect shows(tab, saga) and tab.stored(:local, key) == save_of(old_game)
}

test "a game from an earlier release doesn't come back after starting over" {
  tab = open_save(save_of(old_game), area: :local)
  if each(false, true) { summer_at(tab, "Larch Vale") }
  tab.click("New game")
  tab.click("Start over")
  tab.reload()
  tab.click("Begin")
  expect fortune(tab) == "120"
}

test "a tab that's behind doesn't bring back a game that another has ended" {
  tab = open_save(save_of(old_game), area: :local)
  tab.store(:unsent, key, "\{}", is_heard: false)
  tab.click("Undo")
  expect tab.is_visible("Begin") and saved_text(tab) == "\{}"
}

test "while storage is full the game goes on, and it's all saved once there's room" {
  tab = open_save(save_of(old_game), area: each(:local, :unsent))
  tab.set_storage_full(true)
  summer_at(tab, "Larch Vale")
  winter_at(tab, "Crane Lake")
  tab.set_storage_full(false)
  tab.click("Wait for the thaw")
  tab.reload()
  expect text_of(tab, ".year").starts_with("Year 2 ")
}

// The other tests write their saves with today's types, so this one is written out as text.
test "a save that was written by an earlier build opens, with every kind of move" {
  text = `{"saga":{"seed":14,"moves":[{"give":["saran",{"horses":0,"sheep":0,"goats":20}]},{"agree":["oyuna",{"horses":2,"sheep":30,"goats":0},"half"]},{"set_out":"larch"},{"face_winter":["cliffs",{"sell":{"horses":0,"sheep":0,"goats":0},"buy":{"horses":0,"sheep":0,"goats":0},"pens":0}]},"thaw",{"ask":"saran"},{"top_up":[["oyuna",{"horses":0,"sheep":1,"goats":0}]]},"board","give_up"]}}`
  tab = open_save(text, area: each(:local, :unsent))
  expect json.encode(read_save(text)) == text
  expect text_of(tab, ".year").starts_with("Year 2 ") and fortune(tab) == "89"
}

const warning = "There's a saved game that this version can't read. It's kept as it is, unless you agree to replace it."

// A game in year 3, with a move from some later release.
fn later_save() -> Text {
  save_of(Saga { seed: icy_start, moves: idle_years(2, :lake) })
    .replace("]}}", `,{"race":"dorj"}]}}`)
}

test "a save that can't be read is warned of, and is only replaced once the player agrees" {
  area = each(TabStorageArea.local, :unsent)
  text = each(
    later_save(),
    later_save().first_bytes(60),
    `{"version":2,"games":[{"seed":14}]}`,
    `{"saga":{"seed":-3}}`,
    "",
  )

  tab = open_save(text, area: area)
  expect tab.is_visible(warning)

  press(tab, ["Begin", "Cancel"])
  tab.reload()
  expect tab.is_visible(warning) and tab.stored(area, key) == text

  tab.type(css("input"), "7")
  press(tab, ["Begin", "Start over"])
  expect fortune(tab) == "120" and saved_text(tab) == save_of(Saga { seed: 7 })
  press(tab, ["New game", "Start over"])
  tab.reload()
  expect tab.is_visible("Begin") and not tab.is_visible(warning)
}

test "with no save there's no warning, and Begin doesn't ask" {
  tab = open_tab("/")
  expect not tab.is_visible(warning)
  tab.click("Begin")
  expect fortune(tab) == "120" and not tab.is_visible("Start over")
}

// All that changes a save, apart from agreeing to lose it.
type Press = begin | new_game | undo | set_out | reload

// The page may have been opened before the save was damaged, with a game or without, and may not
// have heard of it. An earlier release's game may still lie in its own place too.
test "nothing replaces a save that can't be read, until the player agrees" {
  set_time_limit(2m)
  area = each(TabStorageArea.local, :unsent)
  is_heard = each(false, true)
  (had_game, first) = each(
    (false, Press.begin),
    (true, Press.begin),
    (true, Press.new_game),
    (true, Press.undo),
    (true, Press.set_out),
  )
  tab = if had_game { open_save(save_of(old_game), area: :local) } else { open_tab("/") }
  tab.store(area, key, later_save(), is_heard: is_heard)

  for step in [first].list() + Press.all {
    match step {
      :begin if tab.is_visible("Begin") => press(tab, ["Begin"])
      :new_game if tab.is_visible("New game") => press(tab, ["New game"])
      :undo if tab.is_visible("Undo") => press(tab, ["Undo"])
      :set_out if tab.is_visible("Undo") =>
        press(tab, ["Camp at Larch Vale", "Summer at Larch Vale"])
      :reload => tab.reload()
      else => {}
    }

    if tab.is_visible("Cancel") { tab.press("escape") }
    expect tab.stored(area, key) == later_save()
  }

  tab.reload()
  expect tab.is_visible(warning)
  press(tab, ["Begin", "Start over"])
  tab.reload()
  expect fortune(tab) == "120"
}

test "agreeing to replace a save that can't be read doesn't erase a game that's been begun since" {
  tab = open_save(later_save())
  press(tab, ["Begin"])
  tab.store(:unsent, key, save_of(old_game), is_heard: each(false, true))
  press(tab, ["Start over"])
  expect fortune(tab) == "117" and saved_text(tab) == save_of(old_game)
}

test "while storage is full, a save that can't be read stays, and so does its warning" {
  tab = open_save(later_save())
  tab.set_storage_full(true)
  press(tab, ["Begin", "Start over"])
  expect tab.is_visible(warning) and saved_text(tab) == later_save()

  tab.set_storage_full(false)
  press(tab, ["Begin", "Start over"])
  tab.reload()
  expect fortune(tab) == "120"
}

test "a game stops, with the warning, once a later release has played on in another tab" {
  area = each(TabStorageArea.local, :unsent)
  is_heard = each(false, true)
  tab = open_save(save_of(old_game), area: area)
  press(tab, ["Visit Dorj", "Give"])
  tab.type("For Dorj: sheep", "1")
  tab.store(area, key, later_save(), is_heard: is_heard)
  if not is_heard { press(tab, ["Make the gift"]) }
  expect tab.is_visible(warning) and tab.count(css(".visit")) == 0
  expect tab.stored(area, key) == later_save()
}

test "the game that the page last read can be begun again in place of a save that can't be read" {
  tab = open_save(save_of(Saga { seed: icy_start }))
  tab.store(:unsent, key, later_save())
  tab.type(css("input"), "{icy_start}")
  press(tab, ["Begin", "Start over"])
  expect fortune(tab) == "120" and saved_text(tab) == save_of(Saga { seed: icy_start })
}

test "a game can be begun in place of a save that can't be read, if the page last read no game" {
  tab = open_save("\{}")
  tab.store(:unsent, key, later_save())
  tab.type(css("input"), "{icy_start}")
  press(tab, ["Begin", "Start over"])
  expect fortune(tab) == "120" and saved_text(tab) == save_of(Saga { seed: icy_start })
}

test "a save that answered a plea which is no longer made opens, and plays by today's rules" {
  // Counted double, this gift would have made a friend, who takes animals for a quarter.
  var saga = after_boarding(88)
  saga.moves.extend([
    :give(:dorj, Stock { sheep: 12 }),
    :agree(:dorj, Stock { sheep: 10 }, :quarter),
    :set_out(:larch),
  ])

  tab = open_saga(saga)
  expect tab.is_disabled("Choose a winter camp")
  tab.click("Visit Dorj")
  expect tab.has_text(css(".visit .note"), "Dorj keeps nothing of yours.")
  expect tab.texts(css(".dealings li > *"))[..3] == ["Year 5", "You gave them 12 sheep", "+12"]
}

test "a save whose sale is now too large still opens in the year that it had reached" {
  // With half of the young of Bold's animals, the family had 24 sheep to sell. Now it has 22.
  var saga = played(:neighborly, 159, until: 8)
  saga.moves.extend([:ask(:bold), :board, :set_out(:lake), :face_winter(:cliffs, Trade {}), :thaw])
  saga.moves.extend([
    :set_out(:larch),
    :face_winter(:cliffs, Trade { sell: Stock { sheep: 24 } }),
    :thaw,
  ])

  tab = open_saga(saga)
  expect text_of(tab, ".year") == "Year 10 of 18 · Batu's time"
  expect tab.is_disabled("Choose a summer pasture")
}
