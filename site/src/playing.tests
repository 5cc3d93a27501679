// What the page tests share.
import json
import test_tabs { BrowserTab, TabStorageArea, css, open_tab }
import ./rules/openings { icy_start }
import ./rules/saga { Move, Saga }
import ./rules/weather { Seed }

pub const save_key = "wealth-on-the-hoof"

pub fn save_of(saga: Saga) -> Text { "\{\"saga\":{json.encode(saga)}}" }

// Earlier releases saved in `:local`.
pub fn open_save(text: Str, area: TabStorageArea = :unsent) -> BrowserTab {
  tab = open_tab("/")
  tab.store(area, save_key, text, is_heard: false)
  tab.reload()
  tab
}

pub fn open_saga(saga: Saga) -> BrowserTab { open_save(save_of(saga)) }

pub fn open_game(moves: List<Move> = [], seed: Seed = icy_start) -> BrowserTab {
  open_saga(Saga { seed, moves })
}

// Saves a game as another tab would, without this one hearing of it.
pub fn save_unheard(tab: BrowserTab, saga: Saga) {
  tab.store(:unsent, save_key, save_of(saga), is_heard: false)
}

pub fn saved_text(tab: BrowserTab) -> Text? { tab.stored(:unsent, save_key) }

pub fn text_of(tab: BrowserTab, selector: Str) -> Text { tab.texts(css(selector)).join(" | ") }

pub fn fortune(tab: BrowserTab) -> Text { text_of(tab, ".fortune strong") }

pub fn summer_at(tab: BrowserTab, valley: Str) {
  tab.click("Camp at {valley}")
  tab.click("Summer at {valley}")
}

pub fn winter_at(tab: BrowserTab, valley: Str) {
  tab.click("Camp at {valley}")
  tab.click("Winter at {valley}")
}
