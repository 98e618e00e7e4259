// Sets up and reads back the browser's storage, for the page tests to share.
import json
import test_tabs { BrowserTab, open_blank_tab }
import ./catalog { WallId }
import ./positions { after_hints }
import ./progress { Progress }

const key = "progress"

pub fn stored_text(tab: BrowserTab) -> Text? { tab.stored(:local, key) }

pub fn stored_progress(tab: BrowserTab) -> Progress {
  json.decode<Progress>(stored_text(tab) else panic("nothing is saved"))
}

// Saves as another tab would, or empties storage if `text` is none. A frozen page doesn't hear it.
pub fn store_text(tab: BrowserTab, text: Str?, is_heard: Bool = true) {
  tab.store(:local, key, text, is_heard: is_heard)
}

pub fn store_progress(tab: BrowserTab, progress: Progress, is_heard: Bool = true) {
  store_text(tab, json.encode(progress), is_heard: is_heard)
}

pub fn open_with_text(address: Str, text: Str?, browser: Str = "tab") -> BrowserTab {
  tab = open_blank_tab(browser: browser)
  store_text(tab, text)
  tab.visit(address)
  tab
}

pub fn open_with_progress(address: Str, progress: Progress) -> BrowserTab {
  open_with_text(address, json.encode(progress))
}

// Opens a wall with the work that following some hints leaves. That's saved as the page would save
// it, since each hint takes a while in a tab.
pub fn open_after_hints(wall_key: Str, hints: Int) -> BrowserTab {
  wall = WallId.from_key(wall_key) else panic("this names no wall")
  var progress = Progress {}
  progress.record(wall, after_hints(wall, hints).attempt, false)
  open_with_progress("/?wall={wall_key}", progress)
}

// A frozen page misses what the others save. Their moves are made here in a browser of their own,
// and the page's storage is then given what they left.
pub fn while_frozen(page: BrowserTab, address: Str, play: fn(BrowserTab)) {
  other = open_with_text(address, stored_text(page), browser: "elsewhere")
  play(other)
  store_text(page, stored_text(other), is_heard: false)
}
