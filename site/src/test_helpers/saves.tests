// Reads and writes the game's save behind the page's back. The page takes a write for another
// tab's, unless `is_heard` is false, when it misses it as a frozen tab would.
import json
import test_tabs { BrowserTab }
import ../rules/logbook { Logbook }

const save_key = "logbook"

pub fn stored_text(tab: BrowserTab) -> Text? { tab.stored(:local, save_key) }

// Storing none removes the save.
pub fn store_text(tab: BrowserTab, text: Str?, is_heard: Bool = true) {
  tab.store(:local, save_key, text, is_heard: is_heard)
}

pub fn store_save(tab: BrowserTab, book: Logbook, is_heard: Bool = true) {
  store_text(tab, json.encode(book), is_heard: is_heard)
}
