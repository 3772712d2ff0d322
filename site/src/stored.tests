// What the page tests put in the browser's storage, and read back from it.
import json
import test_tabs { BrowserTab }
import ./rules/grid { Letter, Print }
import ./rules/keeping { Kept }

// These are spelled out, and not imported, so that the tests fail if the game renames one.
const page_key = "cat-helps-write.page"
const results_key = "cat-helps-write.best"
const earlier_results_key = "cat-helps-write.records"

pub fn has_stored_page(tab: BrowserTab) -> Bool { tab.stored(:unsent, page_key) is not none }

pub fn stored_page(tab: BrowserTab) -> Text {
  tab.stored(:unsent, page_key) else panic("no page is kept")
}

pub fn store_page(tab: BrowserTab, text: Text?, is_heard: Bool = true) {
  tab.store(:unsent, page_key, text, is_heard: is_heard)
}

// Lines and squares are counted from 1.
pub fn print_at(letter: Letter, line: Int, square: Int) -> Print {
  Print { square: 18 * (line - 1) + square - 1, letter }
}

// A Lauds that has these prints, and no writing yet.
pub fn page_with(prints: [Print], message: Str? = none, is_own: Bool = false) -> Kept {
  Kept {
    folio: :lauds,
    written: [],
    quill: 0,
    typed: "",
    prints,
    cheeses: 3,
    paid_line: none,
    message: message.map(text => text.words().list().map(word => "{word}")),
    is_own,
  }
}

// Opens the game again, as if this page had been left on the desk long ago.
pub fn come_back_to(tab: BrowserTab, page: Kept) {
  store_page(tab, `{"changed_at":"2020-01-01T00:00:00Z","page":` + json.encode(page) + "}")
  tab.reload()
}

pub fn store_results(tab: BrowserTab, text: Text?, is_heard: Bool = true) {
  tab.store(:unsent, results_key, text, is_heard: is_heard)
}

// Earlier releases kept best results in another place, which the game still reads.
pub fn store_earlier_release_results(tab: BrowserTab, text: Str) {
  tab.store(:local, earlier_results_key, text)
}

pub fn has_stored_results(tab: BrowserTab) -> Bool {
  tab.stored(:unsent, results_key) is not none
    or tab.stored(:local, earlier_results_key) is not none
}
