// Puts saved notes in a tab's browser, which is much quicker than making each move.
import json { Json }
import test_tabs { BrowserTab, open_blank_tab }
import ./fixtures { listing, relic_at }
import ./rules/notebook { Notebook }

// It stands in for a Shelf, whose notebooks only a move can change. What's none is left out.
pub data Save {
  notebooks: Map<Text, Notebook>? = none,
  last_played: Int? = none,
  last_quarried: Int? = none,
}

pub Save is Json

// Each notebook comes with its stone's number.
pub fn save_of(notebooks: [(Int, Notebook)]) -> Save {
  Save {
    notebooks: Map.of(notebooks, ((number, notes)) => (relic_at(number).stone.letters, notes)),
  }
}

pub fn saved_text(tab: BrowserTab) -> Text? { tab.stored(:local, "shelf") }

// An open page takes it for another tab's save. A frozen one wouldn't hear of that.
pub fn plant_text(tab: BrowserTab, text: Str?, is_heard: Bool = true) {
  tab.store(:local, "shelf", text, is_heard: is_heard)
}

pub fn plant(tab: BrowserTab, save: Save, is_heard: Bool = true) {
  plant_text(tab, json.encode(save), is_heard: is_heard)
}

pub fn plant_notes(tab: BrowserTab, number: Int, notes: Notebook, is_heard: Bool = true) {
  plant(tab, save_of([(number, notes)]), is_heard: is_heard)
}

pub fn open_doorstep_with(notes: Notebook) -> BrowserTab {
  tab = open_blank_tab()
  plant_notes(tab, 1, notes)
  tab.visit("/")
  tab
}

pub fn open_doorstep_listing(words: [Text]) -> BrowserTab { open_doorstep_with(listing(words)) }
