// Opens the page for the page tests, and reads back the design that it has stored.
import json
import test_tabs { BrowserTab, open_blank_tab }
import ./design { Design }
import ./reef { Reef }

// With reduced motion, the page opens with the border finished and the pigs at rest.
pub fn open_still_tab() -> BrowserTab {
  tab = open_blank_tab()
  tab.set_reduced_motion(true)
  tab.visit("/")
  tab
}

// Opens the page in a browser that has this text as its design. Each browser has its own storage.
pub fn open_stored(text: Str, browser: Str = "tab") -> BrowserTab {
  tab = open_blank_tab(browser: browser)
  tab.store(:local, "design", text)
  tab.visit("/")
  tab
}

pub fn open_design(design: Design, browser: Str = "tab") -> BrowserTab {
  open_stored(json.encode(design), browser: browser)
}

pub fn open_finished(design: Design) -> BrowserTab {
  tab = open_design(design)
  tab.click("Finish painting")
  tab
}

pub fn stored_text(tab: BrowserTab) -> Text {
  tab.stored(:local, "design") else panic("no design is stored")
}

// Nothing is stored until the first change to the example.
pub fn stored_design(tab: BrowserTab) -> Design {
  json.decode<Design>(tab.stored(:local, "design") else return Design.example())
}

pub fn stored_reef(tab: BrowserTab) -> Reef { stored_design(tab).reef }
