import json
import test_tabs { BrowserTab, css }
import ./design { Design }
import ./drawn { open_still_tab }
import ./reef { Reef }

with test_tabs

fn stored_design(tab: BrowserTab) -> Design {
  stored = tab.stored(:local, "design") else return Design.example()
  json.decode<Design>(stored)
}

fn stored_reef(tab: BrowserTab) -> Reef { stored_design(tab).reef }

fn begin_drag(tab: BrowserTab, centimeters_along: F64) {
  tab.point_at(css("#sandbox"), centimeters_along, -800.0)
  tab.pointer_down()
  tab.point_at(css("#sandbox"), centimeters_along, -1000.0)
}

fn drag(tab: BrowserTab, centimeters_along: F64) {
  begin_drag(tab, centimeters_along)
  tab.pointer_up()
}

test "a molded reef outlasts a look at other reefs, and a reload" {
  set_time_limit(120s)
  tab = open_still_tab()
  drag(tab, 600.0)
  heaped = stored_reef(tab)
  for choice in ["Spit", "Surprise"] { tab.click(choice) }
  surprise = stored_reef(tab)
  tab.type("Tide", "40")
  tab.reload()
  tab.click("Mine")
  expect stored_reef(tab) == heaped and tab.value("Tide") == "40" and tab.is_disabled("Mine")
  tab.click("Undo")
  expect stored_reef(tab) == surprise and tab.is_disabled("Undo") and tab.is_enabled("Mine")
}
