import json
import test_tabs { BrowserTab, css, open_blank_tab, open_tab, wait }
import ./boards { in_mm }
import ./coasts { Coast }
import ./design { Design }
import ./designs { example_on }
import ./drawn { drawn_reach, number_in, stripe_path }
import ./gestures { Step, begin_causeway, in_view, perform, point_at }
import ./reef { Cell }
import ./tabs { open_design, open_still_tab, stored_design, stored_reef, stored_text }

with test_tabs

// How much higher a cell of the stored reef is than it was at first.
fn rise(tab: BrowserTab, column: Int, row: Int) -> Int {
  cell = Cell { column, row }
  stored_reef(tab).height(cell) - Coast.sandbar.reef().height(cell)
}

test "a causeway takes the piglets to the sandbar, and is one step to undo" {
  set_time_limit(120s)
  tab = open_still_tab()
  before = stripe_path(tab, :runt)
  begin_causeway(tab)
  expect drawn_reach(tab, :runt) > 1400
  tab.pointer_up()
  tab.click("Undo")
  expect stripe_path(tab, :runt) == before and tab.is_disabled("Undo")
  tab.click("Redo")
  tab.reload()
  expect drawn_reach(tab, :runt) > 1400
}

test "digging happens under the pointer, for as long as it's held" {
  tab = open_still_tab()
  tab.click("Dig")
  point_at(tab, 5.25, 6.25)
  tab.pointer_down()
  wait(500ms)
  tab.pointer_up()
  depth = rise(tab, 10, 12)
  expect depth <= -180 and depth < min(rise(tab, 8, 12), rise(tab, 12, 12))
  expect depth < min(rise(tab, 10, 10), rise(tab, 10, 14)) and rise(tab, 20, 12) == 0
  after = stripe_path(tab, :runt)
  point_at(tab, 12.0, 5.0)
  wait(500ms)
  expect stripe_path(tab, :runt) == after
}

test "Escape or Undo drops a stroke that's under way" {
  tab = open_still_tab()
  before = stripe_path(tab, :runt)
  begin_causeway(tab)
  tab.press(each("escape", "ctrl+z"))
  point_at(tab, 12.0, 6.0)
  tab.pointer_up()
  expect stripe_path(tab, :runt) == before and tab.is_disabled("Undo")
}

test "leaving the window ends a stroke and keeps it, though the button is still down" {
  set_time_limit(120s)
  tab = open_still_tab()
  begin_causeway(tab)
  tab.hide()
  (kept, sand) = (stored_reef(tab), tab.attribute(css("#sand"), "d"))
  expect kept != Coast.sandbar.reef()
  tab.show()
  wait(1s)
  point_at(tab, 3.0, 5.0)
  expect tab.attribute(css("#sand"), "d") == sand
  tab.pointer_up()
  expect stored_reef(tab) == kept
  tab.click("Undo")
  expect stored_reef(tab) == Coast.sandbar.reef()
  expect tab.is_disabled("Undo") and tab.is_enabled("Mine")
}

test "a second finger neither draws nor ends the first one's stroke" {
  tab = open_blank_tab()
  tab.add_touch_screen()
  tab.visit("/")
  (left, y) = in_view(2.0, 10.0)
  (right, _) = in_view(15.0, 10.0)
  tab.finger_down(css("#sandbox"), left, y)
  tab.finger_down(css("#sandbox"), right, y, finger: 2)
  tab.finger_move(css("#sandbox"), right + 200.0, y, finger: 2)
  tab.finger_up(finger: 2)
  expect rise(tab, 4, 20) == 0
  tab.finger_up()
  expect rise(tab, 4, 20) > 0 and rise(tab, 30, 20) == 0

  before = tab.attribute(css("#shallows-yearling"), "d")
  tab.finger_down(css("#sandbox"), right, y)
  tab.cancel_touch()
  expect tab.attribute(css("#shallows-yearling"), "d") == before
}

test "the keyboard molds too" {
  tab = open_still_tab()
  tab.focus(css("#sandbox"))
  for key in ["left", "left", "left", "left", "up", "space"] { tab.press(key) }
  expect rise(tab, 16, 23) == 59 and rise(tab, 24, 21) == 0
  tab.press("ctrl+z")
  expect rise(tab, 16, 23) == 0
  tab.press("ctrl+shift+z")
  expect rise(tab, 16, 23) == 59
}

test "the right button, Ctrl+Space and Alt+Space don't mold" {
  tab = open_still_tab()
  point_at(tab, 12.0, 10.0)
  tab.right_click(css("#sandbox"))
  for key in ["ctrl+space", "alt+space"] { tab.press_in(css("#sandbox"), key) }
  expect stored_reef(tab) == Coast.sandbar.reef() and tab.is_disabled("Undo")
}

// In centimeters, along the shore and out from it.
fn cursor(tab: BrowserTab) -> (F64, F64) {
  (number_in(tab, "#sandbox .cursor", "cx"), -number_in(tab, "#sandbox .cursor", "cy"))
}

test "the arrows take the cursor round the stretch, and stop at the shore and the sea's edge" {
  set_time_limit(120s)
  tab = open_still_tab()
  tab.focus(css("#sandbox"))
  expect cursor(tab) == (1200.0, 1050.0)
  for (key, presses, place) in [
    ("right", 23, (1100.0, 1050.0)),
    ("right", 1, (1200.0, 1050.0)),
    ("up", 30, (1200.0, 2100.0)),
    ("down", 30, (1200.0, 0.0)),
  ] {
    for _ in 0..presses { tab.press(key) }
    expect cursor(tab) == place
  }

  expect stored_reef(tab) == Coast.sandbar.reef() and tab.is_disabled("Undo")
}

test "one Undo takes back a held Space" {
  tab = open_tab("/")
  tab.focus(css("#sandbox"))
  tab.key_down("space")
  tab.key_repeat("space")
  tab.key_up("space")
  expect rise(tab, 24, 21) == 118
  tab.click("Undo")
  expect rise(tab, 24, 21) == 0
}

test "each gesture that changes the reef is one step to undo" {
  set_time_limit(120s)
  gesture = each(Step.heap, :hold_space, :hold_enter, :causeway, :hold_pointer, :surprise)
  tab = open_still_tab()
  perform(tab, gesture)
  (after_one, first_reef) = (stored_text(tab), stored_reef(tab))
  perform(tab, gesture)
  expect stored_text(tab) != after_one
  tab.click("Undo")
  expect stored_text(tab) == after_one
  tab.click("Undo")
  mine = if gesture == :surprise { none } else { first_reef }
  expect stored_text(tab) == json.encode(Design { ..Design.example(), origin: :tried(mine) })
  expect tab.is_disabled("Undo")
}

test "choosing a reef twice is one step to undo, and leaves later words alone" {
  tab = open_still_tab()
  before = stripe_path(tab, :sow)
  tab.click("Spit")
  tab.click("Spit")
  tab.type("Name", "Oink")
  expect stripe_path(tab, :sow) != before
  tab.click("Undo")
  expect stripe_path(tab, :sow) == before and tab.value("Name") == "Oink"
}

test "Undo can't erase another tab's reef" {
  set_time_limit(120s)
  (first, second) = (open_still_tab(), open_still_tab())
  first.click("Spit")
  expect first.is_enabled("Undo")
  second.click("Surprise")
  expect first.is_disabled("Undo") and stripe_path(first, :sow) == stripe_path(second, :sow)
}

test "a first stroke that's under way can't erase another tab's reef" {
  set_time_limit(120s)
  (first, second) = (open_still_tab(), open_still_tab())
  begin_causeway(first)
  second.click("Spit")
  first.pointer_up()
  expect stored_reef(first) == Coast.spit.reef()
}

test "a molded reef can be brought back after another tab has moved the tide" {
  (first, second) = (open_tab("/"), open_tab("/"))
  first.press_in(css("#sandbox"), "space")
  first.click("Spit")
  second.type("Tide", "7")
  first.press("ctrl+z")
  expect rise(first, 24, 21) == 59
}

test "Undo and Redo last until another tab changes the reef itself" {
  set_time_limit(120s)
  (first, second) = (open_tab("/"), open_tab("/"))
  for choice in ["Spit", "Islets", "Undo"] { first.click(choice) }
  control = each("Name", "Tide", "Plank", "Barkcloth", "Slope")
  if control is "Name" | "Tide" { second.type(control, "7") } else { second.click(control) }
  expect stripe_path(first, :sow) == stripe_path(second, :sow)
  for button in ["Undo", "Redo"] { expect first.is_enabled(button) == (control != "Slope") }
}

test "on every board, the view lines up with a straight stretch of the sign's reef and trails" {
  tab = open_tab("/")
  tab.click("Islets")
  tab.type("Tide", "8")
  shapes = ["sand", "shallows-piglet", "stripe-sow", "stripe-runt"]
  on_shopfront = shapes.map(shape => tab.attribute(css("#sign #{shape}"), "d"))
  for board in ["Plank", "Square", "Tall", "Shopfront"] {
    tab.click(board)
    expect tab.attribute(css("#sandbox > g"), "transform") == "translate(1200 2000)"
    expect shapes.map(shape => tab.attribute(css("#sandbox #close-{shape}"), "d")) == on_shopfront
  }
}

test "the same drag gives the same reef, close view and cards on any board" {
  set_time_limit(240s)
  outcomes = [(1400, 900), (1180, 1080), (1181, 1080), (1080, 1180)].map(((width, height)) => {
    design = Design {
      ..example_on(in_mm(width, height), :bold),
      reef: Coast.islets.reef(),
      tide: 8,
    }

    tab = open_design(design, browser: "for {width}")
    point_at(tab, 3.0, 8.0)
    tab.pointer_down()
    point_at(tab, 6.0, 9.0)
    tab.pointer_up()
    reef = stored_reef(tab)
    expect reef != design.reef
    outcome = (reef, tab.attribute(css("#close-stripe-sow"), "d"), tab.texts(css(".family button")))
    tab.close()
    outcome
  })

  expect outcomes.all(outcome => outcome == outcomes[0])
}

test "on a phone, the whole sign and the whole close view are in sight during a drag" {
  set_time_limit(240s)
  (width, height) = each((390, 844), (844, 390))
  tab = open_still_tab()
  tab.resize(width, height)
  for board in ["Shopfront", "Tall"] {
    tab.click(board)
    tab.focus(css("#sandbox"))
    begin_causeway(tab)
    (sign, close) = (tab.bounding_box(css("#sign")), tab.bounding_box(css("#sandbox")))
    expect 0.0 <= sign.y and sign.y + sign.height <= close.y
    expect close.y + close.height <= F64(height)
    expect (close.width / close.height - 32.0 / 22.0).abs() < 0.01
    tab.pointer_up()
  }

  expect rise(tab, 24, 20) > 0
}
