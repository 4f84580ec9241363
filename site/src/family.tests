import codec
import sha256
import test_tabs { BrowserTab, css, open_blank_tab, open_tab, wait }
import ./boards
import ./coasts { Coast }
import ./design { Design }
import ./designs { example_on, older_text }
import ./drawn { drawn_reach, lettered, saved_file, stripe_path }
import ./pigs { Pig }
import ./tabs { open_design, open_still_tab, open_stored, stored_design }

with test_tabs

test "each card gives its pig's chin, and how far out its stripe is drawn" {
  tab = open_still_tab()
  tab.type("Tide", each("26", "8"))
  for (pig, chin) in [(Pig.sow, 75), (Pig.yearling, 52), (Pig.piglet, 32), (Pig.runt, 20)] {
    tenths = (drawn_reach(tab, pig) + 5) / 10
    expect tab.texts(css("#card-{pig.name} .fact"))
      == ["Chin at {chin} cm", "Wades {tenths / 10}.{tenths % 10} m out"]
  }
}

test "the piglet's card cheers when she gains the sandbar" {
  tab = open_still_tab()
  expect not tab.is_visible(css("#card-piglet mark"))
  tab.type("Tide", "19")
  expect tab.is_visible(css("#card-piglet mark")) and not tab.is_visible(css("#card-runt mark"))
}

test "picking a pig shows its chin line, until it's picked again" {
  tab = open_still_tab()
  tab.click(css("#card-piglet"))
  expect tab.attribute(css("#sandbox .chin-line"), "href") == "#close-shallows-piglet"
  expect tab.attribute(css("#sandbox .chin-line"), "fill") == "none"
  expect tab.has_text(css("#sandbox-help"), "over Lupe’s chin")
  expect tab.count(css(`#sandbox use[href="#close-stripe-sow"]`)) == 0
  tab.click(css("#card-piglet"))
  expect tab.count(css("#sandbox .chin-line")) == 0
  expect tab.count(css(`#sandbox use[href="#close-stripe-sow"]`)) > 0
}

fn stripes(tab: BrowserTab) -> List<Text> { Pig.all.map(pig => stripe_path(tab, pig)) }

fn close_stripe(tab: BrowserTab, pig: Pig) -> Text {
  tab.attribute(css("#close-stripe-{pig.name}"), "d") else panic("there's no stripe")
}

fn water(tab: BrowserTab) -> List<Text> {
  shapes = ["sand"] + Pig.all.map(pig => "shallows-{pig.name}")
  (shapes + shapes.map(shape => "close-{shape}")).map(
    id => tab.attribute(css("#{id}"), "d") else panic("there's no such shape")
  )
}

// The meters on each card, with a ! for the badge.
fn wades(tab: BrowserTab) -> Text {
  Pig.all
    .map(pig => {
      meters = tab.texts(css("#card-{pig.name} .fact"))[1].words().list()[1]
      if tab.texts(css("#card-{pig.name} mark")).has("Sandbar!") { "{meters}!" } else { "{meters}" }
    })
    .join(" ")
}

// What the cards say of holds, once it's seen that just those pigs' buttons show as pressed.
fn holds(tab: BrowserTab) -> Text {
  Pig.all
    .flat_map(pig => {
      said = tab.texts(css("#card-{pig.name} .held"))
      expect tab.attribute("Hold {pig.title}", "aria-pressed") == "{not said.is_empty()}"
      said.map(text => "{pig.title}: {text}")
    })
    .join(", ")
}

// Another visitor's tab, in which no pig is held.
fn open_unheld(tide: Tide, design: Design = Design.example()) -> BrowserTab {
  open_design(Design { ..design, tide, holds: Map() }, browser: "unheld at {tide}")
}

fn open_with_runt_held() -> BrowserTab {
  tab = open_tab("/")
  tab.click("Hold Siʻi")
  tab.type("Tide", "5")
  tab
}

test "a held pig keeps her stripe as the tide falls, and all else follows the slider" {
  set_time_limit(120s)
  tab = open_tab("/")
  (at_first, first_water, words) = (stripes(tab), water(tab), lettered(tab))
  expect holds(tab) == ""
  tab.click("Hold Siʻi")
  expect holds(tab) == "Siʻi: Held at 26 cm"
  expect stripes(tab) == at_first and water(tab) == first_water and lettered(tab) == words

  tab.type("Tide", "5")
  unheld = open_unheld(5)
  expect wades(tab) == "20.0! 18.9! 16.7! 5.6" and holds(tab) == "Siʻi: Held at 26 cm"
  expect stripes(tab) == stripes(unheld)[..3] + at_first[3..] and water(tab) == water(unheld)
}

test "a pig that's let go follows the slider at once, and can be held there" {
  set_time_limit(120s)
  tab = open_with_runt_held()
  tab.click("Hold Siʻi")
  unheld = open_unheld(5)
  expect wades(tab) == "20.0! 18.9! 16.7! 16.1!" and holds(tab) == ""
  expect stripes(tab) == stripes(unheld) and water(tab) == water(unheld)
  tab.click("Hold Siʻi")
  expect holds(tab) == "Siʻi: Held at 5 cm"
}

test "each pig is held at its own tide, through a reload and in the saved file" {
  set_time_limit(120s)
  tab = open_still_tab()
  tab.type("Tide", "40")
  tab.click("Hold Lupe")
  tab.type("Tide", "26")
  tab.click("Hold Siʻi")
  tab.type("Tide", "10")
  before = stripes(tab)
  for _ in 0..2 {
    expect wades(tab).replace("!", "") == "20.0 17.9 5.1 5.6" and tab.value("Tide") == "10"
    expect holds(tab) == "Lupe: Held at 40 cm, Siʻi: Held at 26 cm" and stripes(tab) == before
    tab.reload()
  }

  file = saved_file(tab)
  expect before.all(path => file.contains(" d=\"{path}\""))
}

test "a held pig walks each new reef at her own tide" {
  set_time_limit(120s)
  tab = open_with_runt_held()
  tab.click("Islets")
  on_islets = wades(tab)
  expect on_islets.replace("!", "") == "20.1 19.5 17.2 9.2" and on_islets.ends_with("!")
  tab.click("Spit")
  expect wades(tab).replace("!", "").ends_with(" 11.1")
  tab.click("Undo")
  expect wades(tab) == on_islets and holds(tab) == "Siʻi: Held at 26 cm"

  before = stripe_path(tab, :runt)
  for key in ["down", "down", "down", "down", "space", "space"] {
    tab.press_in(css("#sandbox"), key)
  }

  unheld = open_unheld(26, stored_design(tab))
  expect stripe_path(tab, :runt) == stripe_path(unheld, :runt) and stripe_path(tab, :runt) != before
  expect close_stripe(tab, :runt) == close_stripe(unheld, :runt)
}

test "four held pigs outlast a change of board and paints, and paint their held stripes" {
  set_time_limit(240s)
  tab = open_still_tab()
  for pig in Pig.all { tab.click("Hold {pig.title}") }
  tab.type("Tide", "0")
  expect wades(tab) == "19.0 16.9! 7.7 5.6" and tab.is_disabled("Undo")
  tab.type("Width", "300")
  tab.type("Height", "60")
  for choice in ["Fine", "Gold leaf"] { tab.click(choice) }
  expect holds(tab) == Pig.all.map(pig => "{pig.title}: Held at 26 cm").join(", ")

  at_26 = stripes(open_unheld(26, example_on(boards.in_mm(3000, 600), :fine)))
  expect stripes(tab) == at_26
  tab.set_frame_rate(1)
  tab.click("Watch them paint")
  wait(3s)
  expect tab.count(css("#sign [stroke-dasharray]")) == 4 and stripes(tab) == at_26
}

// The hash is of the stripes' paths, as drawn by the page that stored this design.
test "an older design has no holds, and holding and picking leave each other alone" {
  set_time_limit(120s)
  tab = open_stored(older_text("shopfront", Coast.islets.reef(), later_fields: [
    `"is_molded":false`,
    `"chosen_size":{"width":1900000,"height":900000},"unit":"inches","border":"bold"`,
  ]))

  expect codec.hex(sha256.sha256(stripes(tab).join(""))).starts_with("49326166e0825d0b")
  tab.click(css("#card-piglet"))
  expect holds(tab) == ""
  tab.press_in("Hold Mele", each("space", "enter"))
  expect holds(tab) == "Mele: Held at 33 cm" and tab.is_focused("Hold Mele")
  expect Pig.all.filter(pig => tab.attribute(css("#card-{pig.name}"), "aria-pressed") == "true")
    == [Pig.piglet]
}

test "an older design that has holds opens with them" {
  held = `"holds":[["runt",40],["sow",33]]`
  tab = open_stored(older_text("plank", Coast.islets.reef(), later_fields: [held]))
  expect holds(tab) == "Mele: Held at 33 cm, Siʻi: Held at 40 cm"
}

test "on a phone, each Hold can be pressed, and covers none of its card's words" {
  set_time_limit(120s)
  tab = open_blank_tab()
  tab.add_touch_screen()
  tab.set_reduced_motion(true)
  tab.resize(390, 844)
  tab.visit("/")
  for pig in Pig.all {
    tab.tap("Hold {pig.title}")
    button = tab.bounding_box("Hold {pig.title}")
    expect button.width >= 36.0 and button.height >= 36.0
    expect button.x + button.width <= tab.bounding_box(css("#card-{pig.name} span")).x
  }

  expect holds(tab) == Pig.all.map(pig => "{pig.title}: Held at 26 cm").join(", ")
  expect not tab.overflows_horizontally(css("html")) and not tab.is_visible(css(".chin-line"))
}

test "two tabs share their holds, which leave Undo alone" {
  set_time_limit(120s)
  (first, second) = (open_tab("/"), open_tab("/"))
  first.click("Spit")
  first.click("Hold Lupe")
  second.type("Tide", "7")
  second.click("Hold Mele")
  first.click("Undo")
  for tab in [first, second] {
    expect holds(tab) == "Mele: Held at 7 cm, Lupe: Held at 26 cm"
    expect wades(tab).words().list()[2] == "7.7"
  }
}

test "a held pig is driven back while the tide is over her chin, and the page says why" {
  set_time_limit(120s)
  tab = open_tab("/")
  tab.type("Tide", "5")
  for pig in ["Mele", "Lupe"] { tab.click("Hold {pig}") }
  at_5 = stripes(tab)

  // At 9 cm, the sow's held stripe is still safe, and the piglet's isn't.
  tab.type("Tide", "9")
  unheld = open_unheld(9)
  expect stripes(tab) == at_5[..1] + stripes(unheld)[1..] and stripes(unheld)[0] != at_5[0]
  expect close_stripe(tab, :piglet) == close_stripe(unheld, :piglet)
  expect tab.count(css(".too-deep")) == 1 and tab.has_text(css("#card-piglet"), "Too deep!")
  expect tab.has_text(css("#depth-note"), "Too deep for Lupe. ")

  tab.type("Tide", "26")
  tab.reload()
  expect wades(tab) == "19.0 16.9! 7.7 5.6"
    and holds(tab) == "Mele: Held at 5 cm, Lupe: Held at 5 cm"
  expect tab.has_text(css("#depth-note"), "Too deep for Mele, Lupe. ")

  tab.type("Tide", "5")
  expect stripes(tab) == at_5 and tab.count(css(".too-deep, #depth-note")) == 0
}
