import codec
import json
import sha256
import test_tabs { BrowserTab, css, open_tab }
import ./coasts { Coast }
import ./designs { older_text }
import ./drawn { lettered, number_in, saved_file, stripe_path, stripe_points }
import ./ink
import ./paints { Paints }
import ./pigs { Pig }
import ./rough
import ./tabs { open_still_tab, open_stored, stored_reef, stored_text }

with test_tabs

// Replaces the whole field at once, where `type` would pass through other sizes on the way.
fn fill(tab: BrowserTab, field: Str, text: Str) {
  tab.type(field, "")
  if not text.is_empty() { tab.paste(field, text) }
}

fn fields(tab: BrowserTab) -> Text { "{tab.value("Width")} by {tab.value("Height")}" }

fn stated(tab: BrowserTab) -> Text {
  ["width", "height"].map(name => tab.attribute(css("#sign"), name) else "").join(" by ")
}

fn pressed(tab: BrowserTab) -> Text { tab.texts(css(`.size [aria-pressed="true"]`)).join(" ") }

fn note(tab: BrowserTab) -> Text { tab.texts(css("#size-note")).join("") }

// Counts the sow's loops along the top and down the right. On the opening reef, she makes one in
// each stretch, which takes her over 15 m out.
fn stretches(tab: BrowserTab) -> (Int, Int) {
  (right, bottom) =
    (-number_in(tab, "#room rect", "x") - 450.0, -number_in(tab, "#room rect", "y") - 450.0)
  var along_the_top = 0, down_the_side = 0, was_far = false
  for point in stripe_points(tab, :sow) {
    (x, y) = (F64(point.x), F64(point.y))
    (is_on_top, is_on_side) =
      (x.abs() < right and y < -bottom - 2300.0, y.abs() < bottom and x > right + 2300.0)
    if is_on_top and not was_far { along_the_top += 1 }
    if is_on_side and not was_far { down_the_side += 1 }
    was_far = is_on_top or is_on_side
  }

  (along_the_top, down_the_side)
}

fn centimeters_per_unit(tab: BrowserTab) -> F64 {
  millimeters = tab.attribute(css("#sign"), "height")?.strip_suffix("mm")?.to_float()
  (millimeters else panic("it has no height")) / 10.0 / number_in(tab, "#frame", "height")
}

fn room(tab: BrowserTab) -> Text {
  sides = ["width", "height"].map(name => number_in(tab, "#room rect", name))
  sides.map(side => (side * centimeters_per_unit(tab)).to_fixed(1)).join(" by ")
}

test "a first visit has Shopfront in cm with Bold, and each button fills in its size" {
  tab = open_tab("/")
  expect fields(tab) == "140 by 90" and pressed(tab) == "Shopfront cm Bold" and note(tab) == ""
  for (button, size) in [("Plank", "190 by 90"), ("Square", "90 by 90"), ("Tall", "90 by 115")] {
    tab.click(button)
    expect fields(tab) == size and pressed(tab) == "{button} cm Bold"
  }

  fill(tab, "Height", "90,0")
  expect pressed(tab) == "Square cm Bold" and tab.is_disabled("Undo")
}

test "a size in inches outlasts a reload, and a button leaves the unit and border alone" {
  set_time_limit(120s)
  tab = open_tab("/")
  for choice in ["inches", "Medium"] { tab.click(choice) }
  tab.type("Width", "48")
  tab.type("Height", "23.75")
  for _ in 0..2 {
    expect fields(tab) == "48 by 23.75" and stated(tab) == "1219.2mm by 603.25mm"
    expect pressed(tab) == "inches Medium" and stretches(tab) == (7, 2)
    tab.reload()
  }

  tab.click("Plank")
  expect fields(tab) == "74.8 by 35.43" and stated(tab) == "1900mm by 900mm"
  expect pressed(tab) == "Plank inches Medium"
}

test "changing the unit never alters the size, and typing one side never alters the other" {
  set_time_limit(120s)
  tab = open_tab("/")
  fill(tab, "Width", "100")
  fill(tab, "Height", "10")
  tab.click("inches")
  expect fields(tab) == "39.37 by 3.94" and stated(tab) == "1000mm by 100mm"
  tab.type("Height", "20")
  expect fields(tab) == "39.37 by 20" and stated(tab) == "1000mm by 508mm"
  tab.click("cm")
  expect fields(tab) == "100 by 50.8"
}

test "a refused width gets a note, disables Save, and leaves the sign as it was" {
  set_time_limit(120s)
  tab = open_tab("/")
  malformed = "Width takes digits, with up to two decimals, such as 59.5."
  for (text, why) in [
    ("", malformed),
    ("wide", malformed),
    ("-50", malformed),
    ("1e2", malformed),
    ("50.123", malformed),
    ("9.99", "Width must be from 10 to 1000 cm."),
    ("900.01", "The longer side can be at most ten times the shorter."),
  ] {
    fill(tab, "Width", text)
    expect note(tab) == why and tab.is_disabled("Save as SVG")
    expect fields(tab) == "{text} by 90" and stated(tab) == "1400mm by 900mm"
  }

  tab.reload()
  expect fields(tab) == "140 by 90" and note(tab) == "" and tab.is_enabled("Save as SVG")
  for (text, width) in [("900", 9000), ("10", 100), (" 59,5 ", 595)] {
    fill(tab, "Width", text)
    expect note(tab) == "" and tab.is_enabled("Save as SVG")
    expect fields(tab) == "{text} by 90" and stated(tab) == "{width}mm by 900mm"
  }
}

test "a refused width leaves the last good one that was passed on the way" {
  set_time_limit(120s)
  tab = open_tab("/")
  tab.type("Width", "")
  tab.type("Width", "50.123")
  expect note(tab) == "Width takes digits, with up to two decimals, such as 59.5."
  expect tab.is_disabled("Save as SVG") and stated(tab) == "501.2mm by 900mm"
  tab.reload()
  expect fields(tab) == "50.12 by 90" and note(tab) == ""
}

test "a side is refused until the other suits it" {
  set_time_limit(120s)
  tab = open_tab("/")
  for field in ["Width", "Height"] { fill(tab, field, "1000") }
  for text in ["1000.01", "20"] {
    tab.type("Width", text)
    expect note(tab) != "" and stated(tab) == "10000mm by 10000mm"
  }

  tab.type("Height", "20")
  expect note(tab) == "" and stated(tab) == "200mm by 200mm"
}

test "a refused size gives way to a change of unit or a button, and to nothing else" {
  tab = open_tab("/")
  tab.click("inches")
  fill(tab, "Height", "3.93")
  for choice in ["inches", "Barkcloth"] { tab.click(choice) }
  expect note(tab) == "Height must be from 3.94 to 393.7 inches."
  expect tab.attribute("Height", "aria-invalid") == "true"
  expect tab.attribute("Width", "aria-invalid") != "true"
  (button, shown) = each(("cm", "140 by 90"), ("Shopfront", "55.12 by 35.43"))
  tab.click(button)
  expect fields(tab) == shown and note(tab) == "" and tab.is_enabled("Save as SVG")
}

test "what's typed lasts until another tab changes the size or the unit" {
  set_time_limit(120s)
  (first, second) = (open_tab("/"), open_tab("/"))
  fill(first, "Width", "5")
  second.click("Barkcloth")
  expect fields(first) == "5 by 90" and second.is_enabled("Save as SVG")
  fill(second, "Height", "60")
  expect fields(first) == "140 by 60" and note(first) == ""
  fill(first, "Width", "127")
  second.click("inches")
  expect fields(first) == "50 by 23.62" and stated(second) == "1270mm by 600mm"
}

test "a stored size that breaks the rules gives way to the example" {
  tab = open_tab("/")
  tab.click("Square")
  saved = stored_text(tab)
  tab.store(:local, "design", saved.replace(`"width":900000`, each(`"width":0`, `"width":9000001`)))
  tab.reload()
  expect fields(tab) == "140 by 90"
}

test "a finer border has more stretches, and leaves more room for the words" {
  set_time_limit(120s)
  tab = open_tab("/")
  fill(tab, "Width", "300")
  fill(tab, "Height", "60")
  for (border, counts, left_over) in [
    ("Bold", (15, 1), "262.9 by 22.9"),
    ("Fine", (30, 4), "279.8 by 39.8"),
    ("Medium", (20, 2), "271.0 by 31.0"),
  ] {
    tab.click(border)
    expect stated(tab) == "3000mm by 600mm" and stretches(tab) == counts and room(tab) == left_over
  }

  fill(tab, "Width", "60")
  fill(tab, "Height", "300")
  expect stretches(tab) == (2, 20)
}

// The hashes are of the stripes' paths, as drawn by the page that stored these designs.
test "an older design opens at its board's size, with the very same stripes" {
  set_time_limit(120s)
  (board, size, hash) = each(
    ("Shopfront", "140 by 90", "6c1b4d4ee6a29f43"),
    ("Plank", "190 by 90", "49326166e0825d0b"),
    ("Square", "90 by 90", "cd51f2ce86548f48"),
    ("Tall", "90 by 115", "a99d270b2a5e8fea"),
  )

  tab = open_stored(older_text(board.lower_ascii(), Coast.islets.reef(), later_fields: [
    `"is_molded":false`,
    "\"set_aside\":{json.encode(rough.molded(3))}",
  ]))

  expect fields(tab) == size and pressed(tab) == "{board} cm Bold" and tab.value("Tide") == "33"
  expect lettered(tab) == ["A", "Oink", "B"]
  expect tab.attribute(css("#sand"), "fill") == Paints.barkcloth.sand
  paths = Pig.all.map(pig => stripe_path(tab, pig)).join("")
  expect codec.hex(sha256.sha256(paths)).starts_with(hash)

  fill(tab, "Width", "118")
  tab.click("Medium")
  expect tab.is_disabled("Undo")
  tab.click("Mine")
  expect stored_reef(tab) == rough.molded(3)
  tab.click("Undo")
  expect tab.value("Width") == "118" and pressed(tab) == "cm Medium"
}

test "an older design keeps its board's size until another is chosen" {
  set_time_limit(120s)
  tab = open_stored(older_text("plank", Coast.islets.reef()))
  tab.type("Name", "The Reef")
  tab.click("inches")
  tab.reload()
  expect fields(tab) == "74.8 by 35.43"
  tab.click("Square")
  tab.reload()
  expect fields(tab) == "35.43 by 35.43"
}

test "an older design that names a board and has a size opens at that size" {
  tab = open_stored(older_text("plank", Coast.islets.reef(), later_fields: [
    `"chosen_size":{"width":900000,"height":900000},"unit":"inches","border":"bold","holds":[]`,
  ]))

  expect fields(tab) == "35.43 by 35.43" and pressed(tab) == "Square inches Bold"
}

// The E is the third stroke of the name's fourth coat, which lies over the three of its shadow.
fn painted_height_of_e(tab: BrowserTab) -> F64 {
  strokes = ink.strokes_in(saved_file(tab)).filter(stroke => stroke.groups == ["words", "The Reef"])
  pieces = strokes[3 * "The Reef".size + 2].pieces
  top = pieces.map(piece => piece.top).min() else panic("it has no paint")
  bottom = pieces.map(piece => piece.bottom).max() else panic("it has no paint")
  (bottom - top) * centimeters_per_unit(tab)
}

test "the height that's shown for the capitals is the E's in the file" {
  set_time_limit(240s)
  tab = open_still_tab()
  tab.type("Name", "The Reef")
  fill(tab, "Width", "300")
  fill(tab, "Height", "60")
  for (border, unit, shown, centimeters) in [
    ("Bold", "cm", "10.97", 10.97),
    ("Fine", "cm", "19.04", 19.04),
    ("Fine", "inches", "7.5", 7.5 * 2.54),
  ] {
    for choice in [border, unit] { tab.click(choice) }
    expect tab.texts(css("#capitals")) == ["The Name’s capitals are {shown} {unit} tall."]
    expect (painted_height_of_e(tab) / centimeters - 1.0).abs() < 0.002
  }
}

test "no height is shown if the name is empty, or any of it is in a font" {
  set_time_limit(120s)
  tab = open_tab("/")
  for name in ["ШАШЛЫЧНАЯ", "", " ", "Three Little Þiggies"] {
    fill(tab, "Name", name)
    expect not tab.is_visible(css("#capitals"))
  }

  fill(tab, "Name", "Oink")
  fill(tab, "Above", "豚")
  expect tab.is_visible(css("#capitals"))
}

// How much each line's letters are scaled up.
fn letter_sizes(tab: BrowserTab) -> Text {
  List
    .filled_by(lettered(tab).size, index => {
      place = tab.attribute(css("#words > g:nth-child({index + 1})"), "transform") else ""
      "{(place.cut_text("scale(").1 else "").cut(')').0}"
    })
    .join(" ")
}

test "Below takes a second line on a board that's taller than it's wide, and on no other" {
  set_time_limit(120s)
  tab = open_tab("/")
  tab.click("Tall")
  expect lettered(tab) == ["Mālō e lelei", "Salty", "Snout", "Fresh clams &", "cold coconuts"]
  expect letter_sizes(tab) == "2.955 6.210 6.210 2.574 2.574"
  expect tab.texts(css("#capitals")) == ["The Name’s capitals are 7.96 cm tall."]
  for (board, sizes) in [
    ("Shopfront", "2.955 7.892 2.955"),
    ("Plank", "2.955 12.568 2.955"),
    ("Square", "2.955 6.210 6.210 1.318"),
  ] {
    tab.click(board)
    expect letter_sizes(tab) == sizes and lettered(tab).last() == "Fresh clams & cold coconuts"
  }

  fill(tab, "Height", "90.01")
  expect lettered(tab).last() == "cold coconuts"
}
