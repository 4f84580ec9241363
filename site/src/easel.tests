import html
import test_tabs { BrowserTab, css, open_tab, wait }
import ./boards { in_mm }
import ./designs { example_on }
import ./drawn { stripe_points }
import ./tabs { open_finished, open_still_tab }

with test_tabs

fn unfinished_stripes(tab: BrowserTab) -> Int { tab.count(css("#sign [stroke-dasharray]")) }

fn painted_by_sow(tab: BrowserTab) -> Int {
  dash = tab.attribute(css("#enamel-sow"), "stroke-dasharray") else panic("the stripe is whole")
  dash.cut(' ').0.to_int() else panic("the dash has no length")
}

// Finds each of the file's elements at the same place on the screen, and compares their attributes.
fn expect_file_matches_screen(tab: BrowserTab, file: Str) {
  var parents = List<(Text, Int)>()
  for token in html.tokens(file) {
    if token is :end(_) and parents.pop() is some((parent, children)) {
      expect tab.count(css("{parent} > :nth-child({children + 1})")) == 0
    }

    :start(tag) = token else continue
    var selector = "#sign"
    if parents.pop() is some((parent, children)) {
      selector = "{parent} > :nth-child({children + 1})"
      parents.push((parent, children + 1))
    }

    for (name, value) in tag.attributes {
      if name == "xmlns" { continue }

      // The tokenizer lowers the case of names.
      cased = name.replace("viewbox", "viewBox").replace("aspectratio", "AspectRatio")
      expect tab.attribute(css(selector), cased) == value
    }

    if not tag.is_self_closing { parents.push((selector, 0)) }
  }
}

test "the saved sign matches the screen, pigs included" {
  set_time_limit(120s)
  tab = open_still_tab()
  tab.type("Name", "Pā & \"Sons\"")
  tab.type("Tide", "12")
  for choice in ["Spit", "Tall", "Barkcloth", "Save as SVG"] { tab.click(choice) }
  file = tab.downloads()[0]
  expect file.name == "pā-sons-sign.svg"
  expect file.text().starts_with(`<svg xmlns="http://www.w3.org/2000/svg"`)
  expect file.text().contains(` width="900mm"`) and file.text().contains(` height="1150mm"`)
  expect file.text().contains(`viewBox="-4320 -5520 8640 11040"`)
  for pig in ["sow", "yearling", "piglet", "runt"] {
    expect file.text().contains("id=\"pig-{pig}\"")
  }

  expect_file_matches_screen(tab, file.text())
}

test "words can't become markup in the file" {
  tab = open_still_tab()
  tab.type("Name", "")
  tab.type("Below", "<script>&nbsp;\u{1}")
  tab.click("Save as SVG")
  file = tab.downloads()[0]
  expect file.name == "sign.svg" and file.text().contains(">&lt;script&gt;&amp;nbsp;</text>")
  expect not file.text().contains("<script") and not file.text().contains("\u{1}")
}

test "saving partway through finishes the border, on the screen and in the file" {
  set_time_limit(120s)
  tab = open_tab("/")
  expect unfinished_stripes(tab) == 4
  tab.click("Save as SVG")
  wait(1s)
  expect unfinished_stripes(tab) == 0
  expect_file_matches_screen(tab, tab.downloads()[0].text())
}

test "the pigs leave the beach, paint one lap and come to rest" {
  set_time_limit(120s)
  tab = open_still_tab()
  tab.set_frame_rate(4)
  expect unfinished_stripes(tab) == 0
  at_rest = tab.attribute(css("#pig-sow"), "transform")
  tab.click("Watch them paint")
  home = stripe_points(tab, :sow)[0]
  expect painted_by_sow(tab) == 0
  expect tab.attribute(css("#pig-sow"), "transform") == "translate({home.x} {home.y})"
  wait(15s)
  expect painted_by_sow(tab) > 20_000 and tab.is_visible("Finish painting")
  wait(16s)
  expect unfinished_stripes(tab) == 0 and tab.is_visible("Watch them paint")
  expect tab.attribute(css("#pig-sow"), "transform") == at_rest
}

test "painting the longest border ends within a minute, even at a frame a second" {
  set_time_limit(480s)
  tab = open_finished(example_on(each(in_mm(10_000, 1000), in_mm(100, 1000)), :fine))
  tab.set_frame_rate(1)
  tab.click("Watch them paint")
  wait(30s)
  expect unfinished_stripes(tab) == 4
  wait(30s)
  expect unfinished_stripes(tab) == 0 and tab.is_visible("Watch them paint")
}

test "the design can change while they paint" {
  tab = open_tab("/")
  tab.click("Square")
  tab.type("Tide", "60")
  wait(200ms)
  expect unfinished_stripes(tab) == 4
  tab.click("Finish painting")
  expect unfinished_stripes(tab) == 0
}

test "a file's name has just the letters of the shop's name" {
  tab = open_still_tab()
  tab.type("Name", "Li’l Bill ♥")
  tab.click("Save as SVG")
  expect tab.downloads()[0].name == "li-l-bill-sign.svg"
}
