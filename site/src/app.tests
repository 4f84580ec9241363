import test_tabs { BrowserTab, css, open_tab }
import ./boards
import ./chart { Chart }
import ./coasts { Coast }
import ./drawn { drawn_reach, lettered, saved_file, stripe_points }
import ./pigs { Pig }
import ./reef { Cell }
import ./sizes { Preset }
import ./tabs { open_still_tab, stored_text }

with test_tabs

test "sliding the tide down wins the piglet a sandbar" {
  tab = open_tab("/")
  expect drawn_reach(tab, :piglet) < 1000
  tab.type("Tide", "19")
  expect tab.texts(css("#tide-height")) == ["19 cm"]
  expect drawn_reach(tab, :piglet) > 1500 and drawn_reach(tab, :runt) < 1000
}

test "no stripe is drawn in water that's over its pig's chin, even if the pig is held" {
  set_time_limit(120s)
  tab = open_tab("/")
  reef = Coast.sandbar.reef()
  if each(none, some(0), some(18), some(60)) is some(hold) {
    tab.type("Tide", "{hold}")
    for pig in Pig.all { tab.click("Hold {pig.title}") }
  }

  for tide in [0, 19, 45, 60] {
    tab.type("Tide", "{tide}")
    for (pig, chin) in [(Pig.sow, 75), (Pig.yearling, 52), (Pig.piglet, 32), (Pig.runt, 20)] {
      along_the_top = stripe_points(tab, pig).filter(point => point.x.abs() < 3600 and point.y < 0)
      expect along_the_top.size > 200
      for point in along_the_top {
        cell = Cell { column: (point.x + 3600) / 50, row: (-point.y - 2000) / 50 }
        expect tide * 10 - reef.height(cell) <= chin * 10
      }
    }
  }
}

test "the words are lettered in order, and a blank line takes no room" {
  tab = open_tab("/")
  tab.type("Above", "Since 1874")
  tab.type("Name", "Oink")
  tab.type("Below", "Open late")
  expect lettered(tab) == ["Since 1874", "Oink", "Open late"]
  expect tab.attribute(css("#sign"), "aria-label")
    == "A shop sign with a border painted by pigs. Since 1874 Oink Open late"
  tab.type("Above", " ")
  expect lettered(tab) == ["Oink", "Open late"]
}

test "the page says when it has to use a font" {
  set_time_limit(120s)
  tab = open_tab("/")
  expect not tab.is_visible(css("#font-note"))
  tab.type("Name", "豚の店")
  expect tab.is_visible(css("#font-note"))
}

fn words_in_a_font(tab: BrowserTab) -> Text {
  lettered(tab).filter(line => tab.count(css("#words > [aria-label='{line}'] text")) > 0).join(" ")
}

test "one character that the brush lacks puts all of its phrase in a font, and no other phrase" {
  set_time_limit(120s)
  tab = open_still_tab()
  tab.click("Tall")
  opening = saved_file(tab)
  tab.type("Below", "Fresh clams ♥ cold coconuts")
  expect words_in_a_font(tab) == "Fresh clams ♥ cold coconuts"
  expect tab.texts(css("#font-note bdi")) == ["♥"] and tab.is_visible(css("#capitals"))
  tab.type("Below", "Fresh clams & cold coconuts")
  expect saved_file(tab) == opening and not tab.is_visible(css("#font-note"))

  tab.type("Name", "Li’l Bill ♥")
  for board in Preset.all {
    tab.click(board.label)
    expect words_in_a_font(tab) == "Li’l Bill ♥" and not tab.is_visible(css("#capitals"))
  }
}

fn named_in_note(above: Str, name: Str, below: Str) -> Text {
  tab = open_tab("/")
  for (field, text) in [("Above", above), ("Name", name), ("Below", below)] {
    tab.type(field, text)
  }

  tab.texts(css("#font-note")).join("").cut(':').1 else "nothing"
}

test "the note names the characters that put a line in a font" {
  set_time_limit(120s)
  expect named_in_note("Café ♥", "豚 Ø 豚", "£5 ♥") == " ♥ 豚"
}

test "the note gives each character as it was typed, whole and once" {
  set_time_limit(120s)
  (above, name, below, named) = each(
    ("ш", "Шш", "=", " ш Ш ="),
    ("Hue\u{302}\u{301}", "Huế", "", " e\u{302}\u{301}"),
    ("🧑\u{200d}🍳", "a\u{ad}b ❤\u{fe0f}", "❤", " 🧑\u{200d}🍳 ❤\u{fe0f}"),
    ("Ğă", "ß", "אב", " ă א ב"),
  )

  expect named_in_note(above, name, below) == named
}

test "the design is still there after a reload" {
  tab = open_tab("/")
  tab.type("Name", "Oink")
  tab.type("Tide", "7")
  tab.click("Square")
  tab.click("Gold leaf")
  tab.reload()
  expect tab.value("Name") == "Oink" and tab.value("Tide") == "7"
  expect tab.attribute(css("#sign"), "viewBox") == "-4320 -4320 8640 8640"
  expect tab.attribute(css("#enamel-sow use:nth-child(2)"), "stroke") == "#e5b545"
}

test "two tabs each keep the other's changes" {
  (first, second) = (open_tab("/"), open_tab("/"))
  first.type("Name", "Oink")
  second.type("Tide", "7")
  expect first.value("Tide") == "7" and second.value("Name") == "Oink"
}

test "a damaged design gives way to the example" {
  tab = open_tab("/")
  tab.type("Tide", "7")
  tab.store(:local, "design", stored_text(tab).replace("[700,", "["))
  tab.reload()
  expect tab.value("Tide") == "26"
}

test "the page still works when nothing can be stored" {
  tab = open_tab("/")
  tab.set_storage_full(true)
  tab.type("Tide", "19")
  tab.type("Name", "Oink")
  expect drawn_reach(tab, :piglet) > 1500 and lettered(tab)[1] == "Oink"
}

test "every board fits a phone" {
  tab = open_tab("/")
  tab.resize(340, 700)
  for board in Preset.all {
    tab.click(board.label)
    expect not tab.overflows_horizontally(css("html"))
  }
}

test "nothing that's clicked or typed makes the page panic" {
  set_time_limit(480s)
  open_still_tab().run_random_steps(80)
}

test "the sea is drawn for the chosen reef, tide and board" {
  tab = open_tab("/")
  tab.type("Tide", "41")
  tab.click("Islets")
  tab.click("Tall")
  chart = Chart(Coast.islets.reef(), 41, boards.tall)
  expect tab.attribute(css("#sand"), "d") == chart.sand
  expect tab.attribute(css("#shallows-piglet"), "d") == chart.shallows[2]
}

// README.md gives this as its example.
test "a long sign for The Reef is made and saved" {
  set_time_limit(120s)
  tab = open_tab("/")
  for (field, text) in [("Above", "Since 1985"), ("Name", "The Reef"), ("Below", "Open late")] {
    tab.type(field, text)
  }

  tab.type("Width", "300")
  tab.type("Height", "60")
  tab.click("Fine")
  tab.type("Tide", "19")
  expect tab.texts(css("#capitals")) == ["The Name’s capitals are 19.04 cm tall."]
  expect tab.texts(css("#card-piglet :is(.fact, mark)"))[1..] == ["Wades 16.2 m out", "Sandbar!"]
  expect tab.texts(css("#card-runt :is(.fact, mark)"))[1..] == ["Wades 6.6 m out"]
  file = saved_file(tab)
  expect file.contains(` width="3000mm"`) and file.contains(` height="600mm"`)
  expect tab.downloads()[0].name == "the-reef-sign.svg"
}
