import random
import test_tabs { BrowserTab, css, open_tab }
import ./boards
import ./chart { Chart }
import ./coasts { Coast }
import ./designs { older_text }
import ./drawn { lettered }
import ./gestures { Step, begin_drag, drag, perform, point_at }
import ./paints { Paints }
import ./reef { Reef }
import ./rough
import ./tabs { open_still_tab, open_stored, stored_design, stored_reef }

with test_tabs

test "a molded reef outlasts a look at other reefs, and a reload" {
  set_time_limit(120s)
  tab = open_still_tab()
  drag(tab, 6.0)
  heaped = stored_reef(tab)
  for choice in ["Spit", "Surprise"] { tab.click(choice) }
  surprise = stored_reef(tab)
  tab.type("Tide", "40")
  tab.reload()
  tab.click("Mine")
  expect stored_reef(tab) == heaped and tab.value("Tide") == "40" and tab.is_disabled("Mine")
  tab.click("Undo")
  expect stored_reef(tab) == surprise and tab.is_disabled("Undo") and tab.is_enabled("Mine")
}

// A reef that Undo and Redo can get to, and what Mine was just before it was made.
data Visit { reef: Reef, is_molded: Bool = false, mine_before: Reef? = none }

fn expect_mine_to_follow(steps: [Step]) {
  tab = open_tab("/")
  var timeline: List<Visit> = [Visit { reef: stored_reef(tab) }]
  var now = 0, mine: Reef? = none
  for step in steps + [Step.spit, :reload, :mine] {
    perform(tab, step)
    reef = stored_reef(tab)
    match step {
      :undo => if now > 0 {
        if timeline[now].is_molded { mine = timeline[now].mine_before else timeline[now].reef }
        now -= 1
      }
      :redo => now = min(now + 1, timeline.size - 1)
      :reload => (timeline, now) = ([timeline[now]], 0)
      else => if reef != timeline[now].reef {
        now += 1
        timeline.truncate(now)
        is_molded = step is :heap | :dig | :hold_space | :mine
        timeline.push(Visit { reef, is_molded, mine_before: mine })
      }
    }

    if step == :mine and mine is not none { expect reef == mine }
    if timeline[now].is_molded { mine = reef }
    expect reef == timeline[now].reef
    expect tab.is_disabled("Mine") == (mine is none or mine == reef)
    expect stored_design(tab).mine() == mine
  }
}

// The model knows these. They need no pointer, so the quicker simulated browser can take them.
const modeled_steps: List<Step> = [
  :heap, :dig, :hold_space, :spit, :sandbar, :surprise, :undo, :redo, :mine, :reload,
]

// Each step sends the pigs out again, so there's only time for a few sessions.
test "after any steps, Mine has the molded reef that the model gives" {
  set_time_limit(240s)
  var rng = random.new(each(1..=3))
  expect_mine_to_follow(List.filled_by(20, _ => modeled_steps[rng.below(modeled_steps.size)]))
}

test "no look at other reefs loses the molded one, if each stroke there is undone" {
  set_time_limit(240s)
  var rng = random.new(each(1..=3))
  tab = open_tab("/")
  perform(tab, :heap)
  heaped = stored_reef(tab)
  for _ in 0..3 {
    perform(tab, [Step.spit, :sandbar, :surprise][rng.below(3)])
    strokes = List.filled_by(rng.between(1, 2), _ => [Step.dig, :hold_space][rng.below(2)])
    for stroke in strokes { perform(tab, stroke) }
    wavering: List<Step> = if rng.below(2) == 0 { [:undo, :redo] } else { [] }
    for step in wavering + strokes.map(_ => Step.undo) { perform(tab, step) }
    if rng.below(2) == 0 { tab.reload() }
  }

  tab.click("Mine")
  expect stored_reef(tab) == heaped
}

test "Undo and Redo bring back whether a reef was molded" {
  set_time_limit(240s)
  steps: List<Step> = each(
    [:surprise, :heap, :undo],
    [:heap, :surprise, :hold_space, :undo, :undo, :redo],
    [:heap, :heap, :undo, :undo, :redo, :redo],
    [:heap, :surprise, :reload, :spit, :undo],
    [:heap, :dig, :spit, :sandbar],
    [:heap, :undo, :dig, :undo],
    [:heap, :spit, :dig, :sandbar, :undo, :undo],
  )

  expect_mine_to_follow(steps)
}

test "a surprise, a dropped drag and a stroke that moves no sand aren't molding" {
  set_time_limit(120s)
  tab = open_still_tab()
  expect tab.is_disabled("Mine")
  tab.click("Surprise")
  expect tab.is_disabled("Mine")
  begin_drag(tab, 6.0)
  tab.press("escape")
  tab.pointer_up()
  expect tab.is_disabled("Mine")

  // Nothing is higher than the beach, and the tool doesn't reach past it from here.
  point_at(tab, 6.0, -0.9)
  tab.pointer_down()
  tab.pointer_up()
  tab.click("Spit")
  expect tab.is_disabled("Mine")
}

test "a drag that was undone isn't in the reef that Mine brings back" {
  set_time_limit(120s)
  tab = open_still_tab()
  drag(tab, 6.0)
  after_first = stored_reef(tab)
  drag(tab, 18.0)
  expect stored_reef(tab) != after_first
  for choice in ["Undo", "Islets"] { tab.click(choice) }
  tab.reload()
  tab.click("Mine")
  expect stored_reef(tab) == after_first
  tab.press("ctrl+z")
  expect stored_reef(tab) == Coast.islets.reef()
}

test "undoing a stray stroke on another reef gives Mine back, even after a reload" {
  set_time_limit(120s)
  tab = open_still_tab()
  drag(tab, 6.0)
  heaped = stored_reef(tab)
  tab.click("Spit")
  if each("drag", "space") == "drag" { drag(tab, 18.0) } else { perform(tab, :heap) }
  expect stored_reef(tab) != Coast.spit.reef()
  tab.click("Undo")
  if each(false, true) { tab.reload() }
  expect stored_reef(tab) == Coast.spit.reef()
  tab.click("Mine")
  expect stored_reef(tab) == heaped
}

test "a stroke that's undone and then redone is Mine again" {
  set_time_limit(120s)
  tab = open_still_tab()
  drag(tab, 6.0)
  tab.click("Spit")
  drag(tab, 18.0)
  dragged = stored_reef(tab)
  for choice in ["Undo", "Redo"] { tab.click(choice) }
  expect stored_reef(tab) == dragged and tab.is_disabled("Mine")
  tab.click("Slope")
  tab.reload()
  tab.click("Mine")
  expect stored_reef(tab) == dragged
}

test "Mine comes back once both strokes on a surprise are undone" {
  set_time_limit(120s)
  tab = open_still_tab()
  drag(tab, 6.0)
  heaped = stored_reef(tab)
  tab.click("Surprise")
  surprise = stored_reef(tab)
  for along in [12.0, 18.0] { drag(tab, along) }
  tab.click("Undo")
  expect stored_reef(tab) != surprise and tab.is_disabled("Mine")
  tab.click("Undo")
  expect stored_reef(tab) == surprise
  tab.click("Mine")
  expect stored_reef(tab) == heaped
}

test "an undone stroke stays Mine if there was none before it" {
  set_time_limit(120s)
  tab = open_still_tab()
  drag(tab, 6.0)
  heaped = stored_reef(tab)
  tab.click("Undo")
  tab.reload()
  expect stored_reef(tab) == Coast.sandbar.reef()
  tab.click("Mine")
  expect stored_reef(tab) == heaped
}

test "an older design opens as it was, and its reef counts as molded" {
  set_time_limit(120s)
  reef = each(rough.molded(3), coasts.surprise(3))
  tab = open_stored(older_text("tall", reef))
  before = tab.attribute(css("#sand"), "d")
  expect before == Chart(reef, 33, boards.tall).sand and tab.is_disabled("Mine")
  tab.click("Slope")
  tab.reload()
  tab.click("Mine")
  expect stored_reef(tab) == reef and tab.attribute(css("#sand"), "d") == before
  expect lettered(tab) == ["A", "Oink", "B"] and tab.value("Tide") == "33"
  expect tab.attribute(css("#sand"), "fill") == Paints.barkcloth.sand
}

test "an older design's reef isn't molded if it's a ready-made one" {
  set_time_limit(120s)
  tab = open_stored(older_text("tall", each(Coast.all).reef()))
  expect tab.is_disabled("Mine")
  tab.click("Surprise")
  expect tab.is_disabled("Mine")
}

test "an older design that says whether its reef is molded is believed" {
  set_time_limit(120s)
  (reef, is_molded) = each((Coast.spit.reef(), true), (rough.molded(3), false))
  tab = open_stored(older_text("tall", reef, later_fields: ["\"is_molded\":{is_molded}"]))
  tab.click("Slope")
  expect tab.is_enabled("Mine") == is_molded
}

// Each of these 405 changes sends the pigs out again.
test "Undo takes back the last 200 changes, and no more" {
  set_time_limit(1920s)
  tab = open_still_tab()
  for change in 0..205 { tab.click(["Spit", "Islets", "Slope"][change % 3]) }
  for _ in 0..200 { tab.click("Undo") }
  expect tab.is_disabled("Undo") and stored_reef(tab) == Coast.islets.reef()
}

test "two tabs share one molded reef" {
  set_time_limit(120s)
  (first, second) = (open_tab("/"), open_tab("/"))
  perform(first, :heap)
  heaped = stored_reef(first)
  second.click("Spit")
  first.click("Surprise")
  second.click("Mine")
  expect stored_reef(first) == heaped and first.is_disabled("Mine")
}

test "Mine is beside Surprise, on a laptop and on a phone" {
  tab = open_tab("/")
  tab.resize(each(1280, 340), 800)
  expect tab.bounding_box("Mine").y == tab.bounding_box("Surprise").y
}
