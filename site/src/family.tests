import test_tabs { css }
import ./drawn { drawn_reach, open_still_tab }
import ./pigs { Pig }

with test_tabs

test "each card gives its pig's chin, and how far out its stripe is drawn" {
  tab = open_still_tab()
  tab.type("Tide", each("26", "8"))
  for (pig, chin) in [(Pig.sow, 75), (Pig.yearling, 52), (Pig.piglet, 32), (Pig.runt, 20)] {
    tenths = (drawn_reach(tab, pig) + 5) / 10
    expect tab.texts(css("#card-{pig.name} .fact"))
      == ["Chin at {chin} cm", "Wades {tenths / 10}.{tenths % 10} m out"]
  }
}

test "the piglet's card cheers when she gains the sandbar" {
  tab = open_still_tab()
  expect not tab.is_visible(css("#card-piglet mark"))
  tab.type("Tide", "19")
  expect tab.is_visible(css("#card-piglet mark")) and not tab.is_visible(css("#card-runt mark"))
}

test "picking a pig shows its chin line, until it's picked again" {
  tab = open_still_tab()
  tab.click(css("#card-piglet"))
  expect tab.attribute(css("#sandbox .chin-line"), "href") == "#close-shallows-piglet"
  expect tab.attribute(css("#sandbox .chin-line"), "fill") == "none"
  expect tab.has_text(css("#sandbox-help"), "over Lupe’s chin")
  expect tab.count(css(`#sandbox use[href="#close-stripe-sow"]`)) == 0
  tab.click(css("#card-piglet"))
  expect tab.count(css("#sandbox .chin-line")) == 0
  expect tab.count(css(`#sandbox use[href="#close-stripe-sow"]`)) > 0
}
