import test_tabs { css, open_tab }

test "the tide redraws the border" with test_tabs {
  tab = open_tab("/")
  before = tab.attribute(css("#stripe-piglet"), "d")
  tab.type("Tide", "10")
  expect tab.attribute(css("#stripe-piglet"), "d") != before
}
