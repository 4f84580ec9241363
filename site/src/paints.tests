import colors { Color }
import palette
import test_tabs { BrowserTab, css, open_tab }
import ./drawn { number_in }

with test_tabs

fn color_of(tab: BrowserTab, selector: Str, attribute: Str) -> Color {
  colors.parse(tab.attribute(css(selector), attribute) else "") else panic("it's no color")
}

test "in Gold leaf's close view, the sand stands out from deep water and from the shallows" {
  tab = open_tab("/")
  tab.click("Gold leaf")
  sand = color_of(tab, "#close-sand", "fill")
  expect palette.contrast(sand, color_of(tab, "#close-sea rect", "fill")) > 4.5

  // The water by the shore is four thin coats of this, so it's darker still.
  expect palette.contrast(sand, color_of(tab, "#close-sea use:last-of-type", "fill")) > 2.0
  expect tab.attribute(css("#sand"), "fill") == "#10261f"
}

test "Siʻi's white stripe has a dark edge on every side, which stands out from cream sand" {
  tab = open_tab("/")
  tab.click(each("Lagoon", "Barkcloth"))
  (edge, white) = ("#enamel-runt use:nth-child(1)", "#enamel-runt use:nth-child(2)")
  for (other, attribute) in [("#sand", "fill"), (white, "stroke")] {
    expect palette.contrast(color_of(tab, edge, "stroke"), color_of(tab, other, attribute)) > 7.0
  }

  spread = (number_in(tab, edge, "stroke-width") - number_in(tab, white, "stroke-width")) / 2.0
  expect spread - number_in(tab, edge, "x").hypot(number_in(tab, edge, "y")) > 12.0
  expect tab.attribute(css(edge), "stroke-opacity") is none
}
