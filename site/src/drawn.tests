// Reads the drawing back, from the page or from the file that it saves.
import test_tabs { BrowserTab, css }
import ./board { Point }
import ./pigs { Pig }

pub fn saved_file(tab: BrowserTab) -> Text {
  earlier = tab.downloads().size
  tab.click("Save as SVG")
  tab.downloads().get(earlier)?.text() else panic("nothing was saved")
}

pub fn number_in(tab: BrowserTab, selector: Str, attribute: Str) -> F64 {
  tab.attribute(css(selector), attribute)?.to_float() else panic("it's no number")
}

pub fn stripe_path(tab: BrowserTab, pig: Pig) -> Text {
  tab.attribute(css("#stripe-{pig.name}"), "d") else panic("there's no stripe")
}

pub fn stripe_points(tab: BrowserTab, pig: Pig) -> List<Point> {
  path = stripe_path(tab, pig)
  path[1..path.size - 1].words().list().map(pair => parse_point(pair) else panic("it's no point"))
}

fn parse_point(pair: Str) -> Point? {
  (x, some(y)) = pair.cut(',') else return none
  Point { x: try x.to_int(), y: try y.to_int() }
}

// How many centimeters from shore a stripe gets, along the top of a shopfront board.
pub fn drawn_reach(tab: BrowserTab, pig: Pig) -> Int {
  along_the_top = stripe_points(tab, pig).filter(point => point.x.abs() < 3600)
  along_the_top.map(point => -point.y - 2000).max() else 0
}

pub fn lettered(tab: BrowserTab) -> List<Text> {
  List.filled_by(tab.count(css("#words > g")), index => {
    tab.attribute(css("#words > g:nth-child({index + 1})"), "aria-label") else ""
  })
}
