// The coats that a stripe is painted in. A shadow below and a gleam above make it look like a bead
// of wet paint.
import ./measures { line_clearance }
import ./pigs { Pig }

pub table brush_width(pig: Pig) -> Int {
  :sow      => 84
  :yearling => 62
  :piglet   => 48
  :runt     => 36
}

// A coat follows the stripe's line, shifted by `x` and `y`. None can spread as far as the words.
pub type Coat { pub readonly x: Int, pub readonly y: Int, pub readonly width: Int }
  claim @width > 0 and 2 * max(@x.abs(), @y.abs()) + @width < 2 * line_clearance

pub fn shadow(pig: Pig) -> Coat { Coat { x: 8, y: 14, width: brush_width(pig) + 14 } }

// A shadow that shows on every side.
pub fn outline(pig: Pig) -> Coat { Coat { x: 2, y: 4, width: brush_width(pig) + 34 } }

pub fn color(pig: Pig) -> Coat { Coat { x: 0, y: 0, width: brush_width(pig) } }

pub fn gleam(pig: Pig) -> Coat {
  width = brush_width(pig)
  Coat { x: -width / 7, y: -width / 5, width: width / 5 }
}
