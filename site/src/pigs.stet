// The family, from the biggest down, which is the order that their stripes are painted in.
//
// `chin` is the deepest water that a pig will stand in, and `curl` is the radius that it likes to
// root around, both in millimeters. It makes `trips` trips in each stretch. The first begins at its
// own `column` and `row` of the beach, so that the stripes interleave.
import json { Json }
import ./reef { Cell, columns }

pub table Pig | title: Str | role: Str | chin: Int | curl: Int | trips: Int | column: Int
    | row: Int {
  sow      | "Mele"  | "sow"         | 750 | 3800 | 1 | 0  | 3
  yearling | "Sione" | "yearling"    | 520 | 2200 | 2 | 12 | 2
  piglet   | "Lupe"  | "piglet"      | 320 | 1400 | 3 | 0  | 1
  runt     | "Siʻi"  | "tiny piglet" | 200 | 900  | 6 | 4  | 0
}

pub Pig is Json

// Where on the beach a trip begins, which is also where the one before it ends.
pub fn Pig.home(self, trip: Int) -> Cell {
  Cell { column: @column + trip * (columns / @trips), row: @row }
}

// How many cells it takes the pig to swing from along the beach to facing the sea.
pub fn Pig.turn_cells(self) -> Int { 2 + @curl / 1000 }
