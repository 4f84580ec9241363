// The family, from the biggest down, which is the order that their stripes are painted in.
//
// `chin` is the deepest water that a pig will stand in, and `curl` is the radius that it likes to
// root around, both in millimeters. It makes `trips` trips in each stretch, and keeps to its own
// row of the beach between them.
import ./reef { Cell, columns }

pub table Pig | title: Str | role: Str         | chin: Int | curl: Int | trips: Int | beach_row: Int {
  sow         | "Mele"     | "sow"             | 750       | 3600      | 1          | 3
  yearling    | "Sione"    | "yearling"        | 520       | 2100      | 2          | 2
  piglet      | "Lupe"     | "piglet"          | 320       | 1300      | 3          | 1
  runt        | "Siʻi"     | "smallest piglet" | 200       | 850       | 6          | 0
}

// Where on the beach a trip begins, which is also where the one before it ends.
pub fn Pig.home(self, trip: Int) -> Cell {
  Cell { column: trip * (columns / @trips), row: @beach_row }
}
