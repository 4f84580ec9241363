// Reefs to start from. Each is a slope with a few mounds and hollows on it.
import random
import ./reef { Cell, Reef, beach_rows, columns }

pub table Coast | label: Str {
  sandbar       | "Sandbar"
  spit          | "Spit"
  islets        | "Islets"
  slope         | "Slope"
}

// Its place and spread are in cells, and its rise is in millimeters. It leans by `lean` columns
// for each row.
data Mound { column: F64, row: F64, wide: F64, long: F64, rise: F64, lean: F64 = 0.0 }

pub fn Coast.reef(self) -> Reef {
  match self {
    :sandbar => slope_with([
      Mound { column: 24.0, row: 28.0, wide: 6.5, long: 6.0, rise: 640.0 },
      Mound { column: 24.0, row: 19.0, wide: 5.0, long: 4.0, rise: 85.0 },
      Mound { column: 0.0, row: 24.0, wide: 7.0, long: 6.0, rise: 210.0 },
      Mound { column: 12.0, row: 20.0, wide: 5.0, long: 6.0, rise: -90.0 },
      Mound { column: 36.0, row: 20.0, wide: 5.0, long: 6.0, rise: -90.0 },
      Mound { column: 0.0, row: 38.0, wide: 15.0, long: 8.0, rise: -260.0 },
    ])
    :spit => slope_with([
      Mound { column: 27.0, row: 24.0, wide: 8.0, long: 13.0, rise: 420.0, lean: 0.6 },
      Mound { column: 4.0, row: 28.0, wide: 9.0, long: 10.0, rise: -240.0, lean: 0.6 },
    ])
    :islets => slope_with([
      Mound { column: 10.0, row: 16.0, wide: 5.5, long: 3.6, rise: 540.0 },
      Mound { column: 20.0, row: 23.0, wide: 5.5, long: 4.5, rise: 680.0 },
      Mound { column: 31.0, row: 30.0, wide: 6.0, long: 5.0, rise: 760.0 },
    ])
    :slope => slope_with([])
  }
}

pub fn surprise(seed: Int) -> Reef {
  var rng = random.new(seed), mounds = List<Mound>()
  for rise in [560.0, 440.0, 300.0, -280.0] {
    mounds.push(Mound {
      column: rng.float() * F64(columns),
      row: 15.0 + rng.float() * 16.0,
      wide: 4.5 + rng.float() * 4.0,
      long: 4.0 + rng.float() * 6.0,
      rise,
      lean: rng.float() * 1.6 - 0.8,
    })
  }

  slope_with(mounds)
}

fn slope_with(mounds: [Mound]) -> Reef {
  Reef.shaped(cell => {
    var height = slope_height(cell.row)
    for mound in mounds { height += mound.height(cell) }
    height.round().to_int_clamped()
  })
}

// The beach drops to a shelf for the piglets, which falls away to about the sow's depth.
fn slope_height(row: Int) -> F64 {
  out = F64(row - beach_rows + 1)
  500.0 * (-out / 2.5).exp() + 680.0 * (-(out / 16.0).powi(2)).exp() - 480.0
}

fn Mound.height(self, cell: Cell) -> F64 {
  half = F64(columns / 2)
  out = F64(cell.row) - @row
  along = (F64(cell.column) - @column - out * @lean + half).floor_mod(F64(columns)) - half
  @rise * (-(along / @wide).powi(2) - (out / @long).powi(2)).exp()
}
