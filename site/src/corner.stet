// Bends one stretch of seabed through a quarter turn.
import ./measures { corner_radius, scale }
import ./reef { sea_width, stretch_length }
import ./wading { longest_stride }

const unit = 10_000
const diagonal = 7071

// Each half of a corner is measured from its own end, so that both ends are exact.
pub fn round_corner(along: Int, out: Int) -> (Int, Int) {
  require 0 <= along <= stretch_length
  claim if out >= 0 { max(result.0, result.1) >= corner_radius * diagonal / unit }

  from_end = min(along, stretch_length - along)
  bend = bend_at(from_end)
  radius = bend.radius(out)
  (near, far) = (part(radius, bend.sine), part(radius, bend.cosine))
  if from_end == along { (near, far) } else { (far, near) }
}

// These are in parts of `unit`. Bending a stretch widens its loops, so the sea swells into the
// corner to keep them round.
data Bend { sine: Int, cosine: Int, swell: Int }

fn Bend.radius(self, out: Int) -> Int { corner_radius + (out + part(out, @swell)) / scale }

const knot_spacing = 250
const last_knot = stretch_length / 2 / knot_spacing

// The build works these out, which leaves the page and the prover only whole numbers.
const knots: List<Bend> = List.filled_by(last_knot + 1, knot => {
  angle = (45.0 * F64(knot) / F64(last_knot)).to_radians()
  Bend {
    sine: in_units(angle.sin()),
    cosine: in_units(angle.cos()),
    swell: in_units(0.34 * (2.0 * angle).sin().powi(4)),
  }
})

fn in_units(share: F64) -> Int { (share * F64(unit)).round().to_int_clamped() }

fn part(length: Int, units: Int) -> Int { length * units / unit }

fn blend(from: Int, to: Int, past: Int) -> Int { from + (to - from) * past / knot_spacing }

fn bend_at(from_end: Int) -> Bend {
  require 0 <= from_end <= stretch_length / 2
  claim 0 <= result.sine <= diagonal <= result.cosine <= unit and 0 <= result.swell <= 3400

  knot = min(from_end / knot_spacing, last_knot - 1)
  (from, to, past) = (knots[knot], knots[knot + 1], from_end - knot * knot_spacing)
  Bend {
    sine: blend(from.sine, to.sine, past),
    cosine: blend(from.cosine, to.cosine, past),
    swell: blend(from.swell, to.swell, past),
  }
}

// Until a stride past its middle, a corner is still well beyond the side that it's turning from.
// From a stride before, it's well beyond the side that it's turning to. The 540 is the
// room's margin of 450 and a line's clearance of 90, so a stride there keeps clear of the words.
pub proof fn a_corner_stands_out(along: Int, out: Int) {
  require 0 <= along <= stretch_length and 0 <= out <= sea_width
  claim if along <= stretch_length / 2 + longest_stride { round_corner(along, out).1 >= 540 }
  claim if along >= stretch_length / 2 - longest_stride { round_corner(along, out).0 >= 540 }

  from_end = min(along, stretch_length - along)
  prove if from_end >= stretch_length / 2 - longest_stride { bend_at(from_end).sine >= 6800 }
}

// The rest of this file proves that a millimeter along the shore is never far on the board.

spec fn Bend.is_near(self, other: Bend, units: Int) -> Bool {
  (@sine - other.sine).abs() <= units
    and (@cosine - other.cosine).abs() <= units
    and (@swell - other.swell).abs() <= units
}

proof fn knots_are_close(knot: Int) {
  require 0 <= knot < last_knot
  claim knots[knot].is_near(knots[knot + 1], knot_spacing)
}

proof fn blends_gently(from: Int, to: Int, past: Int) {
  require 0 <= from <= unit and 0 <= to <= unit and (to - from).abs() <= knot_spacing
  require 0 <= past < knot_spacing
  claim (blend(from, to, past + 1) - blend(from, to, past)).abs() <= 1
}

proof fn bends_gently(from_end: Int) {
  require 0 <= from_end < stretch_length / 2
  claim bend_at(from_end).is_near(bend_at(from_end + 1), 1)

  (knot, past) = (from_end / knot_spacing, from_end % knot_spacing)
  (from, to) = (knots[knot], knots[knot + 1])
  knots_are_close(knot)
  blends_gently(from.sine, to.sine, past)
  blends_gently(from.cosine, to.cosine, past)
  blends_gently(from.swell, to.swell, past)
  prove bend_at(from_end + 1).sine == blend(from.sine, to.sine, past + 1)
  prove bend_at(from_end + 1).cosine == blend(from.cosine, to.cosine, past + 1)
  prove bend_at(from_end + 1).swell == blend(from.swell, to.swell, past + 1)
}

proof fn parts_are_close(radius: Int, next_radius: Int, units: Int, next_units: Int) {
  require 0 <= radius <= unit and 0 <= next_radius <= unit and (next_radius - radius).abs() <= 1
  require 0 <= units <= unit and 0 <= next_units <= unit and (next_units - units).abs() <= 1
  claim (part(next_radius, next_units) - part(radius, units)).abs() <= 2
}

pub proof fn a_corner_never_tears(along: Int, out: Int) {
  require 0 <= along < stretch_length and 0 <= out <= sea_width
  claim (round_corner(along + 1, out).0 - round_corner(along, out).0).abs() <= 2
  claim (round_corner(along + 1, out).1 - round_corner(along, out).1).abs() <= 2

  from_end = min(along, stretch_length - along - 1)
  (bend, next) = (bend_at(from_end), bend_at(from_end + 1))
  bends_gently(from_end)
  parts_are_close(bend.radius(out), next.radius(out), bend.sine, next.sine)
  parts_are_close(bend.radius(out), next.radius(out), bend.cosine, next.cosine)

  // The two halves meet on the diagonal.
  prove bend_at(stretch_length / 2).sine == bend_at(stretch_length / 2).cosine
}
