// Turns a trip, which goes from cell to cell, into the flowing line that a pig really walks.
//
// The line is drawn taut like a string that's wound round three pegs: the curl, and a turn at each
// end. A footprint only moves if the strides on both sides of it have good footing.
import ./chin_line { ChinLine }
import ./reef { Cell, Spot, cell_size }
import ./trips { Curl, Trip }
import ./wading { Wader, is_one_stride }

const step_length = 300.0
const shuffle_length = 60.0
const rounding_passes = 30

// A footprint that's this near to the line between its neighbors doesn't show.
const unseen_bend = 12.0

data Peg { center: Spot, radius: F64 }

data Footing { wader: read Wader, chin_line: ChinLine }

// Whether a pig that's safely at `from` may stride to `to`. The chin line that's drawn cuts into
// some cells that it could stand in, so it heeds both.
fn Footing.allows(self, from: Spot, to: Spot) -> Bool {
  // Most strides start too far from deep water to reach it.
  if not @chin_line.is_near(from) { return is_one_stride(from, to) }
  @wader.can_stride(from, to) and not @chin_line.is_crossed(from, to)
}

pub fn footprints(wader: Wader, trip: Trip) -> List<Spot> {
  footing = Footing { wader, chin_line: ChinLine(wader) }
  var spots = in_short_steps(outline(trip))
  last = spots.size - 1
  curl = Peg { center: trip.curl.cell.center(), radius: F64(trip.curl.radius) }
  turns = [turn_at(spots[0], trip), turn_at(spots[last], trip)]
  for _ in 0..last / 3 {
    for at in 1..last { ease(edit spots, at, footing, curl, turns[2 * at / last]) }
    for at in reverse 1..last { ease(edit spots, at, footing, curl, turns[2 * at / last]) }
  }

  for _ in 0..rounding_passes {
    for at in 1..last { round_off(edit spots, at, footing) }
  }

  thinned(spots, footing)
}

// A pig leaves and arrives along the beach, so that one trip flows into the next without a kink.
fn turn_at(home: Spot, trip: Trip) -> Peg {
  radius = trip.turn_cells * cell_size
  Peg { center: Spot { ..home, out: home.out + radius }, radius: F64(radius) }
}

// Out to the curl, around its far side, and home.
fn outline(trip: Trip) -> List<Spot> {
  way_out = as_far_as(trip.curl, trip.way_out)
  way_back = as_far_as(trip.curl, trip.way_home.reversed())
  start = bearing(trip.curl, way_out)
  sweep = bearing(trip.curl, way_back) + 360.0.to_radians() - start
  steps = (sweep * F64(trip.curl.radius) / step_length).ceil().to_int_clamped(1)
  around =
    List.filled_by(steps + 1, step => on_curl(trip.curl, start + sweep * F64(step) / F64(steps)))
  way_out + around + way_back.reversed()
}

// The way from the beach, up to its first spot inside the curl.
fn as_far_as(curl: Curl, way: [Cell]) -> List<Spot> {
  var spots = List<Spot>()
  for cell in way {
    spots.push(cell.center())
    if cell.center().distance_to(curl.cell.center()) <= F64(curl.radius) { break }
  }

  spots
}

// The side of the curl that a way comes from, as an angle where zero is the shore's side.
fn bearing(curl: Curl, way: [Spot]) -> F64 {
  (from, center) = (way[max(way.size - 2, 0)], curl.cell.center())
  F64(from.along - center.along).atan2(F64(center.out - from.out))
}

fn on_curl(curl: Curl, angle: F64) -> Spot {
  curl.cell.center().shifted(F64(curl.radius) * angle.sin(), F64(-curl.radius) * angle.cos())
}

fn in_short_steps(corners: [Spot]) -> List<Spot> {
  var spots: List<Spot> = [corners[0]]
  for at in 1..corners.size {
    (from, to) = (corners[at - 1], corners[at])
    steps = (from.distance_to(to) / step_length).ceil().to_int_clamped()
    for step in 1..=steps { spots.push(from.toward(to, F64(step) / F64(steps))) }
  }

  spots
}

// Moves one footprint toward the middle of its neighbors, if the water there allows it.
fn ease(edit spots: [Spot], at: Int, footing: Footing, curl: Peg, turn: Peg) {
  (before, after) = (spots[at - 1], spots[at + 1])
  middle = Spot { along: (before.along + after.along) / 2, out: (before.out + after.out) / 2 }
  wanted = curl.pushed_out(turn.pushed_out(middle))
  if wanted == spots[at] { return }
  if footing.allows(before, wanted) and footing.allows(wanted, after) {
    spots[at] = wanted
  } else if turn.center.distance_to(middle) < turn.radius - shuffle_length {
    // From well inside a turn it's too far for one stride, so the footprint shuffles out.
    nearer = middle.toward(wanted, shuffle_length / max(middle.distance_to(wanted), shuffle_length))
    if footing.allows(before, nearer) and footing.allows(nearer, after) { spots[at] = nearer }
  }
}

fn Peg.pushed_out(self, spot: Spot) -> Spot {
  distance = @center.distance_to(spot)
  if 0.0 < distance < @radius { @center.toward(spot, @radius / distance) } else { spot }
}

// A taut line has a corner wherever it catches on deep water. The footprints nearby swing wide of
// it, each toward the curve that runs through its four neighbors.
fn round_off(edit spots: [Spot], corner: Int, footing: Footing) {
  if not is_sharp(spots[corner - 1], spots[corner], spots[corner + 1]) { return }
  for at in max(corner - 3, 2)..min(corner + 4, spots.size - 2) {
    (before, after) = (spots[at - 1], spots[at + 1])
    wanted = spots[at - 2].toward(spots[at + 2], 0.5).toward(before.toward(after, 0.5), 4.0 / 3.0)
    if footing.allows(before, wanted) and footing.allows(wanted, after) { spots[at] = wanted }
  }
}

// Whether the line turns by 45 degrees or more.
fn is_sharp(before: Spot, here: Spot, after: Spot) -> Bool {
  ahead = (here.along - before.along) * (after.along - here.along)
    + (here.out - before.out) * (after.out - here.out)
  F64(ahead) <= 0.707 * before.distance_to(here) * here.distance_to(after)
}

fn thinned(spots: [Spot], footing: Footing) -> List<Spot> {
  var kept: List<Spot> = [spots[0]]
  for at in 1..spots.size - 1 {
    (before, after) = (kept[kept.size - 1], spots[at + 1])
    is_seen = spots[at].distance_to(before.toward(after, 0.5)) > unseen_bend
    if is_seen or not footing.allows(before, after) { kept.push(spots[at]) }
  }

  kept.push(spots[spots.size - 1])
  kept
}
