// A pig's whole walk through one stretch. The planning and the footwork only propose a line, and
// this file decides whether it's walked, so nothing else has to be proved.
import ./chin_line { ChinLine }
import ./footwork
import ./pigs { Pig }
import ./reef { Cell, Spot, columns, stretch_length }
import ./trips
import ./wading { Tide, Wader, is_between, is_within_depth, longest_stride }

pub type Trail { pub readonly wader: Wader, pub readonly spots: List<Spot> }
  claim @spots.size >= 2
  // The pig is within its depth at every footprint, and everywhere between one and the next.
  claim every at in 1..@spots.size {
    every spot: Spot {
      if is_between(spot, @spots[at - 1], @spots[at]) { is_within_depth(@wader, spot) }
    }
  }
  claim every at in 1..@spots.size {
    (@spots[at].along - @spots[at - 1].along).abs() <= longest_stride
      and (@spots[at].out - @spots[at - 1].out).abs() <= longest_stride
  }
  // It sets out from its home, and ends exactly where the next stretch's trail begins.
  claim @spots[0] == @wader.pig.home(0).center()
  claim @spots[@spots.size - 1].along == @spots[0].along + stretch_length
  claim @spots[@spots.size - 1].out == @spots[0].out

pub fn Trail.new(wader: Wader) -> Trail {
  claim result.wader == wader

  proposed = propose(wader)
  Trail { wader, spots: if can_walk(wader, proposed) { proposed } else { along_the_beach(wader) } }
}

// The trail of a pig that may be held at a tide of its own. `wader` has the slider's tide.
pub fn Trail.held_at(hold: Tide?, wader: Wader) -> Trail {
  // A pig that isn't held follows the slider, and one that is keeps its trail as the tide falls.
  claim if hold is none { result == Trail(wader) }
  claim if hold is some(tide) and tide >= wader.tide { result == Trail(Wader { ..wader, tide }) }

  // As the tide rises, it has that same trail or the slider's, and never some other.
  claim if hold is some(tide) {
    result == Trail(Wader { ..wader, tide }) or result == Trail(wader)
  }

  // Whatever the hold, it's never over its chin in the water that's shown.
  claim every at in 1..result.spots.size {
    every spot: Spot {
      if is_between(spot, result.spots[at - 1], result.spots[at]) { is_within_depth(wader, spot) }
    }
  }

  tide = hold else return Trail(wader)
  held = Trail(Wader { ..wader, tide })
  if tide >= wader.tide or can_retrace(wader, held.spots) { held } else { Trail(wader) }
}

// Which footprint is farthest from shore.
pub fn Trail.tip_index(self) -> Int {
  var tip = 0
  for index, spot in @spots {
    if spot.out > @spots[tip].out { tip = index }
  }

  tip
}

fn propose(wader: Wader) -> List<Spot> {
  var spots: List<Spot> = [wader.pig.home(0).center()]
  for trip in trips.plan(wader) { spots.extend(footwork.footprints(wader, trip)[1..]) }
  spots
}

fn can_walk(wader: Wader, spots: [Spot]) -> Bool {
  home = wader.pig.home(0)
  spots.size >= 2
    and spots[0] == home.center()
    and spots[spots.size - 1] == Cell { ..home, column: home.column + columns }.center()
    and every at in 1..spots.size { wader.can_stride(spots[at - 1], spots[at]) }
}

// Whether a line that was planned at a lower tide is still safe, and is drawn inside the chin line.
fn can_retrace(wader: Wader, spots: [Spot]) -> Bool {
  can_walk(wader, spots) and not ChinLine(wader).is_crossed_along(spots)
}

// No reef is known to need this, but it's safe on all of them.
fn along_the_beach(wader: Wader) -> List<Spot> {
  claim can_walk(wader, result)

  home = wader.pig.home(0)
  List.filled_by(columns + 1, step => Cell { ..home, column: home.column + step }.center())
}
