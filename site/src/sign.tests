import test_tabs { BrowserTab, css }
import ./boards
import ./coasts { Coast }
import ./design { Design }
import ./designs { example_on }
import ./drawn { saved_file, stripe_points }
import ./ink { Ink }
import ./reef { Reef, Spot, sea_width }
import ./rough { molded, rubble }
import ./sizes { Preset }
import ./tabs { open_finished }
import ./trail { Trail }
import ./wading { Wader }

with test_tabs

// Undoes the wrapping, by geometry alone. `side` counts clockwise from the top, and each odd one is
// a corner.
fn seabed_under(board: Board, x: F64, y: F64) -> (Int, Spot) {
  var across = x, up = -y
  var half_length = F64(board.across.half_length), to_side = F64(board.down.half_length)
  var stretches = board.across.stretches, next_stretches = board.down.stretches
  for side in 0..8 by 2 {
    (past_end, outward) = (across - half_length, up - to_side)
    if outward > 0.0 and past_end >= 0.0 {
      angle = past_end.atan2(outward)
      out = (past_end.hypot(outward) - 800.0) / (1.0 + 0.34 * (2.0 * angle).sin().powi(4))
      return (side + 1, in_centimeters(angle.to_degrees() / 90.0 * 2400.0, out))
    }

    if outward > 0.0 and across >= -half_length {
      along = (across + half_length) * F64(1200 * stretches) / half_length
      return (side, in_centimeters(along, outward - 800.0))
    }

    // Turns the board so that the next side is on top.
    (across, up, half_length, to_side) = (-up, across, to_side, half_length)
    (stretches, next_stretches) = (next_stretches, stretches)
  }

  panic("it's in the middle of the island")
}

fn in_centimeters(along: F64, out: F64) -> Spot {
  // Rounding to the nearest would move a spot that's at the very end of a cell into the next.
  Spot { along: 0, out: 0 }.shifted((along * 10.0).floor(), out * 10.0)
}

// Points are drawn to a whole unit, which round a corner can move them by this many millimeters.
const rounding = 40.0

test "all round every board, no stripe is drawn in water that's over its pig's chin" {
  set_time_limit(240s)
  (size, border) = each(boards.choices)
  board = Board(size, border)
  (reef, tide) =
    each((Coast.islets.reef(), 12), (Coast.islets.reef(), 8), (molded(88), 27), (rubble(5, 2), 40))
  tab = open_finished(Design { ..example_on(size, border), reef, tide })
  for (pig, chin) in [(Pig.sow, 75), (Pig.yearling, 52), (Pig.piglet, 32), (Pig.runt, 20)] {
    points = stripe_points(tab, pig)
    var sides = Set<Int>()
    for index, from in points {
      to = points[(index + 1) % points.size]
      for (x, y) in [(2 * from.x, 2 * from.y), (from.x + to.x, from.y + to.y)] {
        (side, spot) = seabed_under(board, F64(x) / 2.0, F64(y) / 2.0)
        sides.add(side)
        slack = if side % 2 == 1 { rounding } else { 0.0 }
        expect any along in [-slack, slack] {
          any out in [-slack, slack] {
            tide * 10 - reef.height(spot.shifted(along, out).cell()) <= chin * 10
          }
        }
      }
    }

    expect sides.size == 8
  }
}

test "each stripe is a closed line that makes one lap, and the same trail in every stretch" {
  set_time_limit(120s)
  (size, border) = each(boards.choices)
  board = Board(size, border)
  tab = open_finished(Design { ..example_on(size, border), reef: molded(162), tide: 40 })
  for pig in Pig.all {
    expect drawn.stripe_path(tab, pig).ends_with("Z")
    spots = stripe_points(tab, pig).map(point => seabed_under(board, F64(point.x), F64(point.y)).1)
    per_stretch = spots.size / board.stretches()
    var walked = 0
    for index, spot in spots {
      expect spot.distance_to_repeat(spots[(index + per_stretch) % spots.size]) < 2.0 * rounding
      next = spots[(index + 1) % spots.size]
      walked += (next.along - spot.along + 12_000).floor_mod(24_000) - 12_000
    }

    expect walked == 24_000 * (2 * board.across.stretches + 2 * board.down.stretches + 4)
  }
}

test "no enamel, shadow or resting pig is painted in the room for the words" {
  set_time_limit(120s)

  // With the sea dug out, the pigs all crowd by the shore.
  (reef, tide) = each((Coast.sandbar.reef(), 19), (Reef.shaped(_ => -5000), 60))
  tab = open_finished(Design { ..Design.example(), reef, tide })
  for preset in Preset.all {
    board = Board(preset.size(), :bold)
    tab.click(preset.label)
    strokes = ink.strokes_in(saved_file(tab))
    for pig in Pig.all {
      coats = strokes.filter(stroke => stroke.groups.has("enamel-{pig.name}"))
      portrait = strokes.filter(stroke => stroke.groups.has("pig-{pig.name}"))
      expect coats.size == 3 and not portrait.is_empty()
      for stroke in coats + portrait {
        expect not stroke.pieces.any(piece => piece.overlaps(board.room_for_words()))
      }
    }
  }
}

fn expect_on_the_board(pig: [Ink], board: Board) {
  // A long side can be up to half a unit shorter than the border that's drawn along it.
  (right, bottom) = (F64(board.across.half_length) + 3119.5, F64(board.down.half_length) + 3119.5)
  expect not pig.is_empty()
  for piece in pig.flat_map(stroke => stroke.pieces) {
    expect max(-piece.left, piece.right) <= right
    expect max(-piece.top, piece.bottom) <= bottom
  }
}

test "the sow is whole in the saved sign when she rests at the edge of the sea" {
  tab = open_finished(Design { ..Design.example(), reef: molded(149), tide: 1 })
  file = saved_file(tab)
  expect file.contains(`viewBox="-6720 -4320 13440 8640"`)
  sow = ink.strokes_in(file).filter(stroke => stroke.groups.has("pig-sow"))
  expect_on_the_board(sow, boards.shopfront)
}

test "on the longest boards, the whole sign is in view, and all four pigs are whole" {
  set_time_limit(480s)
  size = each(boards.in_mm(10_000, 1000), boards.in_mm(100, 1000))
  tab = open_finished(example_on(size, :fine))
  for (width, height) in [(1280, 800), (390, 844)] {
    tab.resize(width, height)
    sign = tab.bounding_box(css("#sign"))
    expect not tab.overflows_horizontally(css("html"))
    expect sign.y >= 0.0 and sign.y + sign.height <= F64(height)
    expect (sign.width / sign.height * F64(size.height) / F64(size.width) - 1.0).abs() < 0.001
  }

  board = Board(size, :fine)
  for pig in Pig.all {
    pose = Stripe(Trail(Wader { pig, reef: Coast.sandbar.reef(), tide: 26 }), board).pose(1.0)
    place = "translate({pose.x.to_fixed(0)} {pose.y.to_fixed(0)})"
    expect tab.attribute(css("#pig-{pig.name}"), "transform") == place
    expect_on_the_board(ink.strokes_in(Painter.html(pig, pose, board, :lagoon).text()), board)
  }
}

test "a pig is whole wherever it stands, and whichever way it faces" (
  pig: Pig,
  shape: u16,
  along: u32,
  inshore: u16,
  degrees: u16,
) {
  board = boards.any_board(shape)
  point = board.place(Spot { along, out: sea_width - inshore % sea_width })
  heading = F64(degrees % 360) - 180.0
  pose = Pose { x: F64(point.x), y: F64(point.y), heading, to_go: F64(along), painted: none }
  expect_on_the_board(ink.strokes_in(Painter.html(pig, pose, board, :lagoon).text()), board)
}

fn numbers_in(tab: BrowserTab, selector: Str, names: [Str]) -> List<F64> {
  words = names.map(name => tab.attribute(css(selector), name) else "").join(" ").words().list()
  words.map(word => word.to_float() else panic("it's no number"))
}

test "the picture has the board's size and proportions, and the frame fills it" {
  set_time_limit(120s)
  (size, border) = each(boards.choices)
  tab = open_finished(example_on(size, border))
  for (name, length) in [("width", size.width), ("height", size.height)] {
    stated = tab.attribute(css("#sign"), name) else ""
    expect stated.strip_suffix("mm")?.to_float() == F64(length) / 1000.0
  }

  picture = numbers_in(tab, "#sign", ["viewBox"])
  expect (picture[2] / picture[3] - F64(size.width) / F64(size.height)).abs() < 0.000_001
  expect numbers_in(tab, "#frame", ["x", "y", "width", "height"]) == picture
  expect tab.attribute(css("#frame"), "rx") is none

  // The border is equally deep all round, to within the rounding of a long side.
  room = numbers_in(tab, "#room rect", ["x", "y"])
  for axis in 0..2 {
    expect picture[axis] == -picture[axis + 2] / 2.0
    expect (room[axis] - picture[axis] - 2670.0).abs() <= 0.5
  }
}
