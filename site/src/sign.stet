// The sign itself. It's saved just as it's drawn, so nothing in it may rely on a style sheet.
import ./board { Area, Board }
import ./chart { Chart, closed_path }
import ./enamel { Coat }
import ./lettering { Line }
import ./letters { Letters }
import ./measures { sea_radius }
import ./paints { Paints, trim }
import ./pigs { Pig }
import ./portrait { Portrait }
import ./sizes { BoardSize, decimal_text, in_millimeters }
import ./stripe { Pose, Stripe }

pub view Sign(
  size: BoardSize,
  board: Board,
  paints: Paints,
  chart: Chart,
  stripes: [Stripe],
  lines: [Line],
  progress: F64,
) {
  (left, width) = span(size.width, size, board)
  (top, height) = span(size.height, size, board)
  wording = lines.map(line => line.run.text).join(" ")

  // A viewer rounds the size to its own pixels. With `slice`, that can't leave a bare hairline.
  <svg
    id="sign"
    width={in_millimeters(size.width)}
    height={in_millimeters(size.height)}
    viewBox="{left} {top} {width} {height}"
    preserveAspectRatio="xMidYMid slice"
    role="img"
    aria-label="A shop sign with a border painted by pigs. {wording}"
  >
    <Shapes chart={chart} stripes={stripes}/>
    <rect id="frame" x={left} y={top} width={width} height={height} fill={trim(paints).frame}/>
    <Panel area={board.area(sea_radius + 45)} radius={260} fill={paints.enamel(:yearling)}/>
    <Sea board={board} chart={chart} paints={paints} sand={paints.sand}/>
    for stripe in stripes key stripe.pig {
      // One dash covers as much as the pig has painted so far.
      dash = stripe.pose(progress).painted.map(length => "{length.to_fixed(0)} 9999999")
      <g id="enamel-{stripe.pig.name}" stroke-dasharray={dash}>
        <Enamel pig={stripe.pig} paints={paints}/>
      </g>
    }
    for stripe in stripes key stripe.pig {
      <Painter pig={stripe.pig} pose={stripe.pose(progress)} board={board} paints={paints}/>
    }
    <Letters lines={lines} room={board.room_for_words()} trim={trim(paints)}/>
  </svg>
}

// Where the picture begins, and how long it is, in the board's units. The border is drawn in whole
// units, but this isn't, since the frame would then stop short of the real board's ends.
fn span(length: Int, size: BoardSize, board: Board) -> (Text, Text) {
  half = 1000 * board.edge().shorter_half() * length / size.shorter()
  ("-{decimal_text(half, places: 3)}", decimal_text(2 * half, places: 3))
}

// The close view has shapes of its own, whose ids begin with a prefix.
pub view Shapes(chart: Chart, stripes: [Stripe], prefix: Literal = "") {
  <defs>
    for pig in Pig.all {
      <path id="{prefix}shallows-{pig.name}" d={chart.shallows[Int(pig)]} fill-rule="evenodd"/>
    }
    for stripe in stripes key stripe.pig {
      <path
        id="{prefix}stripe-{stripe.pig.name}"
        d={closed_path(stripe.points)}
        fill="none"
        stroke-linejoin="round"
        stroke-linecap="round"
      />
    }
  </defs>
}

pub view Sea(board: Board, chart: Chart, paints: Paints, sand: Literal, prefix: Literal = "") {
  <g id="{prefix}sea">
    <Panel area={board.area(sea_radius)} radius={220} fill={paints.ocean}/>
    for pig in Pig.all {
      <use href="#{prefix}shallows-{pig.name}" fill={paints.shallows} fill-opacity="0.24"/>
    }
    <path id="{prefix}sand" d={chart.sand} fill={sand} fill-rule="evenodd"/>
  </g>
}

view Panel(area: Area, radius: Int, fill: Literal) {
  <rect
    x={-area.half_width}
    y={-area.half_height}
    width={2 * area.half_width}
    height={2 * area.half_height}
    rx={radius}
    fill={fill}
  />
}

pub view Enamel(pig: Pig, paints: Paints, prefix: Literal = "") {
  line: HtmlName = "{prefix}stripe-{pig.name}"

  if paints.outlines(pig) {
    <StripeCoat line={line} coat={enamel.outline(pig)} color={trim(paints).ink}/>
  } else {
    <StripeCoat line={line} coat={enamel.shadow(pig)} color={trim(paints).ink} opacity={0.55}/>
  }
  <StripeCoat line={line} coat={enamel.color(pig)} color={paints.enamel(pig)}/>
  <StripeCoat line={line} coat={enamel.gleam(pig)} color="#fff" opacity={0.6}/>
}

view StripeCoat(line: HtmlName, coat: Coat, color: Literal, opacity: F64? = none) {
  <use
    href="#{line}"
    x={coat.x}
    y={coat.y}
    stroke={color}
    stroke-width={coat.width}
    stroke-opacity={opacity}
  />
}

table portrait_size(pig: Pig) -> F64 {
  :sow      => 9.0
  :yearling => 6.8
  :piglet   => 5.4
  :runt     => 4.4
}

view Painter(pig: Pig, pose: Pose, board: Board, paints: Paints) {
  size = portrait_size(pig)

  // A pig that's heading left is flipped, so that its feet stay below it.
  upright = if pose.heading.abs() > 90.0 { -size } else { size }
  swing = (24.0 * (pose.to_go / 130.0).sin()).to_int_clamped()

  // The picture ends at the frame, so a pig that would overhang it is drawn a little farther in.
  (across, down) = portrait.reach(pose.heading)
  right = F64(board.edge().half_width) - size * across
  bottom = F64(board.edge().half_height) - size * down
  (x, y) = (pose.x.clamp(-right, right), pose.y.clamp(-bottom, bottom))

  <g id="pig-{pig.name}" transform="translate({x.to_fixed(0)} {y.to_fixed(0)})">
    <g transform="rotate({pose.heading.to_fixed(0)}) scale({size} {upright})">
      <Portrait pig={pig} enamel={paints.enamel(pig)} swing={swing}/>
    </g>
  </g>
}
