// Paints the words, with a block shadow under the larger ones and a gleam on top.
import ./alphabet { accent_scale }
import ./board { Area }
import ./brush { side_margin }
import ./font
import ./lettering { Line, headroom, line_height, name_brush }
import ./paints { Trim }
import ./phrase { Run }

pub view Letters(lines: [Line], room: Area, trim: Trim) {
  // A font's letters can be any height, so they're cut off where the room ends.
  <clipPath id="room">
    <rect
      x={-room.half_width}
      y={-room.half_height}
      width={2 * room.half_width}
      height={2 * room.half_height}
    />
  </clipPath>
  <g id="words" clip-path="url(#room)" fill="none" stroke-linecap="round" stroke-linejoin="round">
    for index, line in lines key index { <PaintedLine line={line} trim={trim}/> }
  </g>
}

// A heading for the page, in the same hand as the sign.
pub view Masthead(text: Str) {
  run = Run.by_brush(text)

  <svg
    viewBox="0 -20 {run.width} 145"
    role="img"
    aria-label={text}
    fill="none"
    stroke-linecap="round"
    stroke-linejoin="round"
  >
    <Coat run={run} color="#0a3350" width={22}/>
  </svg>
}

view PaintedLine(line: Line, trim: Trim) {
  size = (F64(line.height) / F64(line_height)).to_fixed(3)

  <g
    transform="translate(0 {line.top}) scale({size}) translate({-line.run.width / 2} {headroom})"
    aria-label={line.run.text}
    direction={if line.runs_leftward { "rtl" } else { "ltr" }}
  >
    if line.is_name {
      for depth in [9, 6, 3] {
        <Coat run={line.run} offset={depth} color={trim.shade} width={name_brush}/>
      }
      <Coat run={line.run} color={trim.letters} width={name_brush}/>
      if not line.run.is_in_a_font() {
        <g stroke-opacity="0.5"><Coat run={line.run} offset={-4} color="#fff" width={3}/></g>
      }
    } else {
      <Coat run={line.run} color={trim.small_letters} width={17}/>
    }
  </g>
}

// The slant and the shadow both reach to the right, so every coat starts a little to the left.
view Coat(run: Run, color: Literal, width: Int, offset: Int = 0) {
  <g
    transform="translate({offset - 5} {offset}) skewX(-7)"
    stroke={color}
    color={color}
    stroke-width={width}
  >
    <Strokes run={run}/>
  </g>
}

view Strokes(run: Run) {
  match run.hand {
    :brush(marks) => for index, mark in marks key index {
      size = if mark.is_accent { accent_scale } else { 1.0 }
      <path d={mark.strokes} transform="translate({mark.x} 0) scale({size})"/>
    }
    :font(text) => {
      // The length is this computer's own for the line. It keeps the line whole in another's font.
      <text
        x={run.width / 2}
        y="80"
        text-anchor="middle"
        textLength={run.width - 2 * side_margin}
        lengthAdjust="spacingAndGlyphs"
        font-family={font.family}
        font-size={font.size}
        font-weight={font.weight}
        fill="currentColor"
        stroke="none"
      >
        {text}
      </text>
    }
  }
}
