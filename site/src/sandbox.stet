// A close view of one stretch along the top of the sign, where the seabed is molded. It's drawn
// from the sign's own reef and trails, but always on one board, so that it keeps its shape.
import ./board { Board }
import ./chart { Chart }
import ./measures { scale, stretch_width }
import ./molding { Tool, tool_radius }
import ./pigs { Pig }
import ./reef { Reef, Spot, sea_width, stretch_length }
import ./sign { Enamel, Sea, Shapes }
import ./sizes { Preset }
import ./stripe { Stripe }
import ./studio

// In the board's units, the view takes in this much of the next stretches, and of the island.
const overlap = 400
const inland = 100
const sea_height = sea_width / scale
const view_width = stretch_width + 2 * overlap
const view_height = sea_height + inland

const key_step = 1000

// The view is of the middle one of this board's three top stretches, so no corner is in sight.
const close_board = Board(Preset.shopfront.size(), :bold)
const origin = close_board.place(Spot { along: stretch_length, out: 0 })

live close_chart = Chart(studio.reef, studio.tide, close_board)
live close_stripes = studio.trails.map(trail => Stripe(trail, close_board))

pub view Sandbox(tool: Tool, picked: Pig?) {
  var cursor = Spot { along: stretch_length / 2, out: sea_width / 2 }
  var pointer: Int? = none

  // The reef as the key that's down last changed it.
  var dabbed: Reef? = none

  fn press(event: PointerEvent) {
    if event.button != 0 or studio.is_molding { return }
    @pointer = event.id
    @cursor = spot_under(event)
    studio.begin_stroke(tool, @cursor)
  }

  fn follow(event: PointerEvent) {
    if studio.is_molding and @pointer != event.id { return }
    @cursor = spot_under(event)
    studio.extend_stroke(@cursor)
  }

  fn press_key(event: KeyEvent) {
    if studio.is_molding or event.alt or event.ctrl or event.meta { return }
    match event.key {
      "ArrowLeft" => @cursor = nudged(@cursor, -key_step, 0)
      "ArrowRight" => @cursor = nudged(@cursor, key_step, 0)
      "ArrowUp" => @cursor = nudged(@cursor, 0, key_step)
      "ArrowDown" => @cursor = nudged(@cursor, 0, -key_step)
      " " | "Enter" => dab_by_key(event)
      else => return
    }

    event.prevent_default()
  }

  fn dab_by_key(event: KeyEvent) {
    if not event.repeat { @dabbed = none }
    changed = tool.dab(studio.reef, @cursor)
    if changed == studio.reef { return }
    if @dabbed == studio.reef { studio.amend_reef(changed) } else { studio.mold_reef(changed) }
    @dabbed = changed
  }

  <svg
    id="sandbox"
    viewBox="{-overlap} {-sea_height} {view_width} {view_height}"
    role="application"
    aria-label="Seabed"
    aria-describedby="sandbox-help"
    tabindex="0"
    on.pointerdown={press(event)}
    on.pointermove={follow(event)}
    on.pointerup={if @pointer == event.id { studio.finish_stroke() }}
    on.pointercancel={if @pointer == event.id { studio.cancel_stroke() }}
    on.keydown={press_key(event)}
  >
    <g transform="translate({-origin.x} {-origin.y})" pointer-events="none">
      <Shapes chart={@close_chart} stripes={@close_stripes} prefix="close-"/>
      <Sea
        board={close_board}
        chart={@close_chart}
        paints={studio.paints}
        sand={studio.paints.close_sand()}
        prefix="close-"
      />
      if picked is some(pig) {
        <use class="chin-line" href="#close-shallows-{pig.name}" fill="none"/>
        <Enamel pig={pig} paints={studio.paints} prefix="close-"/>
      } else {
        for pig in Pig.all {
          <Enamel pig={pig} paints={studio.paints} prefix="close-"/>
        }
      }
    </g>
    for x in [-overlap - 20, stretch_width] {
      <rect
        class="repeat"
        x={x}
        y={-sea_height - 20}
        width={overlap + 20}
        height={view_height + 40}
      />
    }
    <circle
      class="cursor"
      cx={@cursor.along / scale}
      cy={-@cursor.out / scale}
      r={tool_radius / scale}
    />
  </svg>
}

fn spot_under(event: PointerEvent) -> Spot {
  top_left = Spot { along: -overlap * scale, out: sea_width }
  per_pixel = F64(view_width * scale) / max(event.width, 1.0)
  top_left.shifted(event.x * per_pixel, -event.y * per_pixel)
}

fn nudged(spot: Spot, along: Int, out: Int) -> Spot {
  Spot {
    along: (spot.along + along).floor_mod(stretch_length),
    out: (spot.out + out).clamp(0, sea_width),
  }
}
