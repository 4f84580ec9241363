// Shows the sign, sends the pigs round it, and saves it.
import browser
import icons { Icon }
import unicode
import ./sign { Sign }
import ./studio

const seconds_per_stretch = 2.5

// The pigs hurry on a long board, so that it's done well within a minute.
const most_seconds = 45.0

// The page opens with the border nearly done, so that there's both a sign to see and pigs at work.
const opening_progress = 0.84

var progress = 1.0

task open {
  if not Window.matches_media("(prefers-reduced-motion: reduce)") { paint(opening_progress) }
}

action paint(start: F64) {
  restart if running

  @progress = start
  var last_frame = await Window.next_frame()
  while @progress < 1.0 {
    now = await Window.next_frame()

    // A hidden tab gets no frames, so the pigs wait for it to come back. A slow frame counts.
    seconds = (now - last_frame).clamp(0.0, 1000.0) / 1000.0
    last_frame = now
    lap_seconds = min(seconds_per_stretch * F64(studio.board.stretches()), most_seconds)
    @progress = min(@progress + seconds / lap_seconds, 1.0)
  }
}

fn finish_painting() {
  paint.stop()
  @progress = 1.0
}

// The file is a copy of what's on the screen. The pigs finish first, so that its border is whole.
action save() {
  skip if running

  finish_painting()
  await next_draw()
  drawing = document.get_element_by_id("sign") else panic("the sign is always drawn")
  source = XMLSerializer().serialize_to_string(drawing)
  Files.download(File([source], file_name(studio.words.name), type: "image/svg+xml"))
}

fn file_name(shop_name: Str) -> Text {
  var plain = ""
  for letter in unicode.lower(shop_name).chars {
    plain.push_char(if unicode.is_word_char(letter) { letter } else { ' ' })
  }

  "{plain} sign.svg".words().list().join("-")
}

pub view Easel() {
  // The style sheet fits the sign's box to its proportions, so no margin shows round the frame.
  <div class="stand" style.--proportions={F64(studio.size.width) / F64(studio.size.height)}>
    <Sign
      size={studio.size}
      board={studio.board}
      paints={studio.paints}
      chart={studio.chart}
      stripes={studio.stripes}
      lines={studio.lines}
      progress={@progress}
    />
  </div>
}

pub view EaselButtons() {
  <div class="row">
    <button class="paint" on.click={if paint.running { finish_painting() } else { paint(0.0) }}>
      if paint.running {
        <Icon name={icons.fast_forward}/>"Finish painting"
      } else {
        <Icon name={icons.paintbrush}/>"Watch them paint"
      }
    </button>
    <button class="primary" disabled={studio.refusal is not none} on.click={save()}>
      <Icon name={icons.download}/>"Save as SVG"
    </button>
  </div>
}
