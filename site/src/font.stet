// The font that stands in for the brush. Just which one that is depends on the computer.
import browser
import ./lettering { Phrases }
import ./words { Words }

pub const family: Literal = "sans-serif"
pub const weight: Literal = "bold"

// This is in the alphabet's units, and so is a width.
pub const size = 108

// Most signs have no line in a font, so the canvas isn't made until one needs it.
pub fn measure(words: Words) -> Phrases {
  var ruler: OffscreenCanvasRenderingContext2D? = none
  Phrases(words, line => {
    pen = ruler else new_ruler()
    ruler = pen
    pen.measure_text(line).width.round().to_int() else panic("a width is a number")
  })
}

fn new_ruler() -> OffscreenCanvasRenderingContext2D {
  pen = OffscreenCanvas(1, 1).get_context("2d") else panic("there's no canvas to measure on")
  pen.font = "{weight} {size}px {family}"
  pen
}
