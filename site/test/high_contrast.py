#!/usr/bin/env python3
"""Measures the page's contrast from its pixels, with dark and with light forced colors.

This is a script because a page test can't force colors, or read the screen's pixels.
"""
import sys

sys.dont_write_bytecode = True
from support.page import PIGS, STILL, enter, open_page, press, type_words
from support.turns import take_turn

SETTLE = """async () => {
  await controls.nextFrame()
  for (const animation of document.getAnimations()) animation.finish()
}"""

# The middle of each text in these elements. That's only letters and what's behind them, even if it's
# a tilted badge.
TEXTS = """selector => [...document.querySelectorAll(selector)]
  .filter(element => element.checkVisibility() && !element.closest(":disabled, svg"))
  .flatMap(element => [...element.childNodes])
  .filter(node => node instanceof Text && node.data.trim())
  .flatMap(node => {
    const range = new Range()
    range.selectNode(node)
    return [...range.getClientRects()].map(({ x, y, width, height }) =>
      [node.data, [x + 0.1 * width, y + 0.35 * height, 0.8 * width, 0.3 * height]])
  })"""

BOXES = """selector => [...document.querySelectorAll(selector)].map(element => {
  const { x, y, width, height } = element.getBoundingClientRect()
  return [element.ariaLabel ?? element.textContent, [x, y, width, height]]
})"""

# The least and greatest luminance in each box, as WCAG defines it.
LUMINANCES = """async (picture, boxes) => {
  const bytes = Uint8Array.from(atob(picture), letter => letter.charCodeAt(0))
  const image = await createImageBitmap(new Blob([bytes]))
  const canvas = new OffscreenCanvas(image.width, image.height).getContext("2d")
  canvas.drawImage(image, 0, 0)
  const linear = byte => byte <= 10 ? byte / 255 / 12.92 : ((byte / 255 + 0.055) / 1.055) ** 2.4
  return boxes.map(box => {
    const { data } = canvas.getImageData(...box.map(length => length * devicePixelRatio))
    let [least, most] = [1, 0]
    for (let at = 0; at < data.length; at += 4) {
      if (!data[at + 3]) throw Error("a box is off the screen")
      const light = 0.2126 * linear(data[at]) + 0.7152 * linear(data[at + 1]) + 0.0722 * linear(data[at + 2])
      ;[least, most] = [Math.min(least, light), Math.max(most, light)]
    }
    return [least, most]
  })
}"""


def contrast(luminances):
    return (max(luminances) + 0.05) / (min(luminances) + 0.05)


def colors(forced, scheme):
    return {**STILL, "forced-colors": forced, "prefers-color-scheme": scheme}


def luminances(tab, boxes):
    tab.run(SETTLE)
    return tab.run(LUMINANCES, tab.screenshot(), boxes)


def faint(tab, parts, least):
    """The parts that have too little contrast within their boxes."""
    found = luminances(tab, [box for _, box in parts])
    return [f"{ascii(name)} at {contrast(lights):.1f}"
            for (name, _), lights in zip(parts, found) if contrast(lights) < least]


def track_slices(tab):
    """Thin slices across the tide's slider, from one end of it to the other."""
    [(_, (x, y, width, height))] = tab.run(BOXES, "#tide")
    return [("the tide's track", [x + 3 + (width - 7) * at / 50, y, 1, height]) for at in range(51)]


def check_the_parts_with_colors_of_their_own(tab, scheme):
    badges = tab.run(TEXTS, "mark")
    assert sorted(name for name, _ in badges) == ["Sandbar!"] + ["Too deep!"] * 3
    labels = tab.run(TEXTS, "[aria-pressed=true]")
    assert len(labels) == 9, "four holds, a tool, a board, a unit, a border and paints are pressed"
    lost = faint(tab, badges + labels + tab.run(BOXES, "h1 svg"), 4.5)
    lost += faint(tab, track_slices(tab), 3)[:1]
    assert not lost, f"with {scheme} colors, these are hard to see: {', '.join(lost)}"


def point_at(tab, box):
    x, y, width, height = box
    tab.call("Input.dispatchMouseEvent", type="mouseMoved", x=x + width - 8, y=y + height / 2)


def check_everything_can_be_read(tab, where):
    lost = faint(tab, tab.run(TEXTS, "main *"), 4.5)
    lost += faint(tab, tab.run(BOXES, "h1 svg, button:enabled > svg, label > svg"), 3)
    assert not lost, f"{where}, these are hard to see: {', '.join(lost)}"


def check_pressed_buttons_stand_out(tab, where):
    """Each is filled differently from every button that isn't pressed, just inside its right edge."""
    buttons = tab.run(BOXES, "[aria-pressed=true]")
    others = tab.run(BOXES, "[aria-pressed=false]")
    spots = [[x + width - 4, y + height / 2, 1, 1] for _, (x, y, width, height) in buttons + others]
    fills = [least for least, _ in luminances(tab, spots)]
    for (name, _), fill in zip(buttons, fills):
        least = min(contrast([fill, other]) for other in fills[len(buttons):])
        assert least >= 3, f"{where}, {ascii(name)} doesn't look pressed"


def check_the_whole_page(tab, scheme):
    # These bring out the note about the size, a picked card and a Hold that isn't pressed.
    enter(tab, "Width", "1")
    press(tab, "Hold Mele")
    for pig in ["yearling", "piglet"]:
        tab.run("pig => document.querySelector(`#card-${pig}`).click()", pig)
        check_everything_can_be_read(tab, f"with {scheme} colors")
        check_pressed_buttons_stand_out(tab, f"with {scheme} colors")

    one_of_each_kind = ".tools > :first-child, #card-piglet, #card-piglet + .hold, .sides button"
    for name, box in tab.run(BOXES, one_of_each_kind):
        point_at(tab, box)
        check_everything_can_be_read(tab, f"with {scheme} colors and the pointer on {ascii(name)}")


def check_the_sign_keeps_its_paints(tab, scheme):
    """The file is this element as text, so that has to be the same too."""
    tab.run("""() => {
      const sign = document.body.appendChild(document.querySelector("#sign"))
      sign.style = "position: fixed; inset: 0 auto auto 0; z-index: 9; width: 700px; height: 450px"
    }""")
    signs = []
    for forced in ["active", "none"]:
        tab.set_media(colors(forced, scheme))
        tab.run(SETTLE)
        inside = {"x": 1, "y": 1, "width": 698, "height": 448, "scale": 1}
        signs.append([tab.call("Page.captureScreenshot", clip=inside),
                      tab.run("() => document.querySelector('#sign').outerHTML")])
    assert signs[0] == signs[1], f"{scheme} colors change the sign"


def main():
    take_turn()
    for scheme in ["dark", "light"]:
        with open_page(colors("active", scheme), window=(1400, 1200), pixel_ratio=2) as tab:
            type_words(tab, "Mālō e lelei", "Li’l Bill ♥", "Fresh clams")
            for pig in PIGS:
                press(tab, f"Hold {pig}")
            enter(tab, "Tide", 27)

            # Pictures are much quicker to take without the sign, which is checked last.
            tab.run("() => { document.querySelector('.stand').style.opacity = 0 }")
            tab.run(SETTLE)
            check_the_parts_with_colors_of_their_own(tab, scheme)
            check_the_whole_page(tab, scheme)
            check_the_sign_keeps_its_paints(tab, scheme)


main()
