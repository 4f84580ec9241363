#!/usr/bin/env python3
"""Saves signs from the built site, opens each file alone, and compares its pixels with the screen's.

This is a script because a page test can't read the screen's pixels.
"""
import dataclasses
import sys

sys.dont_write_bytecode = True
from support.page import enter, open_page, press, type_size, visit_page
from support.turns import take_turn


@dataclasses.dataclass
class Case:
    name: str
    buttons: list[str]
    window: tuple[int, int] = (1280, 800)
    scheme: str = "light"
    size: tuple[str, str] | None = None  # The width and height to type, in centimeters.
    holds: dict[str, int] = dataclasses.field(default_factory=dict)  # The tide for each held pig.
    tide: int | None = None


# These take in every board button, border and set of paints, each layout, and lines in a font.
# Each begins with the design that the one before it left.
CASES = [
    Case("Salty Snout", ["Shopfront", "Lagoon"]),
    Case('Pā & "Sons"', ["Plank", "Barkcloth", "Spit"], window=(1920, 1080), scheme="dark"),
    Case("Þorn; 100% fine <fish>", ["Square", "Gold leaf", "Islets"], window=(1000, 900)),
    Case("(Þ) שלום 12!", ["Tall", "Ice cream", "Slope"], window=(390, 900), scheme="dark"),
    Case("مفتوح كل يوم 9:00-17:00", ["Tall", "Lagoon"]),
    Case("The Reef", ["Bold", "Lagoon"], window=(1440, 900), size=("300", "60")),
    Case("The Reef", ["Medium", "Barkcloth"], window=(1440, 900), size=("121.92", "60.33")),
    Case("W" * 40, ["Fine", "Lagoon"], window=(1440, 900), size=("10", "100")),
    Case("Salty Snout", ["Tall", "Bold"], holds={"Siʻi": 26, "Lupe": 5}, tide=12),
]

# Chromium stretches an SVG in a page to whole pixels, but not one in a file, so this trims it first.
# It also smooths edges differently in a sticky element's own layer, so this lets the sign scroll.
FIND_SIGN = """() => {
  for (const holder of document.querySelectorAll(".easel, .stand")) holder.style.position = "static"
  const sign = document.querySelector("#sign")
  const { width, height } = sign.getBoundingClientRect()
  sign.style.width = `${Math.floor(width)}px`
  sign.style.height = `${Math.floor(height)}px`
  const background = getComputedStyle(document.body).backgroundColor
  return { ...sign.getBoundingClientRect().toJSON(), background }
}"""

# The file gets the sign's place and the color behind it, and nothing else from the page.
PLACE_FILE = """({ x, y, width, height, background }) => {
  document.documentElement.style = `position: absolute; left: ${x}px; top: ${y}px;
    width: ${width}px; height: ${height}px; background: ${background}`
}"""

COMPARE = """async (pictures, { x, y, width, height }) => {
  const [screen, file] = await Promise.all(pictures.map(async picture => {
    const image = new Image()
    image.src = `data:image/png;base64,${picture}`
    await image.decode()
    if (y < 0 || y + height > image.height) throw Error("some of the sign is off the screen")
    const canvas = new OffscreenCanvas(image.width, image.height).getContext("2d")
    canvas.drawImage(image, 0, 0)
    return new Uint32Array(canvas.getImageData(x, y, width, height).data.buffer)
  }))
  return [screen.filter((pixel, at) => pixel != file[at]).length, new Set(screen).size]
}"""

# Draws the file as a printer would, and returns its size in millimeters, and its corners' opacity.
PRINT_FILE = """async source => {
  const root = new DOMParser().parseFromString(source, "image/svg+xml").documentElement
  const size = [root.width, root.height].map(side => side.baseVal.value / 96 * 25.4)
  const [width, height] = size.map(side => Math.round(side / Math.max(...size) * 2000))
  const image = new Image()
  image.src = `data:image/svg+xml,${encodeURIComponent(source)}`
  await image.decode()
  const canvas = new OffscreenCanvas(width, height).getContext("2d")
  canvas.drawImage(image, 0, 0, width, height)
  const opacity = (x, y) => canvas.getImageData(x, y, 1, 1).data[3]
  return [size, [0, width - 1].flatMap(x => [0, height - 1].map(y => opacity(x, y)))]
}"""


def make_sign(tab, case):
    if case.size:
        type_size(tab, *case.size)
    enter(tab, "Name", case.name)
    for button in case.buttons:
        press(tab, button)
    for pig, tide in case.holds.items():
        enter(tab, "Tide", tide)
        press(tab, f"Hold {pig}")
    if case.tide is not None:
        enter(tab, "Tide", case.tide)


def check(tab, case):
    name = case.name
    tab.resize(*case.window)
    tab.set_media({"prefers-color-scheme": case.scheme})
    visit_page(tab)
    make_sign(tab, case)
    file = tab.download(lambda: press(tab, "Save as SVG"))
    place, on_screen = tab.run(FIND_SIGN), tab.screenshot()

    tab.visit(file.as_uri())
    tab.run(PLACE_FILE, place)
    alone = tab.screenshot()

    tab.visit("about:blank")
    different, colors = tab.run(COMPARE, [on_screen, alone], place)
    assert colors > 1000, f"{name}: the sign on the screen is nearly blank"
    assert different == 0, f"{name}: {different} pixels of the file differ from the screen"

    millimeters, corners = tab.run(PRINT_FILE, file.read_text(encoding="utf-8"))
    assert corners == [255] * 4, f"{name}: the board shows at a corner, where opacity is {corners}"
    for typed, printed in zip(case.size or [], millimeters):
        assert abs(10 * float(typed) - printed) < 0.01, f"{name}: {typed} cm prints as {printed} mm"


def main():
    take_turn()

    # Motion isn't reduced, so the pigs are still painting when a sign is saved.
    with open_page(media={}) as tab:
        for case in CASES:
            check(tab, case)


main()
