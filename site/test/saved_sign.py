#!/usr/bin/env python3
"""Saves signs from the built site, opens each file alone, and compares its pixels with the screen's.

This is a script because a page test can't read the screen's pixels.
"""
import pathlib
import sys
import tempfile
import threading
import time

sys.dont_write_bytecode = True
from support import chromium
from support.page import TYPE_SIZE
from support.server import serve_site
from support.turns import take_turn

# These take in every board button, border and set of paints, each layout, and lines in a font.
# A number is a tide to slide to.
CASES = [
    ((1280, 800), "light", "Salty Snout", ["Shopfront", "Lagoon"]),
    ((1920, 1080), "dark", 'Pā & "Sons"', ["Plank", "Barkcloth", "Spit"]),
    ((1000, 900), "light", "Þorn; 100% fine <fish>", ["Square", "Gold leaf", "Islets"]),
    ((390, 900), "dark", "(Þ) שלום 12!", ["Tall", "Ice cream", "Slope"]),
    ((1280, 800), "light", "مفتوح كل يوم 9:00-17:00", ["Tall", "Lagoon"]),
    ((1440, 900), "light", "The Reef", ["Bold", "Lagoon"], ("300", "60")),
    ((1440, 900), "light", "The Reef", ["Medium", "Barkcloth"], ("121.92", "60.33")),
    ((1440, 900), "light", "W" * 40, ["Fine", "Lagoon"], ("10", "100")),
    ((1280, 800), "light", "Salty Snout", ["Tall", "Bold", 26, "Hold Siʻi", 5, "Hold Lupe", 12]),
]

MAKE_SIGN = """async (name, choices) => {
  const nextFrame = () => new Promise(requestAnimationFrame)
  while (!document.querySelector("#sign")) await nextFrame()
  const enter = (field, value) => {
    field.value = value
    field.dispatchEvent(new Event("input", { bubbles: true }))
  }
  enter(document.querySelectorAll(".words input")[1], name)
  for (const choice of choices) {
    await nextFrame()
    const buttons = [...document.querySelectorAll("button")]
    if (typeof choice == "number") enter(document.querySelector("#tide"), choice)
    else buttons.find(button => (button.ariaLabel ?? button.textContent.trim()) == choice).click()
  }
}"""

# Chromium stretches an SVG in a page to whole pixels, but not one in a file, so this trims it first.
# It also smooths edges differently in a sticky element's own layer, so this lets the sign scroll.
FIND_SIGN = """() => {
  for (const holder of document.querySelectorAll(".easel, .stand")) holder.style.position = "static"
  const sign = document.querySelector("#sign")
  const { width, height } = sign.getBoundingClientRect()
  sign.style.width = `${Math.floor(width)}px`
  sign.style.height = `${Math.floor(height)}px`
  const background = getComputedStyle(document.body).backgroundColor
  return { ...sign.getBoundingClientRect().toJSON(), background }
}"""

# The file gets the sign's place and the color behind it, and nothing else from the page.
PLACE_FILE = """({ x, y, width, height, background }) => {
  document.documentElement.style = `position: absolute; left: ${x}px; top: ${y}px;
    width: ${width}px; height: ${height}px; background: ${background}`
}"""

COMPARE = """async (pictures, { x, y, width, height }) => {
  const [screen, file] = await Promise.all(pictures.map(async picture => {
    const image = new Image()
    image.src = `data:image/png;base64,${picture}`
    await image.decode()
    if (y < 0 || y + height > image.height) throw Error("some of the sign is off the screen")
    const canvas = new OffscreenCanvas(image.width, image.height).getContext("2d")
    canvas.drawImage(image, 0, 0)
    return new Uint32Array(canvas.getImageData(x, y, width, height).data.buffer)
  }))
  return [screen.filter((pixel, at) => pixel != file[at]).length, new Set(screen).size]
}"""


# Draws the file as a printer would, and returns its size in millimeters, and its corners' opacity.
PRINT_FILE = """async source => {
  const root = new DOMParser().parseFromString(source, "image/svg+xml").documentElement
  const size = [root.width, root.height].map(side => side.baseVal.value / 96 * 25.4)
  const [width, height] = size.map(side => Math.round(side / Math.max(...size) * 2000))
  const image = new Image()
  image.src = `data:image/svg+xml,${encodeURIComponent(source)}`
  await image.decode()
  const canvas = new OffscreenCanvas(width, height).getContext("2d")
  canvas.drawImage(image, 0, 0, width, height)
  const opacity = (x, y) => canvas.getImageData(x, y, 1, 1).data[3]
  return [size, [0, width - 1].flatMap(x => [0, height - 1].map(y => opacity(x, y)))]
}"""


def check(tab, url, downloads, window, scheme, name, choices, size=None):
    tab.call("Emulation.setDeviceMetricsOverride", width=window[0], height=window[1],
             deviceScaleFactor=1, mobile=False)
    tab.call("Emulation.setEmulatedMedia",
             features=[{"name": "prefers-color-scheme", "value": scheme}])
    downloads.mkdir()
    tab.call("Browser.setDownloadBehavior", behavior="allow", downloadPath=str(downloads))

    tab.visit(url)
    if size:
        tab.run(TYPE_SIZE, *size)
    tab.run(MAKE_SIGN, name, choices + ["Save as SVG"])
    while not (files := list(downloads.glob("*.svg"))):
        time.sleep(0.05)
    place, on_screen = tab.run(FIND_SIGN), tab.screenshot()

    tab.visit(files[0].as_uri())
    tab.run(PLACE_FILE, place)
    alone = tab.screenshot()

    tab.visit("about:blank")
    different, colors = tab.run(COMPARE, [on_screen, alone], place)
    assert colors > 1000, f"{name}: the sign on the screen is nearly blank"
    assert different == 0, f"{name}: {different} pixels of the file differ from the screen"

    millimeters, corners = tab.run(PRINT_FILE, files[0].read_text(encoding="utf-8"))
    assert corners == [255] * 4, f"{name}: the board shows at a corner, where opacity is {corners}"
    for typed, printed in zip(size or [], millimeters):
        assert abs(10 * float(typed) - printed) < 0.01, f"{name}: {typed} cm prints as {printed} mm"


def main():
    take_turn()
    url = serve_site()
    with tempfile.TemporaryDirectory(ignore_cleanup_errors=True) as folder:
        with chromium.open_tab(f"{folder}/profile") as tab:
            for number, case in enumerate(CASES):
                check(tab, url, pathlib.Path(folder, str(number)), *case)


main()
