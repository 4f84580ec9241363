#!/usr/bin/env python3
"""Measures the lines that are set in a font, as Chromium lays them out.

This is a script because a page test can't measure letters.
"""
import random
import sys

sys.dont_write_bytecode = True
from support.letters import letters_by_script
from support.page import BOARDS, open_page, press, type_name_alone, type_size, type_words
from support.server import site_url
from support.turns import take_turn

# The letters whose top or bottom would be clipped, in any coat of the line that's on the sign.
CUT_OFF = """letters => {
  if (!document.querySelector("#words text")) throw Error("no line is in a font")
  const room = document.querySelector("#room rect")
  const [top, height] = [room.y.baseVal.value, room.height.baseVal.value]
  const toBoard = document.querySelector("#words").getCTM().inverse()
  const ruler = new OffscreenCanvas(1, 1).getContext("2d")
  return letters.filter(letter => [...document.querySelectorAll("#words text")].some(coat => {
    ruler.font = ["font-weight", "font-size", "font-family"]
      .map(name => getComputedStyle(coat).getPropertyValue(name)).join(" ")
    const ink = ruler.measureText(letter), { d, f } = toBoard.multiply(coat.getCTM())
    const baseline = Number(coat.getAttribute("y"))
    return f + d * (baseline - ink.actualBoundingBoxAscent) < top
      || f + d * (baseline + ink.actualBoundingBoxDescent) > top + height
  }))
}"""

# Paints the words alone, without the clip that would hide a spill. It returns how far their paint
# is from the room's left, right, top and bottom, as shares of the room's size.
MARGINS = """async () => {
  if (document.querySelector("#words path")) throw Error("a line isn't in a font")
  const room = document.querySelector("#room rect").getBBox(), size = 1000
  const picture = document.querySelector("#sign").cloneNode()
  picture.appendChild(document.querySelector("#words").cloneNode(true)).removeAttribute("clip-path")
  const twice = [room.x, room.y, room.width, room.height].map(length => 2 * length)
  picture.setAttribute("viewBox", twice.join(" "))
  picture.setAttribute("preserveAspectRatio", "none")
  for (const name of ["width", "height"]) picture.setAttribute(name, 2 * size)
  const image = new Image(), source = new XMLSerializer().serializeToString(picture)
  image.src = `data:image/svg+xml,${encodeURIComponent(source)}`
  await image.decode()
  const canvas = new OffscreenCanvas(2 * size, 2 * size).getContext("2d")
  canvas.drawImage(image, 0, 0)
  const [columns, rows] = [new Set(), new Set()]
  const pixels = new Uint32Array(canvas.getImageData(0, 0, 2 * size, 2 * size).data.buffer)
  pixels.forEach((pixel, at) => {
    if (pixel) { columns.add(at % (2 * size)); rows.add(Math.floor(at / (2 * size))) }
  })
  if (!columns.size) throw Error("nothing is painted")
  return [columns, rows].flatMap(
    painted => [Math.min(...painted) / size - 0.5, 1.5 - (Math.max(...painted) + 1) / size])
}"""

# Each coat of each line that's in a font, and its width as a share of the font's own. The font's own
# is that of a copy which is left to itself, in a picture that isn't scaled.
WIDTHS = """async () => {
  await controls.waitForSign()
  const span = text => {
    const boxes = Array.from({ length: text.getNumberOfChars() }, (_, at) => text.getExtentOfChar(at))
    return Math.max(...boxes.map(box => box.x + box.width)) - Math.min(...boxes.map(box => box.x))
  }
  const picture = document.body.appendChild(document.querySelector("#sign").cloneNode())
  picture.removeAttribute("viewBox")
  const widths = [...document.querySelectorAll("#words text")].map(coat => {
    const own = picture.appendChild(coat.cloneNode(true)), { a, d } = coat.getCTM()
    own.removeAttribute("textLength")
    return [coat.textContent, span(coat) * a / d / span(own)]
  })
  picture.remove()
  return widths
}"""

# No frame is drawn between the two, so the page has had no time to measure the name.
TYPE_AND_SAVE = """name => {
  controls.enter("Name", name)
  controls.press("Save as SVG")
}"""

# A frame of the same site stands in for another tab.
STORE_NAME = """async name => {
  const storage = document.body.appendChild(document.createElement("iframe")).contentWindow.localStorage
  const key = Object.keys(storage).find(key => key.endsWith("design"))
  const design = JSON.parse(storage[key])
  storage[key] = JSON.stringify({ ...design, words: { ...design.words, name } })
  while (!document.querySelector("#sign").ariaLabel.endsWith(name)) await controls.nextFrame()
}"""

NAMES = ["ШАШЛЫЧНАЯ", "Li’l Bill ♥", "Brutărie", "مخبز النيل", "Ш" * 40, "і" * 40]


def check_a_low_letter(tab):
    type_name_alone(tab, "\u06d0")
    assert not tab.run(CUT_OFF, ["\u06d0"]), "its dots are cut off"


def check_every_letter_is_whole(tab):
    type_name_alone(tab, "Þ")  # A line this short is as high as the room.
    scripts = letters_by_script()
    for script in ["LATIN", "GREEK", "CYRILLIC", "HEBREW", "ARABIC"]:
        # Later code points are ligatures and other forms that nobody types.
        cut = tab.run(CUT_OFF, [letter for letter in scripts[script] if letter < "\u2000"])
        assert not cut, f"{len(cut)} {script} letters are cut off, such as {ascii(cut[0])}"


def check_widths(tab, where):
    widths = tab.run(WIDTHS)
    assert widths, f"no line is in a font {where}"
    for line, share in widths:
        assert 0.95 <= share <= 1.05, f"{ascii(line)} is {share:.0%} of its own width {where}"


def check_names_are_whole_and_in_shape(tab, where):
    for name in NAMES + ["מסעדת הדגים", "مفتوح كل يوم 9:00-17:00"]:
        type_name_alone(tab, name)
        check_widths(tab, where)
        margins = tab.run(MARGINS)
        assert min(margins) >= 0, f"{ascii(name)} is cut off {where}, with margins of {margins}"


def check_names_on_every_board(tab):
    for board in BOARDS:
        press(tab, board)
        check_names_are_whole_and_in_shape(tab, f"on {board}")
    press(tab, "Fine")
    for size in [("1000", "100"), ("10", "100")]:
        type_size(tab, *size)
        check_names_are_whole_and_in_shape(tab, f"at {size}")
    for choice in ["Tall", "Bold"]:
        press(tab, choice)


def any_phrase(rng):
    letters = rng.choice(["ШЩЖЮЫ", "іїјг", "ăilj.,'", "ĂWM@%", "ΑΥΤΛά", "שמאון", "مخبزسلا", "♥★¼=1"])
    words = ["".join(rng.choices(letters, k=rng.randint(1, 7))) for _ in range(rng.randint(0, 4))]
    words.insert(rng.randint(0, len(words)), letters[0])
    return " ".join(words)


def check_any_words_are_whole_and_in_shape(tab):
    rng = random.Random(1)
    for board in BOARDS:
        press(tab, board)
        for _ in range(15):
            phrases = [any_phrase(rng) for _ in range(3)]
            type_words(tab, *phrases)
            check_widths(tab, f"on {board}")
            assert min(tab.run(MARGINS)) >= 0, f"{ascii(phrases)} is cut off on {board}"


def check_words_are_in_shape_however_they_arrive(tab):
    for number, name in enumerate(NAMES):
        type_name_alone(tab, "Oink")
        source = tab.download(lambda: tab.run(TYPE_AND_SAVE, name)).read_text(encoding="utf-8")
        assert f'pigs. {name}"' in source, f"the file doesn't have {ascii(name)}"
        tab.visit("about:blank")
        tab.run("source => { document.body.innerHTML = source }", source)
        check_widths(tab, "in the file")
        tab.visit(site_url())
        check_widths(tab, "after a reload")
        tab.run(STORE_NAME, NAMES[number - 1])
        check_widths(tab, "from another tab")


def check_long_lines_fill_the_room(tab, wide_letter, narrow_letter):
    """No font makes both of these lines as wide as the room, unless it's fitted to them."""
    for letter in [wide_letter, narrow_letter]:
        type_name_alone(tab, letter * 40)
        ends = tab.run(MARGINS)[:2]
        assert all(0 <= end < 0.04 for end in ends), f"a line of {ascii(letter)} has ends at {ends}"


def main():
    take_turn()
    with open_page() as tab:
        check_a_low_letter(tab)
        check_every_letter_is_whole(tab)
        check_names_on_every_board(tab)
        check_long_lines_fill_the_room(tab, "Ш", "і")
        check_long_lines_fill_the_room(tab, "ש", "ו")
        check_any_words_are_whole_and_in_shape(tab)
        check_words_are_in_shape_however_they_arrive(tab)


main()
