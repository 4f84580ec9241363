#!/usr/bin/env python3
"""Reads phrases that wrap back from the sign, in the order that Chromium draws their characters.

This is a script because a page test can't tell where a character is.
"""
import signal
import sys
import tempfile

sys.dont_write_bytecode = True
from support import chromium
from support.page import BOARDS, CHOOSE, TYPE_WORDS
from support.server import serve_site

# Each line's words, and whether they're in a font. Then, for each character but a space or an unseen
# mark, where it is and whether it faces left. The brush always goes from the left.
LINES = """() => [...document.querySelectorAll("#words > g")].map(line => {
  const coat = line.querySelector("text"), text = coat?.textContent ?? line.ariaLabel
  const characters = text.split("").flatMap((character, at) => {
    if (/[ \\p{Cf}]/u.test(character)) return []
    if (!coat) return [{ character, x: at, faces_left: false }]
    const [start, end] = [coat.getStartPositionOfChar(at).x, coat.getEndPositionOfChar(at).x]
    return [{ character, x: (start + end) / 2, faces_left: start > end }]
  })
  return { words: line.ariaLabel, is_in_a_font: !!coat, characters }
})"""

ABOVE, NAME, BELOW = "Mālō e lelei", "Salty Snout", "Fresh clams & cold coconuts"
HOURS = ["פתוח כל יום 9:00 - 17:00", "مفتوح كل يوم 9:00 - 17:00"]
PIZZAS = ["פיצה (מאז 1985)", "بيتزا (منذ 1985)"]


def lines_of(tab, phrase):
    lines = [line for line in tab.run(LINES) if line["words"] in phrase]
    assert " ".join(line["words"] for line in lines) == phrase, f"{ascii(phrase)} isn't whole"
    return lines


def from_the_right(lines):
    return "".join(each["character"] for line in lines
                   for each in sorted(line["characters"], key=lambda each: -each["x"]))


def check_opening_hours(tab, phrase, words):
    tab.run(TYPE_WORDS, *words)
    for board in BOARDS:
        tab.run(CHOOSE, board)
        lines = lines_of(tab, phrase)
        read = from_the_right(lines)

        # A number's own digits run from the left.
        assert read.endswith("00:9-00:71"), f"from the right, {board} has {ascii(read)}"
        assert all(line["is_in_a_font"] for line in lines), f"{board} has a line in the brush"


def check_brackets(tab, name):
    tab.run(TYPE_WORDS, ABOVE, name, BELOW)
    for board in BOARDS:
        tab.run(CHOOSE, board)
        lines = lines_of(tab, name)
        read = from_the_right(lines)
        assert read.endswith("5891)"), f"from the right, {board} has {ascii(read)}"
        faces = [each["faces_left"] for line in lines for each in line["characters"]
                 if each["character"] in "()"]
        assert faces == [True, True], f"on {board}, the brackets don't face each other"
        assert not any(line["is_in_a_font"] for line in lines_of(tab, ABOVE) + lines_of(tab, BELOW))


def main():
    signal.signal(signal.SIGALRM, lambda *_: sys.exit("It took over three minutes."))
    signal.alarm(180)
    with tempfile.TemporaryDirectory(ignore_cleanup_errors=True) as profile:
        with chromium.open_tab(profile) as tab:
            tab.call("Emulation.setEmulatedMedia",
                     features=[{"name": "prefers-reduced-motion", "value": "reduce"}])
            tab.visit(serve_site())
            for phrase in HOURS:
                check_opening_hours(tab, phrase, [ABOVE, NAME, phrase])
                check_opening_hours(tab, phrase, [ABOVE, phrase, BELOW])
            for name in PIZZAS:
                check_brackets(tab, name)


main()
