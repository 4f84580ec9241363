#!/usr/bin/env python3
"""Measures the lines that are set in a font, as Chromium lays them out.

This is a script because a page test can't measure letters.
"""
import signal
import sys
import tempfile

sys.dont_write_bytecode = True
from support import chromium
from support.server import serve_site

TYPE_NAME = """async name => {
  while (!document.querySelector("#sign")) await new Promise(requestAnimationFrame)
  const field = document.querySelectorAll(".words input")[1]
  field.value = name
  field.dispatchEvent(new Event("input", { bubbles: true }))
  await new Promise(requestAnimationFrame)
}"""

FROM_THE_LEFT = """() => {
  const line = document.querySelector("#words text")
  return [...line.textContent]
    .map((letter, at) => [line.getExtentOfChar(at).x, letter])
    .sort((a, b) => a[0] - b[0]).map(pair => pair[1])
}"""


def check_a_hebrew_name(tab):
    tab.run(TYPE_NAME, "\u05d0 J \u05d1!")
    letters = tab.run(FROM_THE_LEFT)
    assert letters == list("!\u05d1 J \u05d0"), f"from the left, the sign has {ascii(letters)}"


def main():
    signal.signal(signal.SIGALRM, lambda *_: sys.exit("It took over three minutes."))
    signal.alarm(180)
    with tempfile.TemporaryDirectory(ignore_cleanup_errors=True) as profile:
        with chromium.open_tab(profile) as tab:
            tab.call("Emulation.setEmulatedMedia",
                     features=[{"name": "prefers-reduced-motion", "value": "reduce"}])
            tab.visit(serve_site())
            check_a_hebrew_name(tab)


main()
