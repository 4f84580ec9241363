"""Opens the built site in Chromium, and works its controls. Each step waits for the next frame."""
import contextlib
import pathlib

from . import chromium
from .server import site_url

BOARDS = ["Shopfront", "Plank", "Square", "Tall"]
PIGS = ["Mele", "Sione", "Lupe", "Siʻi"]

# With reduced motion, the page opens with the border finished and the pigs at rest.
STILL = {"prefers-reduced-motion": "reduce"}


@contextlib.contextmanager
def open_page(media=STILL, window=None, pixel_ratio=1):
    """Makes a first visit. The JavaScript that the tab runs can use controls.js."""
    with chromium.open_tab() as tab:
        controls = pathlib.Path(__file__).with_name("controls.js").read_text(encoding="utf-8")
        tab.call("Page.addScriptToEvaluateOnNewDocument", source=controls)
        tab.set_media(media)
        if window:
            tab.resize(*window, pixel_ratio)
        visit_page(tab)
        yield tab


def visit_page(tab):
    tab.visit(site_url())
    tab.run("controls.waitForSign")


def press(tab, label):
    tab.run("label => { controls.press(label); return controls.nextFrame() }", label)


def enter(tab, label, value):
    tab.run("(label, value) => { controls.enter(label, value); return controls.nextFrame() }",
            label, value)


def type_size(tab, width, height):
    enter(tab, "Width", width)
    enter(tab, "Height", height)
    assert not tab.run("() => !!document.querySelector('#size-note')"), "the size was refused"


def type_words(tab, above, name, below):
    for label, phrase in [("Above", above), ("Name", name), ("Below", below)]:
        if tab.run("label => controls.field(label).value", label) != phrase:
            enter(tab, label, phrase)


def type_name_alone(tab, name):
    type_words(tab, "", name, "")
