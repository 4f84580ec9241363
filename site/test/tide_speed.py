#!/usr/bin/env python3
"""Times a change of tide in the built site, on the boards that have the most stretches.

This is a script because a page test's clock is simulated.
"""
import statistics
import sys
import tempfile

sys.dont_write_bytecode = True
from support import chromium
from support.page import CHOOSE, TYPE_SIZE
from support.server import serve_site
from support.turns import take_turn

# The third frame can't begin until the one with the new stripes is on its way to the screen.
MOVE_TIDE = """async tide => {
  const runt = () => document.querySelector("#stripe-runt").getAttribute("d")
  const [slider, before, start] = [document.querySelector("#tide"), runt(), performance.now()]
  slider.value = tide
  slider.dispatchEvent(new Event("input", { bubbles: true }))
  for (let frame = 0; frame < 3; frame++) await new Promise(requestAnimationFrame)
  const time = performance.now() - start
  if (runt() == before) throw Error("the stripe wasn't redrawn")
  return time
}"""


# The median leaves out a moment when the computer is busy with something else.
def check(tab, tides, where):
    time = statistics.median(tab.run(MOVE_TIDE, tide) for tide in tides)
    print(f"{time:.0f} ms {where}")
    assert time < 500, f"the tide took {time:.0f} ms {where}"


def main():
    take_turn(alone=True)
    with tempfile.TemporaryDirectory(ignore_cleanup_errors=True) as profile:
        with chromium.open_tab(profile) as tab:
            tab.call("Emulation.setDeviceMetricsOverride", width=1440, height=900,
                     deviceScaleFactor=1, mobile=False)
            tab.call("Emulation.setEmulatedMedia",
                     features=[{"name": "prefers-reduced-motion", "value": "reduce"}])
            tab.visit(serve_site())
            for size in [("1000", "100"), ("10", "100")]:
                tab.run(TYPE_SIZE, *size)
                tab.run(CHOOSE, "Fine")
                for reef in ["Sandbar", "Spit", "Islets", "Slope"]:
                    tab.run(CHOOSE, reef)
                    check(tab, [0, 19, 8, 26, 45], f"on {reef}, at {size}")

            # Held pigs that are driven back are the most work, since each walks twice.
            tab.run(MOVE_TIDE, 0)
            for pig in ["Mele", "Sione", "Lupe", "Siʻi"]:
                tab.run(CHOOSE, f"Hold {pig}")
            for reef in ["Sandbar", "Spit", "Islets", "Slope"]:
                tab.run(CHOOSE, reef)
                check(tab, [33, 19, 8, 26, 45], f"on {reef}, with every pig held")


main()
