#!/usr/bin/env python3
"""Times a change of tide in the built site, on the boards that have the most stretches.

This is a script because a page test's clock is simulated.
"""
import statistics
import sys

sys.dont_write_bytecode = True
from support.page import PIGS, open_page, press, type_size
from support.turns import take_turn

REEFS = ["Sandbar", "Spit", "Islets", "Slope"]

# The third frame can't begin until the one with the new stripes is on its way to the screen.
MOVE_TIDE = """async tide => {
  const runt = () => document.querySelector("#stripe-runt").getAttribute("d")
  const [before, start] = [runt(), performance.now()]
  controls.enter("Tide", tide)
  for (let frame = 0; frame < 3; frame++) await controls.nextFrame()
  const time = performance.now() - start
  if (runt() == before) throw Error("the stripe wasn't redrawn")
  return time
}"""


# The median leaves out a moment when the computer is busy with something else.
def check(tab, tides, where):
    time = statistics.median(tab.run(MOVE_TIDE, tide) for tide in tides)
    print(f"{time:.0f} ms {where}")
    assert time < 500, f"the tide took {time:.0f} ms {where}"


def main():
    take_turn(alone=True)
    with open_page(window=(1440, 900)) as tab:
        for size in [("1000", "100"), ("10", "100")]:
            type_size(tab, *size)
            press(tab, "Fine")
            for reef in REEFS:
                press(tab, reef)
                check(tab, [0, 19, 8, 26, 45], f"on {reef}, at {size}")

        # Held pigs that are driven back are the most work, since each walks twice.
        tab.run(MOVE_TIDE, 0)
        for pig in PIGS:
            press(tab, f"Hold {pig}")
        for reef in REEFS:
            press(tab, reef)
            check(tab, [33, 19, 8, 26, 45], f"on {reef}, with every pig held")


main()
