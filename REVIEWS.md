# Reviews

## 2027-01-08, at e2876e0: no bug found

**What I tried.** All but the first were on the built page, in Chromium alone.

- The walk, built as a native program: 24,000 surprises and heavily molded reefs, each with every
  pig at three tides. No trail was refused, fell over 2 m short of its patch, crossed its chin line
  by over 3 cm or kinked where stretches meet. The sharpest turn was 81 degrees.
- Holds: the distances in the ticket's cases 1 and 3 to 5, and 82 random designs with each pig held
  within 5 cm of the slider, through a reload. Each pig had its own tide's stripe and card, or said
  "Too deep!" and had the slider's stripe. None was drawn past its chin line or among the words.
- Sizes: 132, at random and at the limits. Each was accepted or refused rightly, and the picture had
  the typed size, with closed stripes that were clear of the room.
- Words: 400 random wordings on square and tall boards, with no word lost and no box out of place.
  Also Cyrillic, Arabic, Vietnamese, emoji, markup and an input method. This computer has no Thai
  or Indic font, so I couldn't judge those.
- Two tabs, Back after another tab's changes, full storage, a reload during a drag, letting go
  outside the close view, 205 changes and then Undo, phones from 320 px wide, saving twice and
  partway through painting, and painting 1000 by 100 cm on Fine, which took 46 seconds.

**For the owner to decide.** These look deliberate, but could hurt a user.

1. **A hold gives way as the tide rises,** which is README.md's open question. On a first visit,
   hold all four pigs and slide from 26 to 27. Mele, Lupe and Siʻi already say "Too deep!", and
   follow the slider. The ticket's own mix also fails if it's made in the other order: hold Mele,
   Sione and Lupe at 5 and slide to 26, and all three lose their long loops. The page says why.
2. **One stray swipe can lose the molded reef.** On a phone, mold a reef, press Spit, and swipe on
   the close view as if to scroll. Press Undo, and reload. Mine now brings back Spit with the swipe,
   and the molded reef is gone. README.md says that only one is kept, but the page gives no warning.
3. **Letters in a font are squeezed or stretched,** though an earlier ticket asked for no squashed
   letter. As the Name, "ШАШЛЫЧНАЯ" is set at 72% of the font's own width, and "Li’l Bill ♥" at 155%.
4. **A phrase on two lines can be half brush and half font.** On Tall, a Below of "Fresh clams ♥
   cold coconuts" gives "FRESH CLAMS" in the brush's capitals, over "♥ cold coconuts" in a font.
