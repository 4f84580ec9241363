# Reviews

## 2027-01-08, at e2876e0: no bug found

**What I tried.** All but the first were on the built page, in Chromium alone.

- The walk, built as a native program: 24,000 surprises and heavily molded reefs, each with every
  pig at three tides. No trail was refused, fell over 2 m short of its patch, crossed its chin line
  by over 3 cm or kinked where stretches meet. The sharpest turn was 81 degrees.
- Holds: the distances in the ticket's cases 1 and 3 to 5, and 82 random designs with each pig held
  within 5 cm of the slider, through a reload. Each pig had its own tide's stripe and card, or said
  "Too deep!" and had the slider's stripe. None was drawn past its chin line or among the words.
- Sizes: 132, at random and at the limits. Each was accepted or refused rightly, and the picture had
  the typed size, with closed stripes that were clear of the room.
- Words: 400 random wordings on square and tall boards, with no word lost and no box out of place.
  Also Cyrillic, Arabic, Vietnamese, emoji, markup and an input method. This computer has no Thai
  or Indic font, so I couldn't judge those.
- Two tabs, Back after another tab's changes, full storage, a reload during a drag, letting go
  outside the close view, 205 changes and then Undo, phones from 320 px wide, saving twice and
  partway through painting, and painting 1000 by 100 cm on Fine, which took 46 seconds.

**For the owner to decide.** These look deliberate, but could hurt a user.

1. **A hold gives way as the tide rises,** which is README.md's open question. On a first visit,
   hold all four pigs and slide from 26 to 27. Mele, Lupe and Siʻi already say "Too deep!", and
   follow the slider. The ticket's own mix also fails if it's made in the other order: hold Mele,
   Sione and Lupe at 5 and slide to 26, and all three lose their long loops. The page says why.
2. **One stray swipe can lose the molded reef.** On a phone, mold a reef, press Spit, and swipe on
   the close view as if to scroll. Press Undo, and reload. Mine now brings back Spit with the swipe,
   and the molded reef is gone. README.md says that only one is kept, but the page gives no warning.
3. **Letters in a font are squeezed or stretched,** though an earlier ticket asked for no squashed
   letter. As the Name, "ШАШЛЫЧНАЯ" is set at 72% of the font's own width, and "Li’l Bill ♥" at 155%.
4. **A phrase on two lines can be half brush and half font.** On Tall, a Below of "Fresh clams ♥
   cold coconuts" gives "FRESH CLAMS" in the brush's capitals, over "♥ cold coconuts" in a font.

## 2027-01-08, at 1544d6e: one bug

**Bug: part of a right-to-left phrase runs from the left when it wraps.** It happens on a line that
has only digits, punctuation or Latin letters.

- **Input.** On a first visit, press Tall, and type this Name, which is "Pizza (since 1985)":

      פיצה (מאז 1985)

- **Right answer.** The last line shows `(1985`, with the closing bracket at its left end. README.md
  says that a name runs from the right if its first letter does. The Name field closes the bracket
  on the left, and so does the sign on Shopfront and Plank, where the name is on one line.
- **What it did.** The last line shows `1985)`. Both brackets are at the right and face the same
  way, so the sign opens two and closes none. Square and the saved file have it too, and so does the
  same name in Arabic.
- **It also swaps opening hours.** Type this Below, which is "Open every day 9:00 - 17:00":

      פתוח כל יום 9:00 - 17:00

  On Square it's one line, and reads from the right as 9:00 to 17:00. On Tall the hours take a
  second line, in the opposite order, so from the right they read as 17:00 to 9:00.

**What else I tried,** all on the built page, in Chromium alone.

- The sea: 132 reefs that were molded with the mouse, at random sizes, Borders and tides. At sampled
  points along the four sides, the sand and each shade matched the stored reef. Sampled points of
  each stripe, corners included, were inside its chin line, and the number of stretches matched a
  separate model. Also reefs that are all dug, all heaped, a barrier and a lagoon, at tides 0 and 60.
- Words: 63 odd names, with the room's clip taken off. Among them were Greek, Armenian, Georgian,
  Lao, Tifinagh, mathematical letters, flags and unseen characters. Only a pile of stacked accents
  left the room. Fourteen awkward names each saved as well-formed XML, under a sound file name.
- Controls: sizes of up to 400 digits, Ctrl+Z inside and outside a field, Escape during a drag, two
  fingers, a canceled touch, and "Too deep!" coming and going during a drag on a phone. In 15 windows
  from 480 by 240 up, including phones on their sides, every control could be reached.
- Storage: blocked, in the first format, and changed before Back rebuilt the page. A drag on 1000 by
  100 cm on Fine took about 0.3 seconds a move.

**For the owner to decide,** besides the four above.

1. **High-contrast mode hides the badges and the tide's track.** With dark forced colors, as Chromium
   emulates them, "Sandbar!" and "Too deep!" are black on black, and the slider is only a thumb.
2. **A size that looks allowed can be refused.** Type 1000 by 100 cm, choose inches, and retype the
   Height as the 39.37 that it shows. With 393.7 and 39.37 in the fields, the note says that the
   longer side can be at most ten times the shorter, and Save is disabled. That follows from an
   untyped side keeping its exact length, but the page doesn't say so.
3. **A Turkish i loses its dot.** "Simit Evi" is painted as SIMIT EVI, and not SİMİT EVİ, though the
   brush has İ and paints it if it's typed.
4. **A stored design that can't be read gives way to the opening one, with no note.** I had to cut
   it short by hand to see that. A copy stays in storage, but the page doesn't offer it.
