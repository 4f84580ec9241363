#!/usr/bin/env python3
"""Checks which way the words on the sign run, by the order that Chromium draws their characters.

This is a script because a page test can't tell where a character is.
"""
import random
import sys

sys.dont_write_bytecode = True
from support.letters import letters_by_script
from support.page import BOARDS, open_page, press, type_name_alone, type_words
from support.turns import take_turn

# The characters of the sign's first line in a font.
FROM_THE_LEFT = """() => {
  const line = document.querySelector("#words text")
  return [...line.textContent]
    .map((letter, at) => [line.getExtentOfChar(at).x, letter])
    .sort((a, b) => a[0] - b[0]).map(pair => pair[1])
}"""

# Chromium's own answer for the name, and then the direction of its field and of each of its lines.
DIRECTIONS = """name => {
  const model = Object.assign(document.createElement("p"), { dir: "auto", textContent: name })
  const field = controls.field("Name")
  const drawn = [field, ...document.querySelectorAll("#words text")]
  return [model.matches(":dir(rtl)") ? "rtl" : "ltr", drawn.map(it => getComputedStyle(it).direction)]
}"""

# Where each character of a <text> is, and whether it faces left, but for spaces and unseen marks.
PLACES = """text => text.textContent.split("").flatMap((character, at) => {
  if (/[ \\p{Cf}]/u.test(character)) return []
  const [start, end] = [text.getStartPositionOfChar(at).x, text.getEndPositionOfChar(at).x]
  return [{ character, x: (start + end) / 2, faces_left: start > end }]
})"""

# The brush always goes from the left.
LINES = """() => [...document.querySelectorAll("#words > g")].map(line => {
  const coat = line.querySelector("text"), words = line.ariaLabel
  const characters = coat ? (""" + PLACES + """)(coat)
    : words.replaceAll(" ", "").split("").map((character, x) => ({ character, x, faces_left: false }))
  return { words, is_in_a_font: !!coat, characters }
})"""

# Chromium's own answer for a whole phrase on one line, as its field shows it.
UNBROKEN = """phrase => {
  const model = Object.assign(document.createElement("p"), { dir: "auto", textContent: phrase })
  const picture = document.body.appendChild(document.querySelector("#sign").cloneNode())
  picture.removeAttribute("viewBox")
  const text = picture.appendChild(document.createElementNS(picture.namespaceURI, "text"))
  text.setAttribute("direction", model.matches(":dir(rtl)") ? "rtl" : "ltr")
  text.textContent = phrase
  const characters = (""" + PLACES + """)(text)
  picture.remove()
  return characters
}"""

ABOVE, NAME, BELOW = "Mālō e lelei", "Salty Snout", "Fresh clams & cold coconuts"
HOURS = ["פתוח כל יום 9:00 - 17:00", "مفتوح كل يوم 9:00 - 17:00", "مفتوح كل يوم 9:00-17:00"]
PIZZAS = ["פיצה (מאז 1985)", "بيتزا (منذ 1985)"]

WORDS = ["פתוח", "יום", "مفتوح", "يوم", "Pizza", "Bar", "Кафе", "9:00", "17:00", "9:00-17:00", "1985",
         "١٩٨٥", "50%", "$5", "+1", "-", "&", "♥", "!", "24/7", "Bar,", "יום."]


def check_a_hebrew_name(tab):
    type_name_alone(tab, "\u05d0 J \u05d1!")
    letters = tab.run(FROM_THE_LEFT)
    assert letters == list("!\u05d1 J \u05d0"), f"from the left, the sign has {ascii(letters)}"


def check_every_line_runs_as_its_name_does(tab):
    for script, letters in letters_by_script().items():
        # This takes two lines, both in a font, and the second has only Latin letters.
        name = f"24 {letters[0]} Þingvellir Seyðisfjörður Þorramatur!"
        type_name_alone(tab, name)
        expected, drawn = tab.run(DIRECTIONS, name)
        assert len(drawn) > 5 and set(drawn) == {expected}, f"{script} should run {expected}"


def lines_of(tab, phrase):
    lines = [line for line in tab.run(LINES) if line["words"] in phrase]
    assert " ".join(line["words"] for line in lines) == phrase, f"{ascii(phrase)} isn't whole"
    return lines


def from_the_right(lines):
    return "".join(each["character"] for line in lines
                   for each in sorted(line["characters"], key=lambda each: -each["x"]))


def check_opening_hours(tab, phrase, words):
    type_words(tab, *words)
    for board in BOARDS:
        press(tab, board)
        lines = lines_of(tab, phrase)
        read = from_the_right(lines)

        # A number's own digits run from the left.
        assert read.endswith("00:9-00:71"), f"from the right, {board} has {ascii(read)}"
        assert all(line["is_in_a_font"] for line in lines), f"{board} has a line in the brush"


def check_brackets(tab, name):
    type_words(tab, ABOVE, name, BELOW)
    for board in BOARDS:
        press(tab, board)
        lines = lines_of(tab, name)
        read = from_the_right(lines)
        assert read.endswith("5891)"), f"from the right, {board} has {ascii(read)}"
        faces = [each["faces_left"] for line in lines for each in line["characters"]
                 if each["character"] in "()"]
        assert faces == [True, True], f"on {board}, the brackets don't face each other"
        assert not any(line["is_in_a_font"] for line in lines_of(tab, ABOVE) + lines_of(tab, BELOW))


def any_phrase(rng):
    while True:
        words = rng.choices(WORDS, k=rng.randint(2, 7))
        for opening, closing in rng.sample(["()", "()", "[]"], k=rng.randint(0, 2)):
            first, last = sorted(rng.choices(range(len(words)), k=2))
            words[first] = opening + words[first]
            words[last] += closing
        if len(phrase := " ".join(words)) <= 40:
            return phrase


def as_seen(characters):
    ordered = sorted(enumerate(characters), key=lambda pair: pair[1]["x"])
    return [(at, each["character"], each["faces_left"]) for at, each in ordered]


def check_wrapping_turns_nothing_round(tab, phrase, field):
    type_words(tab, *[phrase if at == field else "" for at in range(3)])
    unbroken = tab.run(UNBROKEN, phrase)
    for line in lines_of(tab, phrase):
        count = len(line["characters"])
        assert as_seen(line["characters"]) == as_seen(unbroken[:count]), \
            f"{ascii(line['words'])} doesn't run as it does in {ascii(phrase)}"
        del unbroken[:count]
    assert not unbroken, f"some of {ascii(phrase)} isn't drawn"


def main():
    take_turn()
    with open_page() as tab:
        check_a_hebrew_name(tab)
        check_every_line_runs_as_its_name_does(tab)
        for phrase in HOURS:
            check_opening_hours(tab, phrase, [ABOVE, NAME, phrase])
            check_opening_hours(tab, phrase, [ABOVE, phrase, BELOW])
        for name in PIZZAS:
            check_brackets(tab, name)

        rng = random.Random(1)
        press(tab, "Tall")
        for _ in range(400):
            check_wrapping_turns_nothing_round(tab, any_phrase(rng), rng.choice([0, 1, 1, 2]))


main()
