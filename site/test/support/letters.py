"""The letters that Unicode has."""
import unicodedata


def letters_by_script():
    scripts = {}
    for letter in map(chr, range(0x20000)):
        if unicodedata.category(letter) in ("Lu", "Ll", "Lo"):
            scripts.setdefault(unicodedata.name(letter, "?").split()[0], []).append(letter)
    return scripts
