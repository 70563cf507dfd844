#!/usr/bin/env python3
# Measures names with a real font. The other tests have only the program's own table of widths.
from program import handout
from truetype import font

# Latin with its accents, Greek and Cyrillic.
RANGES = [(0x41, 0x7A), (0xC0, 0x17F), (0x386, 0x3CE), (0x400, 0x45F)]
LETTERS = [chr(c) for low, high in RANGES for c in range(low, high + 1) if chr(c).isalpha()]

ems = font("Liberation Serif", "Italic")
too_wide = ""
for letter in LETTERS:
    name = letter * 40
    page = handout(f"input: r\noutput = {name}*r")
    text = next(each for each in page.iter() if each.text == name)

    # A name is centered on its room, which starts at 0.
    if len(name) * ems[letter] * float(text.get("font-size")) > 2 * float(text.get("x")):
        too_wide += letter

assert not too_wide, f"these letters are wider than their room: {too_wide}"
