#!/usr/bin/env python3
# Measures names with a real font. The other tests have only the program's own table of widths.
import os
import shutil
import struct
import subprocess
import sys
from pathlib import Path
from xml.etree import ElementTree

# Latin with its accents, Greek and Cyrillic.
RANGES = [(0x41, 0x7A), (0xC0, 0x17F), (0x386, 0x3CE), (0x400, 0x45F)]
LETTERS = [chr(c) for low, high in RANGES for c in range(low, high + 1) if chr(c).isalpha()]


def font_file():
    """Finds an italic that the handout asks for, if this machine has it."""
    if not shutil.which("fc-list"):
        return None
    command = ["fc-list", "-f", "%{file}\n", "Liberation Serif:style=Italic"]
    files = subprocess.run(command, capture_output=True, text=True).stdout.splitlines()
    return Path(files[0]) if files else None


def widths(font):
    """Returns each character's width in ems, from a TrueType file."""

    def word(at):
        return struct.unpack_from(">H", font, at)[0]

    entries = struct.iter_unpack(">4s3I", font[12 : 12 + 16 * word(4)])
    table = {tag: start for tag, _, start, _ in entries}
    em, last_metric = word(table[b"head"] + 18), word(table[b"hhea"] + 34) - 1
    cmap = table[b"cmap"]
    maps = struct.iter_unpack(">2HI", font[cmap + 4 : cmap + 4 + 8 * word(cmap + 2)])
    start = next(cmap + at for _, _, at in maps if word(cmap + at) == 4)
    size, found = word(start + 6), {}
    for at in range(start + 14, start + 14 + size, 2):
        high = word(at)
        low, delta, offset = (word(at + 2 + column * size) for column in (1, 2, 3))
        for code in range(low, min(high, 0xFFFE) + 1):
            glyph = word(at + 2 + 3 * size + offset + 2 * (code - low)) if offset else code
            metric = min((glyph + delta) % 65536, last_metric)
            found[chr(code)] = word(table[b"hmtx"] + 4 * metric) / em
    return found


path = font_file()
if path is None:
    Path(os.environ["SKIP_FILE"]).write_text("Liberation Serif isn't installed")
    sys.exit(0)

ems = widths(path.read_bytes())
too_wide = ""
for letter in LETTERS:
    name = letter * 40
    equations = f"input: r\noutput = {name}*r".encode()
    run = subprocess.run([os.environ["PROGRAM"]], input=equations, capture_output=True, check=True)
    page = ElementTree.fromstring(run.stdout)
    text = next(each for each in page.iter() if each.text == name)

    # A name is centered on its room, which starts at 0.
    if len(name) * ems[letter] * float(text.get("font-size")) > 2 * float(text.get("x")):
        too_wide += letter

assert not too_wide, f"these letters are wider than their room: {too_wide}"
