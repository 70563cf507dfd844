# Reads the widths of a real font's characters, for the scripts that measure text.
import os
import shutil
import struct
import subprocess
import sys
from functools import cache
from pathlib import Path


@cache
def font(family, style):
    """Returns a font's widths, or skips the script if this machine doesn't have it."""
    command = ["fc-list", "-f", "%{file}\n", f"{family}:style={style}:width=100"]
    found = shutil.which("fc-list") and subprocess.check_output(command, text=True)
    if not found:
        Path(os.environ["SKIP_FILE"]).write_text(f"{family} isn't installed")
        sys.exit(0)
    return widths(Path(found.splitlines()[0]).read_bytes())


def widths(font):
    """Returns each character's width in ems, from a TrueType file."""

    def word(at):
        return struct.unpack_from(">H", font, at)[0]

    entries = struct.iter_unpack(">4s3I", font[12 : 12 + 16 * word(4)])
    table = {tag: start for tag, _, start, _ in entries}
    em, last_metric = word(table[b"head"] + 18), word(table[b"hhea"] + 34) - 1
    cmap = table[b"cmap"]
    maps = struct.iter_unpack(">2HI", font[cmap + 4 : cmap + 4 + 8 * word(cmap + 2)])
    start = next(cmap + at for _, _, at in maps if word(cmap + at) == 4)
    size, found = word(start + 6), {}
    for at in range(start + 14, start + 14 + size, 2):
        high = word(at)
        low, delta, offset = (word(at + 2 + column * size) for column in (1, 2, 3))
        for code in range(low, min(high, 0xFFFE) + 1):
            glyph = word(at + 2 + 3 * size + offset + 2 * (code - low)) if offset else code
            metric = min((glyph + delta) % 65536, last_metric)
            found[chr(code)] = word(table[b"hmtx"] + 4 * metric) / em
    return found
