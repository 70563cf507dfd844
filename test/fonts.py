#!/usr/bin/env python3
# Sets handouts in real fonts, as a browser would, and looks for text that overlaps or is cut off.
import os
import subprocess
from collections import namedtuple
from itertools import combinations
from pathlib import Path
from xml.etree import ElementTree

from truetype import font

EXAMPLES = Path(__file__).resolve().parent.parent / "examples"
UPRIGHT = {"DejaVu Serif": "Book", "Liberation Serif": "Regular"}

# `natural` is how wide the font would make it, if it were left to itself.
Text = namedtuple("Text", "words left right top bottom natural")


def natural_width(element, family, inherited):
    style = inherited | element.attrib
    face = [style.get("font-weight"), style.get("font-style")]
    name = " ".join(each.title() for each in face if each in ("bold", "italic"))
    ems = font(family, name or UPRIGHT[family])
    own = (element.text or "") + "".join(span.tail or "" for span in element)
    inside = sum(natural_width(span, family, style) for span in element)
    return inside + float(style["font-size"]) * sum(ems[c] for c in own)


def texts(element, family, x=0.0, y=0.0, inherited={}):
    style = inherited | element.attrib
    if element.tag.endswith("text"):
        natural, size = natural_width(element, family, inherited), float(style["font-size"])
        is_fitted = element.get("lengthAdjust") == "spacingAndGlyphs"
        width = float(element.get("textLength")) if is_fitted else natural
        left = x + float(element.get("x", 0)) - (width / 2 if "text-anchor" in style else 0)
        baseline = y + float(element.get("y"))
        top, bottom = baseline - 0.76 * size, baseline + 0.24 * size
        return [Text("".join(element.itertext()), left, left + width, top, bottom, natural)]

    right, down = map(float, element.get("transform", "translate(0 0)")[10:-1].split())
    return [each for child in element for each in texts(child, family, x + right, y + down, style)]


def handout(equations):
    run = subprocess.run([os.environ["PROGRAM"]], input=equations.encode(), capture_output=True)
    assert run.returncode == 0, run.stderr
    return ElementTree.fromstring(run.stdout)


def expect_clear(page, family):
    shown = texts(page, family)
    for text in shown:
        assert 0 <= text.left and text.right <= float(page.get("width")), f"{text} is cut off"

    # Positions are rounded to a tenth of a pixel.
    for a, b in combinations(shown, 2):
        across = min(a.right, b.right) - max(a.left, b.left)
        assert across < 0.25 or min(a.bottom, b.bottom) <= max(a.top, b.top), f"{a} overlaps {b}"


expect_clear(handout((EXAMPLES / "servo.txt").read_text(encoding="utf-8")), "DejaVu Serif")
