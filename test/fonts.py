#!/usr/bin/env python3
# Sets handouts in real fonts, as a browser would, and looks for text that overlaps or is cut off.
from collections import namedtuple
from itertools import combinations

from program import EXAMPLES, handout
from truetype import font

UPRIGHT = {"DejaVu Serif": "Book", "Liberation Serif": "Regular"}

# `natural` is how wide the font would make it, if it were left to itself.
Text = namedtuple("Text", "words left right top bottom natural")


def natural_width(element, family, inherited):
    style = inherited | element.attrib
    face = [style.get("font-weight"), style.get("font-style")]
    name = " ".join(each.title() for each in face if each in ("bold", "italic"))
    ems = font(family, name or UPRIGHT[family])
    own = (element.text or "") + "".join(span.tail or "" for span in element)
    inside = sum(natural_width(span, family, style) for span in element)
    return inside + float(style["font-size"]) * sum(ems[c] for c in own)


def texts(element, family, x=0.0, y=0.0, inherited={}):
    style = inherited | element.attrib
    if element.tag.endswith("text"):
        natural, size = natural_width(element, family, inherited), float(style["font-size"])
        is_fitted = element.get("lengthAdjust") == "spacingAndGlyphs"
        width = float(element.get("textLength")) if is_fitted else natural
        left = x + float(element.get("x", 0)) - (width / 2 if "text-anchor" in style else 0)
        baseline = y + float(element.get("y"))
        top, bottom = baseline - 0.76 * size, baseline + 0.24 * size
        return [Text("".join(element.itertext()), left, left + width, top, bottom, natural)]

    right, down = map(float, element.get("transform", "translate(0 0)")[10:-1].split())
    return [each for child in element for each in texts(child, family, x + right, y + down, style)]


def expect_clear(page, family):
    shown = texts(page, family)
    for text in shown:
        assert 0 <= text.left and text.right <= float(page.get("width")), f"{text} is cut off"

    # Positions are rounded to a tenth of a pixel.
    for a, b in combinations(shown, 2):
        across = min(a.right, b.right) - max(a.left, b.left)
        assert across < 0.25 or min(a.bottom, b.bottom) <= max(a.top, b.top), f"{a} overlaps {b}"


def expect_natural(page):
    for text in texts(page, "Liberation Serif"):
        assert abs(text.right - text.left - text.natural) < 0.1 + text.natural / 500, text


# In any font the text is clear, and one with the widths of Times is neither stretched nor squeezed.
GREEK = "title: Θέση — «РЕГУЛЯТОР» #2\ninput: θ_ref, ι\noutput: ω\nошибка1 = θ_ref - ω\nω = ξ*ошибка1 + ι"
for equations in [path.read_text(encoding="utf-8") for path in EXAMPLES.iterdir()] + [GREEK]:
    page = handout(equations)
    expect_natural(page)
    for family in UPRIGHT:
        expect_clear(page, family)

# That's so for each character, whether it's in the title, a heading, a caption or a formula.
for c in sorted(font("Liberation Serif", "Bold Italic")):
    if c.isprintable() and c != " ":
        name = c * 8 if c.isalpha() and c < "\u0460" and ord(c) not in range(0x180, 0x386) else "d"
        expect_natural(handout(f"title: {c * 8}\ninput: r, {name}\noutput = r + {name}"))

# Bold capitals can be too wide for the page even in Times.
for family in UPRIGHT:
    expect_clear(handout(f"title: {'W' * 29}\ninput: r\noutput = G*r"), family)
