#!/usr/bin/env python3
# Runs the built program on the examples and on large systems, and reads its SVG as XML.
import re
from fractions import Fraction
from textwrap import indent

from program import EXAMPLES, handout, run, spoken


def of_class(element, name):
    return [each for each in element.iter() if each.get("class") == name]


def results(page, count=1):
    return spoken(page)[-count:]


def expect_one_block(page):
    last = of_class(page, "diagram")[-1]
    assert [len(of_class(last, name)) for name in ("block", "sum", "branch")] == [1, 0, 0]


def value(formula, symbols):
    """Works out the right side of a printed formula exactly."""
    python = re.sub(r"\b\d+\b", r"Fraction(\g<0>)", formula.split(" = ")[1]).replace("^", "**")
    return eval(python, {"Fraction": Fraction}, symbols)


def example(name):
    return handout((EXAMPLES / name).read_text(encoding="utf-8"))


for name, answer in [
    ("servo.txt", "output/target = motor/(1 + motor*sensor)"),
    ("interlocked.txt", "y/r = G1*G2*G3/(1 + G1*G2*G3 - G1*G2*H1 + G2*G3*H2)"),
    ("feedforward.txt", "y/r = (9*s^2 + 94*s + 40)/(2*s^4 + 26*s^3 + 76*s^2 + 88*s + 40)"),
]:
    page = example(name)
    expect_one_block(page)
    assert results(page) == [answer], results(page)

# README.md shows the servo's file, and just what the program prints for it.
readme = (EXAMPLES.parent / "README.md").read_text(encoding="utf-8")
servo = (EXAMPLES / "servo.txt").read_text(encoding="utf-8")
for shown in [servo, run(servo, "--text")]:
    assert indent(shown, "    ") in readme, shown

# The motor keeps its current in every picture, and its answers satisfy the armature's equation.
page = example("motor.txt")
assert all(len(of_class(picture, "kept")) == 1 for picture in of_class(page, "diagram"))
symbols = dict(zip("K_s K_p K_i K_e K_t L R J b s".split(), map(Fraction, range(2, 12))))
speed, current = (value(formula, symbols) for formula in results(page, 2))
voltage = value("v = K_p + K_i/s", symbols) * (1 - symbols["K_s"] * speed)
assert current * value("z = L*s + R", symbols) == voltage - symbols["K_e"] * speed
assert speed * value("z = J*s + b", symbols) == symbols["K_t"] * current

# The loop's three responses, acting together, satisfy its equations.
page = example("disturbance.txt")
assert all(len(of_class(picture, "kept")) == 1 for picture in of_class(page, "diagram")[:-2])
symbols = {"C": Fraction(2), "P": Fraction(3), "H": Fraction(5)}
r, d, n = 7, 11, 13
ratios = [value(formula, symbols) for formula in results(page, 6)]
y, u = (r * ratios[at] + d * ratios[at + 1] + n * ratios[at + 2] for at in (0, 3))
assert y == 3 * (u + d) and u == 2 * (r - 5 * (y + n))

# The values go into all four responses, in a section that has no picture.
page = example("values.txt")
symbols = {"K": Fraction(2), "T1": Fraction(3), "s": Fraction(5)}
listed, answers = results(page, 7)[:3], results(page, 4)
assert listed == ["P = 10/(s + 1)", "H = 0.5", "C = K*(1 + 1/(T1*s))"], listed
ratios = [value(formula, symbols) for formula in answers]
y, e = (r * ratios[at] + d * ratios[at + 1] for at in (0, 2))
assert e == r - y / 2 and y == Fraction(10, 6) * (Fraction(32, 15) * e + d)

# Many inputs each get a part, and a block in the total.
size = 500
terms = " + ".join(f"G{i}*d{i}" for i in range(size))
page = handout(f"input: {', '.join(f'd{i}' for i in range(size))}\noutput = {terms}")
assert len(of_class(page, "diagram")) == 1 + size + 1
assert len(of_class(of_class(page, "diagram")[-1], "block")) == size
assert results(page, size) == [f"output/d{i} = G{i}" for i in range(size)]

# A long chain has a stage for each pair of blocks.
size = 150
lines = ["input: x0", f"output: x{size}"] + [f"x{i} = G{i}*x{i - 1}" for i in range(1, size + 1)]
page = handout("\n".join(lines))
expect_one_block(page)
assert len(of_class(page, "diagram")) == size
assert results(page) == [f"x{size}/x0 = " + "*".join(f"G{i}" for i in range(1, size + 1))]

# In a ladder, each loop interlocks with the next, and the answer has 233 terms below its bar.
size = 12
lines = ["input: x0", f"output: x{size}", f"x{size} = G{size}*x{size - 1}"]
lines += [f"x{i} = G{i}*x{i - 1} - H{i}*x{i + 1}" for i in range(1, size)]
page = handout("\n".join(lines))
expect_one_block(page)
symbols = {f"G{i}": Fraction(i + 1) for i in range(1, size + 1)}
symbols |= {f"H{i}": Fraction(1, i + 2) for i in range(1, size)}
later, signal = Fraction(0), Fraction(1)  # Work back from an output of 1.
for i in range(size, 0, -1):
    later, signal = signal, (signal + symbols.get(f"H{i}", 0) * later) / symbols[f"G{i}"]
assert value(results(page)[0], symbols) == 1 / signal

# Each of its 23 blocks gets a value, which comes to that same number when s is 3.
lines += [f"values: G{i} = {i + 1}*(s + {i})/(s^2 + {i} - 6)" for i in range(1, size + 1)]
lines += [f"values: H{i} = 1/(s + {i - 1})" for i in range(1, size)]
assert value(results(handout("\n".join(lines)))[0], {"s": Fraction(3)}) == 1 / signal
