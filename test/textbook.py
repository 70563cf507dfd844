#!/usr/bin/env python3
# Runs textbook systems whose formulas are large, and gives each a limit on its time.
import random
import re

from program import handout, run, spoken

# Each takes a few seconds at most, so this leaves room for a slow machine.
SECONDS = 20


def results(equations):
    text = run(equations, "--text", seconds=SECONDS)
    return re.findall(r"^  (\w+/.*)", text.split("\n\n")[-1], re.MULTILINE)


def masses(count, mass="1/(m{0}*s^2)", spring="(k{0}+c{0}*s)"):
    """Returns a chain of masses. In each block, {0} stands for its number."""
    lines = ["input: f", f"output: x{count}"]
    for i in range(1, count + 1):
        push = "f" if i == 1 else f"{spring.format(i - 1)}*(x{i - 1} - x{i})"
        stretch = f"x{i}" if i == count else f"(x{i} - x{i + 1})"
        lines.append(f"x{i} = {mass.format(i)}*({push} - {spring.format(i)}*{stretch})")
    return "\n".join(lines)


def rod(count, block="k/s"):
    lines = ["input: x0", f"output: x{count}"]
    lines += [f"x{i} = {block}*(x{i - 1} - 2*x{i} + x{i + 1})" for i in range(1, count)]
    return "\n".join(lines + [f"x{count} = {block}*(x{count - 1} - x{count})"])


MOTOR = """input: r, TL
output: th
keep: i
wr = Kp3*(1 + 1/(Ti3*s) + Td3*s/(1 + Tf3*s))*(r - 1/(t3*s + 1)*th)
ir = Kp2*(1 + 1/(Ti2*s))*(wr - 1/(t2*s + 1)*w)
v = Kp1*(1 + 1/(Ti1*s))*(ir - 1/(t1*s + 1)*i)
va = Ka/(Ta*s + 1)*v
i = (va - Ke*w)/(L*s + R)
w = (Kt*i - ts)/(J*s + b)
ts = (k/s + c)*(w - wl)
wl = (ts - TL)/(Jl*s + bl)
th = wl/s
"""

for equations in [rod(80), MOTOR, masses(6), masses(7)]:
    answers = results(equations)
    assert answers and spoken(handout(equations, SECONDS))[-len(answers) :] == answers


# Each of these draws equations with named blocks, and what goes in each block.
def drawn_rod(draw):
    equations = rod(draw.randint(50, 80), block="A")
    return equations, {"A": draw.choice(["k/s", "1/(R*C*s)", "k/(h^2*s)", "c^2/s^2", "2*k/s"])}


def drawn_masses(draw):
    equations, blocks = masses(6, mass="P{0}", spring="Z{0}"), {}
    for i in range(1, 7):
        blocks[f"P{i}"] = draw.choice([f"1/(m{i}*s^2)", f"1/(J{i}*s)"])
        blocks[f"Z{i}"] = draw.choice([f"k{i} + c{i}*s", f"k{i}/s + c{i}", f"k{i}"])
    return equations, blocks


def drawn_cascade(draw):
    lines, blocks = ["input: u4", "output: y3", "y0 = u1"], {}
    for i in range(1, 4):
        lines += [f"u{i} = C{i}*(u{i + 1} - H{i}*y{i})", f"y{i} = P{i}*y{i - 1}"]
        blocks[f"C{i}"] = draw.choice([f"K{i} + I{i}/s", f"K{i} + I{i}/s + D{i}*s/(N{i}*s + 1)"])
        blocks[f"H{i}"] = f"1/(t{i}*s + 1)"
        blocks[f"P{i}"] = draw.choice([f"w{i}^2/(s^2 + 2*z{i}*w{i}*s + w{i}^2)", f"1/(s + a{i})"])
    return "\n".join(lines), blocks


# Writing the blocks out gives the formulas that `values:` does, and still takes only seconds.
for seed in range(18):
    draw = random.Random(seed)
    named, blocks = [drawn_rod, drawn_masses, drawn_cascade][seed % 3](draw)
    inner = draw.choice(re.findall(r"^(\w+) =", named, re.MULTILINE))
    if draw.random() < 0.5:
        named += f"\nkeep: {inner}"
    if draw.random() < 0.5:
        named = named.replace("input: ", "input: d, ").replace(f"\n{inner} = ", f"\n{inner} = d + ")

    written = re.sub(r"\w+", lambda it: f"({blocks[it[0]]})" if it[0] in blocks else it[0], named)
    values = "".join(f"\nvalues: {name} = {value}" for name, value in blocks.items())
    answers = results(written)
    assert answers and answers == results(named + values), written
