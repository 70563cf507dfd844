#!/usr/bin/env python3
# Runs textbook systems whose formulas are large, and gives each a limit on its time.
import os
import re
import subprocess
from xml.etree import ElementTree

# Each takes a few seconds at most, so this leaves room for a slow machine.
SECONDS = 20


def run(equations, *options):
    command = [os.environ["PROGRAM"], *options]
    done = subprocess.run(command, input=equations.encode(), capture_output=True, timeout=SECONDS)
    assert done.returncode == 0, done.stderr
    return done.stdout.decode()


def results(text):
    return [line.strip() for line in text.split("\n\n")[-1].splitlines() if re.match(r"  \w+/", line)]


def masses(count):
    lines = ["input: f", f"output: x{count}"]
    for i in range(1, count + 1):
        push = "f" if i == 1 else f"(k{i - 1}+c{i - 1}*s)*(x{i - 1} - x{i})"
        stretch = f"x{i}" if i == count else f"(x{i} - x{i + 1})"
        lines.append(f"x{i} = 1/(m{i}*s^2)*({push} - (k{i}+c{i}*s)*{stretch})")
    return "\n".join(lines)


def rod(count):
    lines = ["input: x0", f"output: x{count}"]
    lines += [f"x{i} = k/s*(x{i - 1} - 2*x{i} + x{i + 1})" for i in range(1, count)]
    return "\n".join(lines + [f"x{count} = k/s*(x{count - 1} - x{count})"])


MOTOR = """input: r, TL
output: th
keep: i
wr = Kp3*(1 + 1/(Ti3*s) + Td3*s/(1 + Tf3*s))*(r - 1/(t3*s + 1)*th)
ir = Kp2*(1 + 1/(Ti2*s))*(wr - 1/(t2*s + 1)*w)
v = Kp1*(1 + 1/(Ti1*s))*(ir - 1/(t1*s + 1)*i)
va = Ka/(Ta*s + 1)*v
i = (va - Ke*w)/(L*s + R)
w = (Kt*i - ts)/(J*s + b)
ts = (k/s + c)*(w - wl)
wl = (ts - TL)/(Jl*s + bl)
th = wl/s
"""

for equations in [rod(80), MOTOR, masses(6), masses(7)]:
    answers = results(run(equations, "--text"))
    spoken = [each.get("aria-label") for each in ElementTree.fromstring(run(equations)).iter()]
    assert answers and [each for each in spoken if each][-len(answers) :] == answers
