# Runs the built program, for the other scripts.
import os
import subprocess
from pathlib import Path
from xml.etree import ElementTree

EXAMPLES = Path(__file__).resolve().parent.parent / "examples"


def run(equations, *options, seconds=None):
    """Returns what the program prints for equations that it has to accept."""
    command = [os.environ["PROGRAM"], *options]
    done = subprocess.run(command, input=equations.encode(), capture_output=True, timeout=seconds)
    assert done.returncode == 0, done.stderr
    return done.stdout.decode()


def handout(equations, seconds=None):
    """Returns the SVG, read as XML."""
    return ElementTree.fromstring(run(equations, seconds=seconds))


def spoken(page):
    """Returns each formula on a page, as a screen reader would say it."""
    return [each.get("aria-label") for each in page.iter() if each.get("aria-label")]
