#!/usr/bin/env python3
"""Opens prints in a browser, to check what someone who looks at one can find out from it."""
import json
import os
import re
import shutil
import subprocess
import sys
import tempfile
from pathlib import Path

import printed

BROWSER = shutil.which("chromium")

# `spots` gives points along a vein's center line, and `title_at` what resting the pointer shows.
# `marks_over` gives all that's printed on top of a vein, whether or not it takes the pointer.
HELPERS = """
const spots = vein => vein.getAttribute("d").split("M").slice(1).flatMap(twig => {
  const [x1, y1, x2, y2] = twig.split(" ").map(Number);
  return [0.5, 1].map(share =>
    new DOMPoint(x1 + share * (x2 - x1), y1 + share * (y2 - y1)).matrixTransform(vein.getScreenCTM()));
});
const title_at = ({x, y}) =>
  document.elementFromPoint(x, y).closest(":has(> title)")?.querySelector("title").textContent;
const marks_over = vein => {
  document.querySelector("svg").setAttribute("pointer-events", "painted");
  return spots(vein).flatMap(({x, y}) => {
    const stack = document.elementsFromPoint(x, y);
    return stack.slice(0, stack.indexOf(vein));
  });
};
const all = selector => [...document.querySelectorAll(selector)];
"""


def ask(expression, seed, rules=(), more=()):
    """The value of a JavaScript expression, on a page that shows the print at twice its size."""
    with tempfile.TemporaryDirectory(ignore_cleanup_errors=True) as folder:
        page = Path(folder, "print.html")
        page.write_text(
            f'<body style="margin: 0; width: 4480px">{printed.svg(seed, rules, more).decode()}'
            f"<script>{HELPERS} document.body.textContent = JSON.stringify({expression})</script>"
        )
        options = ["--headless", "--no-sandbox", "--window-size=4600,5200", f"--user-data-dir={folder}"]
        shown = subprocess.run([BROWSER, *options, "--dump-dom", page.as_uri()], check=True, capture_output=True)
    return json.loads(re.search(r"<body.*?>(.*)</body>", shown.stdout.decode(), re.DOTALL)[1])


def check_titles(seed, rules, more=()):
    """All along a sprig the pointer shows its title, or that of a vein that it's tucked under."""
    found = ask("""
      all(".leaf path, .rule path[fill='none']").map(vein =>
        [vein.closest(":has(> title)").querySelector("title").textContent, spots(vein).map(title_at)])
    """, seed, rules, more)
    assert len(found) > 500
    titles = {title for title, _ in found}
    lost = [
        title for title, shown in found
        if title != "rib" and not (title in shown and titles.issuperset(shown))
    ]
    assert not lost, f"in winter {seed}, the pointer misses {lost}"


def check_nothing_hides(seed, rules, more=()):
    """Only other veins of its leaf, and the see-through ice with its rim, are printed over a sprig."""
    hidden = ask("""
      all(".leaf path").filter(vein => vein.textContent != "rib" && marks_over(vein).some(mark =>
        mark.parentNode != vein.parentNode && !mark.matches("[fill-opacity], [fill-opacity] + [fill='none']")
      )).map(vein => vein.textContent)
    """, seed, rules, more)
    assert not hidden, f"in winter {seed}, something is printed over {hidden}"


if not BROWSER:
    Path(os.environ["SKIP_FILE"]).write_text("chromium isn't installed")
    sys.exit()

# In winter 1, the half-frozen crock's five forks reach up into the ice.
frozen = ask("""all("[data-warmth='5'] .leaf path").map(vein => title_at(spots(vein)[0]))""", seed=1)
assert set(frozen) == {"rib", *(f"fork, degree-day {day}" for day in range(1, 6))}, set(frozen)

# Its feather of degree-day 251 points at the core.
assert ask("""
  all(".leaf path").filter(vein => vein.textContent == "feather, degree-day 251")
    .map(vein => marks_over(vein).filter(mark => mark.parentNode != vein.parentNode).length)
""", seed=1) == [0, 0], "the feather is cut short"

for seed, rules in [(2, []), (7, ["FX"] * 3), (210_679, ["F[+FX][-FX]", "++++++FX", "F[++F][--F]FX"])]:
    check_titles(seed, rules)
    check_nothing_hides(seed, rules)

# Sprigs keep their titles on a plate, whether they're pale or not.
comparison = ["--crock=5", "--against-crock=3", "--against-curl=F[--X]F+++F+++F+++<F"]
check_titles(1, [], comparison)
check_nothing_hides(1, [], comparison)
