#!/usr/bin/env python3
"""Checks rule 3 on the veins as they're printed, at the full width of their ink."""
import itertools
import math
import random
import subprocess

import printed
from printed import SVG


def nearest(point, line):
    (x, y), ((x1, y1), (x2, y2)) = point, line
    share = ((x - x1) * (x2 - x1) + (y - y1) * (y2 - y1)) / math.dist(*line) ** 2
    share = min(max(share, 0), 1)
    return x1 + share * (x2 - x1), y1 + share * (y2 - y1)


def approaches(one, other):
    """Pairs of points, one on each line, among which are the closest of two that don't cross."""
    return [(end, nearest(end, other)) for end in one] + [(nearest(end, one), end) for end in other]


def close_pairs(marks):
    """The pairs of (line, width, cause) whose inks' boxes overlap."""
    def box(mark):
        (xs, ys), half = zip(*mark[0]), mark[1] / 2
        return min(xs) - half, max(xs) + half, min(ys) - half, max(ys) + half

    boxed = sorted((box(mark), mark) for mark in marks)
    for at, ((_, right, low, high), mark) in enumerate(boxed):
        for (_, _, bottom, top), other in itertools.takewhile(lambda b: b[0][0] <= right, boxed[at + 1:]):
            if bottom <= high and low <= top:
                yield mark, other


def check_leaf(leaf, edge_width):
    parents = {tip: root for root, tip in leaf.twigs}

    def ways_down(point, twig):
        """How far it is along the veins from a point of a twig to its tip, and each joint below."""
        root, tip = twig
        ways = {tip: math.dist(point, tip), root: math.dist(point, root)}
        while root in parents:
            ways[parents[root]] = ways[root] + math.dist(root, parents[root])
            root = parents[root]
        return ways

    marks = [(twig, stroke.width, stroke.title) for stroke in leaf.strokes for twig in stroke.twigs]
    marks += [(edge, edge_width, "edge") for edge in zip(leaf.outline, leaf.outline[1:] + leaf.outline[:1])]
    for (one, width, cause), (other, other_width, other_cause) in close_pairs(marks):
        causes, touching = {cause, other_cause}, (width + other_width) / 2
        for p, q in approaches(one, other):
            if causes == {"edge"} or math.dist(p, q) >= touching:
                continue
            if "edge" in causes:
                # The foot of a rib runs into the edge's black line, but not out the other side.
                assert "rib" in causes and math.dist(p, q) >= touching - edge_width, (one, other, causes)
            else:
                from_p, from_q = ways_down(p, one), ways_down(q, other)
                way = min(from_p[joint] + from_q[joint] for joint in from_p if joint in from_q)
                assert way <= 6 * touching + 0.001, f"{cause} runs into {other_cause} at {p}"


def check(rules):
    """Returns how many microbes grew anything."""
    # Buried deepest, the drift's crock has every sprig that any depth buys in this winter.
    sheet = printed.run(1, rules, ["--depths=32,66,66,4,49"])

    # The geometry above is that of round ends, in leaves that share one grid.
    assert sheet.get("stroke-linecap") == "round"
    assert len({leaf.get("transform") for leaf in sheet.iterfind(".//*[@class='leaf']")}) == 1
    [edge_width] = {int(edge.get("stroke-width")) for edge in sheet.iter(SVG + "polygon")}

    ripest = max(printed.cabbages(sheet))
    for leaf in ripest.leaves:
        check_leaf(leaf, edge_width)
    return len({sprig.ink for sprig in ripest.sprigs})


def any_rule(rng):
    pieces = ["F", "F", "F", "X", "+", "-", "++", "---", "<", "<<<", "++++++", "[+FX]", "[-<<F+FF]"]
    return "".join(rng.choices(pieces, k=rng.randint(2, 12))) + "FX"


assert check([]) == 3
for rule in [
    "FX",
    "F[+FX][-FX]",
    "F[+++X][---X]",                 # It has room for the last degree-day's sprig.
    "F" + "+X" * 18,
    "F[++FX][--FX]" * 8,
    "F++F++F++F++F++F++F++F++<<FX",  # It curls back to the vein that it grew from.
    "F[+F-FFFFFFFF]FFFFFFFFFX",      # Two of its own veins run side by side.
    "FFFF++++++++<FFFF",             # A hairpin.
]:
    assert check([rule] * 3) > 0, rule

rng, growing = random.Random(1), 0
for _ in range(24):
    rules = [any_rule(rng) for _ in range(3)]
    try:
        growing += check(rules) == 3
    except subprocess.CalledProcessError as refusal:
        assert refusal.returncode == 2 and b"its twigs cross" in refusal.stderr, rules
assert growing >= 12, growing
