#!/usr/bin/env python3
"""Reads the built program's SVG, and checks the spec's rules with geometry of its own."""
import bisect
import itertools
import math
import random
from collections import defaultdict

import printed


def side(a, b, p):
    return (b[0] - a[0]) * (p[1] - a[1]) - (b[1] - a[1]) * (p[0] - a[0])


def lies_within(p, a, b):
    return side(a, b, p) == 0 and min(a, b) < p < max(a, b)


def cross(one, other):
    (a, b), (c, d) = one, other
    if side(a, b, c) * side(a, b, d) < 0 and side(c, d, a) * side(c, d, b) < 0:
        return True
    return b == d or any(lies_within(p, *one) for p in other) or any(lies_within(p, *other) for p in one)


def is_inside(p, edges):
    spanning = [(a, b) for a, b in edges if (a[1] > p[1]) != (b[1] > p[1])]
    return sum((side(a, b, p) > 0) == (b[1] > a[1]) for a, b in spanning) % 2 == 1


def bearing(start, end):
    return math.atan2(end[1] - start[1], end[0] - start[0])


def check_joints(leaf):
    """The twigs that a sprig has at a joint lie in one gap between the older twigs there."""
    older = defaultdict(list)
    for stroke in leaf.rib + leaf.sprigs:
        ours = defaultdict(list)
        for root, tip in stroke.twigs:
            ours[root].append(bearing(root, tip))
            ours[tip].append(bearing(tip, root))
        for joint, bearings in ours.items():
            if walls := sorted(older[joint]):
                gaps = {bisect.bisect(walls, way) % len(walls) for way in bearings}
                assert len(gaps) == 1, f"{stroke.title} lies across an older vein at {joint}"
            older[joint] += bearings


def check_geometry(leaves):
    lines = []
    for leaf in leaves:
        check_joints(leaf)
        edges = list(zip(leaf.outline, leaf.outline[1:] + leaf.outline[:1]))
        assert all(is_inside(end, edges) for twig in leaf.twigs for end in twig)
        assert all(stroke.ink == printed.INKS[stroke.cause] for stroke in leaf.strokes)
        lines += edges + leaf.twigs

    # Only lines that overlap from left to right can cross.
    lines.sort(key=min)
    for at, line in enumerate(lines):
        for other in itertools.takewhile(lambda later: min(later) <= max(line), lines[at + 1:]):
            assert not cross(line, other), (line, other)


def check(rules, seeds, more=()):
    crocks = sorted(crock for seed in seeds for crock in printed.cabbages(printed.run(seed, rules, more)))
    assert len(crocks) == 5 * len(seeds)
    for (less, paler), (more, riper) in zip(crocks, crocks[1:]):
        assert less < more or paler == riper
        for few, many in zip(paler, riper, strict=True):
            assert few.outline == many.outline and set(few.strokes) <= set(many.strokes)

    check_geometry(crocks[-1].leaves)
    return [(warmth, sum(len(leaf.twigs) for leaf in leaves)) for warmth, leaves in crocks]


assert cross(((0, 0), (2, 2)), ((0, 2), (2, 0))) and not cross(((0, 0), (1, 1)), ((1, 1), (2, 2)))

usual = check([], [*range(12), -(2**63), 2**63 - 1])
assert len({warmth for warmth, _ in usual}) < len(usual), "no two crocks tied"
assert usual[0][1] < 150 and usual[-1][1] > 2500, "from bare ribs to lace"

# The drift's crock, buried deepest, is riper than any at the usual depths.
assert check([], [1, 2], ["--depths=4,66,30,66,50"])[-1][0] > usual[-1][0]

for rule in ["FX", "F[+FX][-FX]", "F" + "+X" * 18, "F+++F+++F+++F+++FX", "F[++FX][--FX]" * 8]:
    odd = check([rule] * 3, [1, 2])
    assert odd[-1][1] > odd[0][1]


def branching(rng):
    """A rule with two to four twigs that begin at its bud, and perhaps a new bud there."""
    arms = [
        "[" + "+" * turns + rng.choice(["F", "FX", "XF", "<FX", "F[+X][-X]"]) + "]"
        for turns in rng.sample(range(18), rng.randint(2, 4))
    ]
    return "".join(arms)


RIB_TWIGS = 5 * 16
rng = random.Random(1)
for rules in [["[+++++++++F]F"] * 3, ["[+FX][-FX]"] * 3] + [[branching(rng) for _ in range(3)] for _ in range(20)]:
    _, twigs = check(rules, [1])[-1]
    assert twigs > RIB_TWIGS, rules
