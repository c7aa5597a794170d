#!/usr/bin/env python3
"""Works out how much of each vein shows through all that's printed over it, with no browser.

Points are complex numbers here, measured on the sheet.
"""
import re

import printed

# A vein keeps at least this share of its contrast with the paper, and ice takes some of it away.
LEAST_SHOWN, MOST_SHOWN_IN_ICE = 1 / 3, 0.8
RIM_WIDTH = 2

# A mark with any other attribute could cover a vein in a way that this script doesn't see.
UNDERSTOOD = {"d", "fill", "fill-opacity", "stroke", "stroke-width"}


def distance(spot, start, end):
    share = 0 if start == end else min(max(((spot - start) / (end - start)).real, 0), 1)
    return abs(start + share * (end - start) - spot)


def winding(spot, corners):
    turns = 0
    for a, b in zip(corners, corners[1:] + corners[:1]):
        if (a.imag > spot.imag) != (b.imag > spot.imag):
            x = a.real + (b - a).real * (spot - a).imag / (b - a).imag
            turns += (x > spot.real) * (1 if b.imag > a.imag else -1)
    return turns


def share_through(mark, spots):
    """For each spot, the share of what's beneath the mark that still shows."""
    assert set(mark.keys()) <= UNDERSTOOD, mark.keys()
    corners = [complex(*corner) for corner in printed.shape(mark)]
    line = corners + corners[:1] if mark.get("d").endswith("z") else corners
    half_width = float(mark.get("stroke-width", 1)) / 2 if mark.get("stroke") else 0
    xs, ys = [corner.real for corner in corners], [corner.imag for corner in corners]
    left, right = min(xs) - half_width, max(xs) + half_width
    top, bottom = min(ys) - half_width, max(ys) + half_width

    def share(spot):
        if not (left <= spot.real <= right and top <= spot.imag <= bottom):
            return 1
        if any(distance(spot, *side) < half_width for side in zip(line, line[1:])):
            return 0
        is_filled = mark.get("fill") != "none" and winding(spot, corners) != 0
        return 1 - float(mark.get("fill-opacity", 1)) if is_filled else 1

    return [share(spot) for spot in spots]


def is_rim(mark, before):
    """Whether the mark is the fine line around the wash before it."""
    return (
        before.get("fill-opacity") and mark.get("fill") == "none"
        and float(mark.get("stroke-width")) <= RIM_WIDTH
        and set(printed.shape(mark)) == set(printed.shape(before))
    )


def spots_on_sprigs(group):
    """The middle and the tip of each twig in a cabbage, but for the ribs."""
    x, foot, magnification = printed.read_place(group)
    assert magnification == 1
    scale = float(re.fullmatch(r"scale\((\S+)\)", group.find("*[@class='leaf']").get("transform"))[1])
    return [
        complex(x, foot) + scale * spot.conjugate()
        for sprig in printed.read_cabbage(group).sprigs
        for root, tip in sprig.twigs
        for spot in ((complex(*root) + complex(*tip)) / 2, complex(*tip))
    ]


def check(seed, rules=(), more=()):
    """Returns the least share that shows anywhere on any crock's sprigs."""
    marks = list(printed.run(seed, rules, more).find("*[@clip-path]"))
    faintest = 1
    for at, group in enumerate(marks):
        if group.get("class") != "cabbage":
            continue
        spots = spots_on_sprigs(group)
        shown = [1] * len(spots)
        for before, mark in zip(marks[at:], marks[at + 1:]):
            if mark.get("class") != "cabbage" and not is_rim(mark, before):
                shown = [ours * its for ours, its in zip(shown, share_through(mark, spots))]
        hidden = sum(share < LEAST_SHOWN for share in shown)
        assert not hidden, f"in winter {seed}, {hidden} of {len(spots)} spots on the sprigs are hidden"
        faintest = min([faintest, *shown])
    return faintest


# In winter 1, the half-frozen crock's five forks reach up into the ice.
assert check(1) <= MOST_SHOWN_IN_ICE, "the ice doesn't show over the veins"
assert check(1, ["F[+FX][-FX]"] * 3) <= MOST_SHOWN_IN_ICE

for seed in [2, 3, 7, 210_679]:
    check(seed)

# At other depths, the ice and its stars lie over riper cabbages.
for seed in [1, 5, 210_679]:
    for depths in ["4,4,4,4,4", "10,66,14,18,22"]:
        check(seed, more=["--depths", depths])
