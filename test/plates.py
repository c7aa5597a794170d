#!/usr/bin/env python3
"""Checks plates and reports against the yards that their cabbages come from (rules 8 to 10)."""
import colorsys
import random
import re
from typing import NamedTuple

import printed
from printed import CURL, FEATHER, FORK, INKS, MICROBES, NO_ROOM, PAPER, SVG, USUAL

TINTS = {"fork": "#92b17f", "curl": "#e5937d", "feather": "#86a2c6"}


class Side(NamedTuple):
    seed: int
    crock: int
    rules: list = USUAL
    depths: str = "32,4,66,4,49"

    def in_yard(self):
        yard = printed.run(self.seed, self.rules, [f"--depths={self.depths}"])
        return printed.cabbages(yard)[self.crock - 1]

    def place(self, prefix="--"):
        return [f"{prefix}crock={self.crock}", f"{prefix}depths={self.depths}"]

    def against(self):
        rules = [f"--against-{microbe}={rule}" for microbe, rule in zip(MICROBES, self.rules)]
        return [f"--against-seed={self.seed}", *self.place("--against-"), *rules]

    def plate(self, *more):
        return printed.run(self.seed, self.rules, [*self.place(), *more])

    def report(self, *more):
        return printed.svg(self.seed, self.rules, [*self.place(), "--report", *more]).decode()


def form(sprig):
    return sprig.cause, tuple(sorted(sprig.twigs))


def tinted(cabbage, other):
    """A yard's cabbage, as it should look beside the other: pale where both have the same sprig."""
    theirs = {form(sprig) for sprig in other.sprigs}
    return cabbage._replace(leaves=[
        leaf._replace(strokes=[s._replace(ink=TINTS[s.cause]) if form(s) in theirs else s for s in leaf.strokes])
        for leaf in cabbage.leaves
    ])


def counted(count, noun):
    return f"{count} {noun}" + "s" * (count != 1)


def tally(sprigs):
    return ", ".join(counted(sum(sprig.cause == microbe for sprig in sprigs), microbe) for microbe in MICROBES)


def line(side, cabbage):
    sprigs, warmth = cabbage.sprigs, cabbage.warmth
    unspent = set(range(1, warmth + 1)) - {sprig.degree_day for sprig in sprigs}
    return f"winter {side.seed}, crock {side.crock}: {counted(warmth, 'degree-day')}, {tally(sprigs)}, {len(unspent)} unspent"


def pale(cabbage):
    return [sprig for sprig in cabbage.sprigs if sprig.ink in TINTS.values()]


def full(cabbage):
    return [sprig for sprig in cabbage.sprigs if sprig.ink in INKS.values()]


def boxes(sheet):
    """The left, top, right and bottom of each cabbage on the sheet."""
    for group in sheet.iterfind(".//*[@class='cabbage']"):
        x, y, scale = printed.read_place(group)
        xs, ys = zip(*(corner for path in group.iterfind(SVG + "path") for corner in printed.shape(path)))
        yield x + scale * min(xs), y - scale * max(ys), x + scale * max(xs), y - scale * min(ys)


YARD = printed.run(1)
YARD_WIDTH = max(right - left for left, _, right, _ in boxes(YARD))


def check_layout(sheet):
    """The cabbages are large, whole and apart, with no ice, and the margin is on the sheet."""
    _, _, width, height = sheet.get("viewBox").split()
    assert width == YARD.get("viewBox").split()[2]
    (edge, top), _, (far_edge, bottom), _ = printed.shape(sheet.find(f"{SVG}clipPath/{SVG}path"))
    for box in boxes(sheet):
        assert box[2] - box[0] >= 3 * YARD_WIDTH
        assert edge + 10 < box[0] and box[2] < far_edge - 10 and top + 10 < box[1] and box[3] < bottom
        edge = box[2]
    assert len({round(right - left) for left, _, right, _ in boxes(sheet)}) == 1
    assert sheet.find(".//*[@fill-opacity]") is None

    for margin in sheet.iterfind(SVG + "g[@transform]"):
        drop = float(re.fullmatch(r"translate\(0 (\S+)\)", margin.get("transform"))[1])
        ys = [y + drop for path in margin.iter(SVG + "path") for _, y in printed.shape(path)]
        key = [y for path in sheet.find("*[@class='key']") for _, y in printed.shape(path)]
        assert bottom < min(key) and max(key) < min(ys) and max(ys) < float(height) - 20


def pictures(sheet):
    return [group.find(SVG + "title").text for group in sheet.iterfind(".//*[@class='rule']")]


def check_close_up(side):
    sheet, cabbage = side.plate(), side.in_yard()
    check_layout(sheet)
    assert printed.cabbages(sheet) == [cabbage], side
    assert pictures(sheet) == [f"{microbe}: X becomes {rule}" for microbe, rule in zip(MICROBES, side.rules)]
    assert side.report() == line(side, cabbage) + "\n"


def check_pair(left, right):
    """Returns the two cabbages as they're printed."""
    sheet = left.plate(*right.against())
    check_layout(sheet)
    ours, theirs = printed.cabbages(sheet)
    one, other = left.in_yard(), right.in_yard()
    assert (ours, theirs) == (tinted(one, other), tinted(other, one)), (left, right)
    assert pictures(sheet) == [
        f"{microbe}: X becomes {rule}"
        for microbe, *rules in zip(MICROBES, left.rules, right.rules) for rule in dict.fromkeys(rules)
    ]

    unshared = [sprig.degree_day for sprig in full(ours) + full(theirs)]
    assert tally(pale(ours)) == tally(pale(theirs))
    assert left.report(*right.against()).splitlines() == [
        f"left: {line(left, ours)}",
        f"right: {line(right, theirs)}",
        f"shared: {tally(pale(ours))}",
        f"only left: {tally(full(ours))}",
        f"only right: {tally(full(theirs))}",
        f"they part at degree-day {min(unshared)}" if unshared else "the same veins",
    ], (left, right)
    return ours, theirs


def check_both_ways(left, right):
    ours, theirs = check_pair(left, right)
    assert check_pair(right, left) == (theirs, ours)
    return ours, theirs


def channels(color):
    return [int(color[at:at + 2], 16) / 255 for at in (1, 3, 5)]


def contrast(lighter, darker):
    def luminance(color):
        return sum(weight * level ** 2.2 for weight, level in zip([0.2126, 0.7152, 0.0722], channels(color)))
    return (luminance(lighter) + 0.05) / (luminance(darker) + 0.05)


# A tint has its ink's hue, and stands out both from the paper and from that ink.
for microbe, tint in TINTS.items():
    hues = [colorsys.rgb_to_hls(*channels(color))[0] * 360 for color in (tint, INKS[microbe])]
    assert abs(hues[0] - hues[1]) < 5 and contrast(PAPER, tint) > 1.9 and contrast(tint, INKS[microbe]) > 1.9

for crock in range(1, 6):
    check_close_up(Side(1, crock))
check_close_up(Side(-(2**63), 3, ["F[+FX][-FX]", NO_ROOM, "FX"]))

check_both_ways(Side(1, 2), Side(1, 2))
check_both_ways(Side(1, 2), Side(2, 4))
check_both_ways(Side(1, 4), Side(1, 2, [FORK, CURL, NO_ROOM]))
check_both_ways(Side(1, 1, ["F[+FX][-FX]", CURL, FEATHER]), Side(1, 1, ["F[-FX][+FX]", CURL, FEATHER]))

# After different curls, some feathers still grow in the same places, on other degree-days.
ours, theirs = check_both_ways(Side(1, 3), Side(1, 3, [FORK, "F[--X]F+++F+++F+++<F", FEATHER]))
assert {sprig.degree_day for sprig in pale(ours)} != {sprig.degree_day for sprig in pale(theirs)}

# A crock shares all of its sprigs with itself, buried deeper.
check_close_up(Side(1, 2, depths="32,66,66,4,49"))
ours, theirs = check_both_ways(Side(1, 1), Side(1, 1, depths="50,4,66,4,49"))
assert not full(ours) and full(theirs)
check_both_ways(Side(2, 5, depths="4,4,40,30,55"), Side(1, 4, [FORK, "FX", FEATHER], "4,20,9,66,31"))

rng = random.Random(1)
SAMPLES = ["F[+FX][-FX]", "F[-FX][+FX]", "FX", "F----F", "F[++F][--F]FX", NO_ROOM]


def any_side(rules):
    changed = [rng.choice(SAMPLES) if rng.random() < 0.4 else rule for rule in rules]
    return Side(rng.randint(-50, 50), rng.randint(1, 5), changed)


for _ in range(10):
    side = any_side(USUAL)
    check_both_ways(side, any_side(side.rules))
