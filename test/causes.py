#!/usr/bin/env python3
"""Traces every printed twig to its cause: a degree-day, a bud and a picture in the margin (rule 4).

Points are complex numbers here, so that one product turns and scales a picture.
"""
import cmath
import math
from collections import Counter, defaultdict
from typing import NamedTuple

import printed
from printed import INKS, MICROBES, STRAW, SVG, USUAL

TURNS = [("fork", 1, 50), ("curl", 51, 125), ("feather", 126, math.inf)]
MOST_TILT = 30.3  # In degrees. Rounding to the grid turns the smallest sprig by less than 0.3.


class Picture(NamedTuple):
    twigs: list  # Each is (root, tip), and the first root is the bud that's rewritten.
    buds: list   # Each is (joint, heading).


def draw(rule):
    """What README.md says that a rule's symbols mean."""
    at, turns, stride, saved, picture = 0j, 0, 1.0, [], Picture([], [])
    for symbol in rule:
        heading = cmath.rect(1, math.radians(20 * (turns % 18)))
        if symbol == "F":
            picture.twigs.append((at, at + stride * heading))
            at += stride * heading
        elif symbol == "X" and (at, heading) not in picture.buds:
            picture.buds.append((at, heading))
        elif symbol in "+-":
            turns += 1 if symbol == "+" else -1
        elif symbol == "<":
            stride *= 0.8
        elif symbol == "[":
            saved.append((at, turns, stride))
        elif symbol == "]":
            at, turns, stride = saved.pop()
    return picture


def as_complex(twigs):
    return [(complex(*root), complex(*tip)) for root, tip in twigs]


def fits(model, twigs, slack):
    """Each way to move, turn, scale and perhaps mirror the model's twigs onto these."""
    if len(model) != len(twigs):
        return []
    far = max(range(len(model)), key=lambda at: abs(model[at][1] - model[0][0]))
    ways = []
    for flip in (lambda v: v, complex.conjugate):
        turn = (twigs[far][1] - twigs[0][0]) / flip(model[far][1] - model[0][0])

        def place(point, flip=flip, turn=turn):
            return twigs[0][0] + turn * flip(point - model[0][0])

        ends = zip(sum(model, ()), sum(twigs, ()))
        if all(abs(place(wanted) - found) <= slack for wanted, found in ends):
            ways.append(place)
    return ways


def tilt(one, other):
    """The angle between two directions, in degrees."""
    return abs(math.degrees(cmath.phase(one / other)))


def seed_center(path):
    corners = [complex(*corner) for corner in printed.shape(path)[1:]]
    return sum(corners) / len(corners)


def shows_buds(model, place, seeds):
    """A bud is drawn as a seed, 8.5 from its joint in the direction that it will grow."""
    if len(seeds) != len(model.buds):
        return False
    for (joint, heading), seed in zip(model.buds, seeds):
        toward = place(joint + heading) - place(joint)
        if abs(place(joint) + 8.5 * toward / abs(toward) - seed) > 0.3:
            return False
    return True


def read_margin(sheet, rules):
    """Checks each microbe's picture against its rule, and returns its twigs as they're carved."""
    pictures = {}
    groups = sheet.findall(".//*[@class='rule']")
    for microbe, rule, group in zip(MICROBES, rules, groups, strict=True):
        assert group.find(SVG + "title").text == f"{microbe}: X becomes {rule}"
        paths = group.findall(SVG + "path")
        twigs = as_complex(printed.shape(p) for p in paths if p.get("stroke") == INKS[microbe])

        # The first seed is the "before" of the picture.
        before, *seeds = [seed_center(path) for path in paths if path.get("fill") == STRAW]
        model = draw(rule)
        ways = fits(model.twigs, twigs, slack=0.2)
        assert ways, f"the margin's {microbe} isn't {rule}"
        ways = [place for place in ways if shows_buds(model, place, seeds)]
        assert ways, f"the buds of {rule}"
        stub_tip = complex(*printed.shape(paths[0])[-1])
        assert any(tilt(place(1) - place(0), before - stub_tip) < 1 for place in ways), f"{rule} is askew"
        assert max(abs(tip - twigs[0][0]) for _, tip in twigs) > 60, f"{rule} is too small to read"
        pictures[microbe] = twigs
    return pictures


def check_copies(leaf, pictures):
    for stroke in leaf.strokes:
        assert stroke.ink == INKS[stroke.cause], stroke
    for sprig in leaf.sprigs:
        # A sprig is written last twig first. Both it and the margin are rounded.
        twigs = as_complex(reversed(sprig.twigs))
        reach = max(abs(tip - twigs[0][0]) for _, tip in twigs)
        assert fits(pictures[sprig.cause], twigs, slack=1.5 + reach / 500), sprig


def check_titles(cabbage):
    """Each microbe's titles count up from its first degree-day. Returns the degree-days that they name."""
    titles = [sprig.title for sprig in cabbage.sprigs]
    degree_days = []
    for microbe, first, last in TURNS:
        count = sum(title.startswith(microbe) for title in titles)
        turn = range(first, min(last, cabbage.warmth) + 1)[:count]
        assert {f"{microbe}, degree-day {number}" for number in turn} <= set(titles), f"misnamed {microbe}s"
        degree_days += turn
    assert len(degree_days) == len(titles), f"{cabbage.warmth} degree-days bought {len(titles)} sprigs"
    return degree_days


def check_buds(leaf, models):
    """In the order of their titles, sprigs use up the buds on the rib and on earlier sprigs."""
    buds = Counter({piece.twigs[0][1]: 2 for piece in leaf.rib})
    buds[leaf.rib[0].twigs[0][1]] += 1
    for sprig in leaf.sprigs:
        twigs = sprig.twigs[::-1]
        assert buds[twigs[0][0]] > 0, f"{sprig.title} grows where there's no bud"
        buds[twigs[0][0]] -= 1
        model = models[sprig.cause]
        joints = dict(zip(sum(model.twigs, ()), sum(twigs, ())))
        buds.update(joints[joint] for joint, _ in model.buds)


def check_headings(leaf, models):
    """Each sprig sets out the way that a bud at its root faces, by the picture of the sprig that bears it."""
    headings = defaultdict(list)
    for piece in leaf.rib:
        [(root, tip)] = as_complex(piece.twigs)
        angles = [0, 60, -60] if piece is leaf.rib[0] else [38, -38]
        headings[tip] += [(tip - root) * cmath.rect(1, math.radians(angle)) for angle in angles]

    for sprig in leaf.sprigs:
        model, twigs = models[sprig.cause], as_complex(reversed(sprig.twigs))

        # A picture's own bud faces along 1. A straight sprig fits whether or not it's mirrored.
        ways = [
            place for place in fits(model.twigs, twigs, slack=1.5)
            if any(tilt(place(1) - place(0), heading) <= MOST_TILT for heading in headings[twigs[0][0]])
        ]
        assert ways, f"{sprig.title} doesn't set out the way that its bud faces"
        joints = dict(zip(sum(model.twigs, ()), sum(twigs, ())))
        for joint, heading in model.buds:
            headings[joints[joint]] += [place(joint + heading) - place(joint) for place in ways]


def check(seed, rules, options, more=()):
    sheet = printed.run(seed, options, more)
    pictures = read_margin(sheet, rules)
    cabbages = printed.cabbages(sheet)
    assert {stroke.ink for stroke in max(cabbages).strokes} == set(INKS.values()), rules
    models = {microbe: draw(rule) for microbe, rule in zip(MICROBES, rules)}
    for cabbage in cabbages:
        degree_days = check_titles(cabbage)
        if rules == USUAL:
            # These rules have room for at least 330 sprigs, so no degree-day goes unspent till then.
            assert degree_days[:330] == list(range(1, min(cabbage.warmth, 330) + 1))
        for leaf in cabbage.leaves:
            check_copies(leaf, pictures)
            check_buds(leaf, models)
            check_headings(leaf, models)


assert fits(draw("F+F").twigs, draw("+++<F-F").twigs, slack=0.001)
assert not fits(draw("F+F").twigs, draw("F++F").twigs, slack=0.1)

for seed in [1, 2, 3]:
    check(seed, USUAL, options=[])

for odd in [
    ["F[+FX][-FX]", "F[--X]F+++F+++F+++<F", "XFXX"],
    ["+++++++++FX", "[++FX][--F<F]", "F F - - X"],
    ["F" + "+X" * 19, "F+++F+++F+++F+++FX", "F[++F][--F]" * 6],
]:
    check(1, odd, options=odd)

# The drift's crock, buried deepest, buys sprigs that none does at the usual depths.
for rules in [USUAL, ["F[+++X][---X]"] * 3]:
    check(1, rules, options=rules, more=["--depths=32,66,66,4,49"])
