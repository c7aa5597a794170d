#!/usr/bin/env python3
"""Checks that each winter's print shows the half-frozen crock, the drift and the lace (rule 5).

With chosen depths, each crock is whole, at its depth, above its tag, and iced to the frost line.
"""
import random
from typing import NamedTuple

import printed
from printed import INKS, PAPER, STRAW, SVG

FROST, INDIGO = "#a9c4d0", INKS["feather"]
UNITS_PER_CM = 5


class Crock(NamedTuple):
    cabbage: printed.Cabbage
    x: float
    brine: tuple  # Its top and bottom on the sheet.
    ice: list     # The corners of the wash over the cabbage, if there is one.


def extent(corners):
    return min(y for _, y in corners), max(y for _, y in corners)


def height_at(curve, x):
    return min(curve, key=lambda corner: abs(corner[0] - x))[1]


def wide_shape(marks, fill):
    """The first outlined shape in this ink that spans the yard."""
    shapes = (printed.shape(mark) for mark in marks if mark.get("fill") == fill and mark.get("stroke"))
    return next(corners for corners in shapes if abs(corners[-1][0] - corners[-2][0]) > 2000)


def read_crocks(marks):
    for at, mark in enumerate(marks):
        if mark.get("class") == "cabbage":
            x, foot, _ = printed.read_place(mark)
            vessel = next(m for m in marks[at::-1] if m.get("fill") == STRAW and m.get("stroke"))
            brine, after = extent(printed.shape(vessel)), marks[at + 1]
            assert brine[0] < foot < brine[1], "the cabbage isn't in its brine"
            is_glazed = after.get("fill") == FROST and after.get("fill-opacity")
            yield Crock(printed.read_cabbage(mark), x, brine, printed.shape(after) if is_glazed else [])


def check_ice(crock, frost):
    """The brine is frozen down to the frost line in the earth beside it, give or take an icicle."""
    if not crock.ice:
        assert frost < crock.brine[0] + 15, "the frost reaches a crock that has no ice"
        return
    top, bottom = extent(crock.ice)
    assert top == crock.brine[0] and frost - 5 < bottom < frost + 35, (top, bottom, frost)
    assert abs(sum(x for x, _ in crock.ice) / len(crock.ice) - crock.x) < 1


def box(corners):
    xs, ys = zip(*corners)
    return min(xs), min(ys), max(xs), max(ys)


def check_whole(sheet, crocks):
    """Each crock and the tag beneath it are inside the frame, and clear of their neighbors."""
    edge, _, far_edge, floor = box(printed.shape(sheet.find(f"{SVG}clipPath/{SVG}path")))
    papers = [m for m in sheet.find("*[@clip-path]") if m.get("fill") == PAPER and m.get("stroke")]
    tags = [mark for mark in papers if len(printed.shape(mark)) == 4]

    # A crock's body has a rim of bare paper, and then so does its lid.
    rim = 5.5
    bodies = [mark for mark in papers if float(mark.get("stroke-width")) == 2 * rim][::2]
    for crock, body, tag in zip(crocks, bodies, tags, strict=True):
        left, top, right, foot = box(printed.shape(body))
        tag_left, tag_top, tag_right, tag_bottom = box(printed.shape(tag))
        assert edge < left - rim < tag_left < crock.x < tag_right < right + rim < far_edge
        assert top < crock.brine[0] < crock.brine[1] < foot
        assert foot + rim < tag_top < foot + 20 and tag_bottom < floor - 10
        edge = right + rim


def check_burial(sheet, depths):
    """Returns the crocks as they're printed."""
    marks = list(sheet.find("*[@clip-path]"))
    _, ground = wide_shape(marks, PAPER)[-1]
    *frost_line, _, _ = wide_shape(marks, INDIGO)
    crocks = list(read_crocks(marks))

    # The brine is 12 cm below the lid.
    assert [(crock.brine[0] - ground) // UNITS_PER_CM - 12 for crock in crocks] == depths
    for crock in crocks:
        check_ice(crock, height_at(frost_line, crock.x))
    check_whole(sheet, crocks)
    return crocks


def bury(seed, depths):
    return check_burial(printed.run(seed, more=["--depths", ",".join(map(str, depths))]), depths)


def check(seed):
    sheet = printed.run(seed)
    crocks = check_burial(sheet, [32, 4, 66, 4, 49])
    *snow_line, (_, ground), _ = wide_shape(sheet.find("*[@clip-path]"), PAPER)

    def snow_over(crock):
        return ground - height_at(snow_line, crock.x)

    cold, buried = sorted([crocks[1], crocks[3]], key=snow_over)
    assert cold == min(crocks) and snow_over(buried) > 3 * snow_over(cold)
    assert abs(min(snow_line, key=lambda corner: corner[1])[0] - buried.x) < 100, "the drift's crest"

    assert cold.ice and not buried.ice
    frozen_share = (extent(cold.ice)[1] - cold.brine[0]) / (cold.brine[1] - cold.brine[0])
    assert 0.15 < frozen_share < 0.7, frozen_share

    grown = [len(crock.cabbage.sprigs) for crock in (cold, buried)]
    assert grown[0] <= 25 and grown[1] >= 200, "from bare ribs to lace"
    return crocks.index(buried)


HARDEST = 210_679  # Of the first million winters.
assert {check(seed) for seed in [*range(30), HARDEST, -(2**63), 2**63 - 1]} == {1, 3}, "both winds"

assert [bool(crock.ice) for crock in bury(1, [4, 30, 66, 4, 66])] == [True, False, False, True, False]

# Each lid goes down in turn, while one of the end crocks stays up in the frost (rules 11 and 12).
rng = random.Random(1)
for moved, seed in enumerate([HARDEST, 1, 2, 1, 3]):
    depths = [rng.randint(4, 66) for _ in range(5)]
    depths[moved] = depths[4 if moved == 0 else 0] = 4
    before = bury(seed, depths)
    for depth in range(6, 67, 2):
        depths[moved] = depth
        after = bury(seed, depths)
        assert all(after[at] == before[at] for at in range(5) if at != moved), (seed, depths)
        assert set(before[moved].cabbage.strokes) <= set(after[moved].cabbage.strokes), (seed, depths)
        before = after
