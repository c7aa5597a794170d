#!/usr/bin/env python3
"""Checks that each winter's print shows the half-frozen crock, the drift and the lace (rule 6)."""
import re
from typing import NamedTuple

import printed
from printed import INKS, STRAW

PAPER, FROST, INDIGO = "#f4ead2", "#a9c4d0", INKS["feather"]
UNITS_PER_CM = 5


class Crock(NamedTuple):
    cabbage: printed.Cabbage
    x: float
    brine: tuple  # Its top and bottom on the sheet.
    ice: list     # The corners of the wash over the cabbage, if there is one.


def extent(corners):
    return min(y for _, y in corners), max(y for _, y in corners)


def height_at(curve, x):
    return min(curve, key=lambda corner: abs(corner[0] - x))[1]


def wide_shape(marks, fill):
    """The first outlined shape in this ink that spans the yard."""
    shapes = (printed.shape(mark) for mark in marks if mark.get("fill") == fill and mark.get("stroke"))
    return next(corners for corners in shapes if abs(corners[-1][0] - corners[-2][0]) > 2000)


def read_crocks(marks):
    for at, mark in enumerate(marks):
        if mark.get("class") == "cabbage":
            x, foot = map(float, re.match(r"translate\((\S+) (\S+)\)", mark.get("transform")).groups())
            vessel = next(m for m in marks[at::-1] if m.get("fill") == STRAW and m.get("stroke"))
            brine, after = extent(printed.shape(vessel)), marks[at + 1]
            assert brine[0] < foot < brine[1], "the cabbage isn't in its brine"
            is_glazed = after.get("fill") == FROST and after.get("fill-opacity")
            yield Crock(printed.read_cabbage(mark), x, brine, printed.shape(after) if is_glazed else [])


def check_ice(crock, frost):
    """The brine is frozen down to the frost line in the earth beside it, give or take an icicle."""
    if not crock.ice:
        assert frost < crock.brine[0] + 15, "the frost reaches a crock that has no ice"
        return
    top, bottom = extent(crock.ice)
    assert top == crock.brine[0] and frost - 5 < bottom < frost + 35, (top, bottom, frost)
    assert abs(sum(x for x, _ in crock.ice) / len(crock.ice) - crock.x) < 1


def check(seed):
    marks = list(printed.run(seed).find("*[@clip-path]"))
    *snow_line, (_, ground), _ = wide_shape(marks, PAPER)
    *frost_line, _, _ = wide_shape(marks, INDIGO)
    crocks = list(read_crocks(marks))

    # The brine is 12 cm below the lid.
    assert [(crock.brine[0] - ground) // UNITS_PER_CM - 12 for crock in crocks] == [32, 4, 66, 4, 49]
    for crock in crocks:
        check_ice(crock, height_at(frost_line, crock.x))

    def snow_over(crock):
        return ground - height_at(snow_line, crock.x)

    cold, buried = sorted([crocks[1], crocks[3]], key=snow_over)
    assert cold == min(crocks) and snow_over(buried) > 3 * snow_over(cold)
    assert abs(min(snow_line, key=lambda corner: corner[1])[0] - buried.x) < 100, "the drift's crest"

    assert cold.ice and not buried.ice
    frozen_share = (extent(cold.ice)[1] - cold.brine[0]) / (cold.brine[1] - cold.brine[0])
    assert 0.15 < frozen_share < 0.7, frozen_share

    grown = [sum(sprig.title != "rib" for sprig in crock.cabbage.sprigs) for crock in (cold, buried)]
    assert grown[0] <= 25 and grown[1] >= 200, "from bare ribs to lace"
    return crocks.index(buried)


HARDEST = 210_679  # Of the first million winters.
assert {check(seed) for seed in [*range(30), HARDEST, -(2**63), 2**63 - 1]} == {1, 3}, "both winds"
