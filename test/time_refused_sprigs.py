#!/usr/bin/env python3
"""Checks that a long rule whose sprig is refused at bud after bud takes seconds, and not minutes."""
import random

import timing
from printed import CURL, FEATHER, FORK

# A long stem, whose last twigs loop back so near it that their ink would run into it.
timing.check([FORK, CURL, "F" * 201 + "++++++" + "F" * 50 + "++++++" + "F" * 49])


def knotted(rng):
    """A stem of 300 twigs in all, with a loop somewhere along it that nearly closes."""
    turn, side = rng.choice("+-"), rng.randint(50, 60)
    loop = turn * 6 + "F" * side + turn * 6 + "F" * (side - 1)
    stem = 300 - loop.count("F")
    below = rng.randint(side + 10, stem)
    return "F" * below + "[" + loop + "]" + "F" * (stem - below)


# Nor does it matter where the bad twig is, or which microbes have one.
rng = random.Random(1)
for _ in range(2):
    timing.check([FORK, CURL, knotted(rng)])
    timing.check([FORK, knotted(rng), FEATHER])
    timing.check([FORK, knotted(rng), knotted(rng)])
    timing.check([knotted(rng), knotted(rng), knotted(rng)])
