#!/usr/bin/env python3
"""Checks that a rule with very many buds takes seconds, and not minutes."""
import timing


def check(rule):
    timing.check([rule] * 3)


check("F[+++X][---X]" * 100)

# A line, a row of fans, a feather, a wave and a fern, each of about 120 buds.
for unit in ["FX", "F" + "+X" * 18, "F[++FX][--FX]", "F[---X]F+[---X]F-", "F[++F[++X][--X]FX][--F[++X][--X]FX]F"]:
    check(unit * (120 // unit.count("X")))
