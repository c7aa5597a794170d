#!/usr/bin/env python3
"""Checks that a rule with very many buds takes seconds, and not minutes."""
import resource

import printed


def cost(seed, rules=()):
    """The processor time that a print takes, which other work on the machine hardly changes."""
    before = resource.getrusage(resource.RUSAGE_CHILDREN)
    printed.svg(seed, rules)
    after = resource.getrusage(resource.RUSAGE_CHILDREN)
    return after.ru_utime + after.ru_stime - before.ru_utime - before.ru_stime


# Times are counted in prints with the usual rules, so that a slower machine gets longer.
USUAL = sum(cost(1) for _ in range(20)) / 20


def check(rule):
    prints = cost(1, [rule] * 3) / USUAL
    assert prints < 200, f"{rule[:30]}... took as long as {prints:.0f} usual prints"


check("F[+++X][---X]" * 100)

# A line, a row of fans, a feather, a wave and a fern, each of about 120 buds.
for unit in ["FX", "F" + "+X" * 18, "F[++FX][--FX]", "F[---X]F+[---X]F-", "F[++F[++X][--X]FX][--F[++X][--X]FX]F"]:
    check(unit * (120 // unit.count("X")))
