#!/usr/bin/env python3
"""Checks that a seed and rules still give the print that they gave before, byte for byte.

The other tests say what's wrong with a print. If one is meant to change, replace its digest here.
"""
import hashlib

import printed
from printed import USUAL

FORK, CURL, FEATHER = USUAL
NO_ROOM = "F[F<[X+F]++]++++++++<F+++FFX"
AT_BOTH_LIMITS = "F" + "X" * 299 + "+-" * 850
OFTEN_REFUSED = "F" * 221 + "++++++" + "F" * 40 + "++++++" + "F" * 39

for digest, seed, rules in [
    ("fc008d5decae3672", 1, []),
    ("b01056f4f3a31523", 1, ["F[+FX][-FX]", "F[--X]F+++F+++F+++<F", FEATHER]),
    ("e8ea1defb6b7a964", 1, [NO_ROOM, CURL, FEATHER]),
    ("293dac9812606c32", 7, [FORK, CURL, NO_ROOM]),
    ("17a6f2038067a679", 1, [FORK, AT_BOTH_LIMITS, FEATHER]),
    ("78f26da565bb5cb7", 1, [FORK, CURL, OFTEN_REFUSED]),
]:
    found = hashlib.sha256(printed.svg(seed, rules)).hexdigest()[:16]
    assert found == digest, f"winter {seed} with {rules} now gives {found}"
