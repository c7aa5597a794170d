#!/usr/bin/env python3
"""Checks that the same options still give the print or the plate that they gave before, byte for byte.

The other tests say what's wrong with a print. If one is meant to change, replace its digest here.
"""
import hashlib

import printed
from printed import CURL, FEATHER, FORK, NO_ROOM

AT_BOTH_LIMITS = "F" + "X" * 299 + "+-" * 850
OFTEN_REFUSED = "F" * 221 + "++++++" + "F" * 40 + "++++++" + "F" * 39


def check(digest, seed, rules=(), more=()):
    found = hashlib.sha256(printed.svg(seed, rules, more)).hexdigest()[:16]
    assert found == digest, f"winter {seed} with {[*rules, *more]} now gives {found}"


for digest, seed, rules in [
    ("fc008d5decae3672", 1, []),
    ("b01056f4f3a31523", 1, ["F[+FX][-FX]", "F[--X]F+++F+++F+++<F", FEATHER]),
    ("e8ea1defb6b7a964", 1, [NO_ROOM, CURL, FEATHER]),
    ("293dac9812606c32", 7, [FORK, CURL, NO_ROOM]),
    ("17a6f2038067a679", 1, [FORK, AT_BOTH_LIMITS, FEATHER]),
    ("78f26da565bb5cb7", 1, [FORK, CURL, OFTEN_REFUSED]),
]:
    check(digest, seed, rules)

for digest, options in [
    ("a4f95ca7eb8ba3aa", ["--depths=60,4,20,4,66"]),
    ("710782769198a161", ["--crock=drift"]),
    ("dbd6916a3bab1084", ["--crock=1", "--against-crock=5"]),
    ("f2c2bad60b1964b1", ["--crock=3", "--against-seed=2", "--against-curl=F[--X]F+++F+++F+++<F"]),
]:
    check(digest, 1, more=options)
