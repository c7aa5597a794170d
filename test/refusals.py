#!/usr/bin/env python3
"""Checks that a long rule whose sprig is refused at bud after bud takes seconds, and not minutes."""
import printed
import timing

FORK, CURL, FEATHER = printed.USUAL

# A long stem, whose last twigs loop back so near it that their ink would run into it.
timing.check([FORK, CURL, "F" * 201 + "++++++" + "F" * 50 + "++++++" + "F" * 49])
