#!/usr/bin/env python3
"""Checks that a comparison of the largest sprigs takes about twice as long as their print."""
import timing

RULES = ["F" * 300] * 3

prints = timing.cost(1, RULES, ["--crock=drift", "--against-seed=2"]) / timing.cost(1, RULES)

# One run's time can be off by a quarter on a busy machine.
assert prints < 3, f"a comparison took as long as {prints:.1f} prints"
