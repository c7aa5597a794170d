"""Times the built program, for the time_ scripts beside this file."""
import resource

import printed


def cost(seed, rules=(), more=()):
    """The processor time that a print takes, which other work on the machine hardly changes."""
    before = resource.getrusage(resource.RUSAGE_CHILDREN)
    printed.svg(seed, rules, more)
    after = resource.getrusage(resource.RUSAGE_CHILDREN)
    return after.ru_utime + after.ru_stime - before.ru_utime - before.ru_stime


# Times are counted in prints with the usual rules, so that a slower machine gets longer.
USUAL = sum(cost(1) for _ in range(20)) / 20


def check(rules):
    prints = cost(1, rules) / USUAL
    assert prints < 200, f"{rules} took as long as {prints:.0f} usual prints"
