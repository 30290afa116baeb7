#!/usr/bin/env python3
"""Checks that a report takes about as long whether contracts list their territories or name a region."""
import itertools
import resource

import made_up

CODES = [f"T{n}" for n in range(1000)]


def yearly(prefix, last_day, places):
    return [
        made_up.entry(f"{prefix}-{year}", made_up.date(365 * year), made_up.date(365 * year + last_day), places)
        for year in range(20)
    ]


def seconds(command, licenses, exclusives):
    """Returns the processor time that a report on a series takes, and the report."""
    made_up.save({**made_up.series(CODES, 100, licenses, exclusives), "regions": {"abroad": CODES}})
    before = resource.getrusage(resource.RUSAGE_CHILDREN)
    report = made_up.run(command, *[f"--territory={code}" for code in CODES[:10]])
    after = resource.getrusage(resource.RUSAGE_CHILDREN)
    return after.ru_utime + after.ru_stime - before.ru_utime - before.ru_stime, report


def renewed(places):
    return yearly("L", 364, places), []


def lapsing(places):
    return yearly("L", 300, places), []


def sold(places):
    return yearly("L", 365 * 20, ["world"])[:1], yearly("X", 30, places)


slow = []
for command, contracts in itertools.product(["windows", "compare"], [renewed, lapsing, sold]):
    short, expected = seconds(command, *contracts(["abroad"]))
    long, report = seconds(command, *contracts(CODES))
    assert report == expected
    # Reading and searching the lists costs a little. Copying them for each market costs far more.
    if long > 3 * short + 0.3:
        slow.append(f"{command}, {contracts.__name__}: {long / short:.0f} times as long")
assert not slow, slow
