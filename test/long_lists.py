#!/usr/bin/env python3
"""Checks that a report takes about as long whether contracts list their territories or name a region."""
import itertools
import resource

import made_up

CODES = [f"T{n}" for n in range(1000)]


def yearly(prefix, last_day, scope):
    return [
        {
            "id": f"{prefix}-{year}",
            "party": "Somebody",
            "territories": ["world"],
            "outlets": ["all"],
            "from": made_up.date(365 * year),
            "through": made_up.date(365 * year + last_day),
            **scope,
        }
        for year in range(20)
    ]


def seconds(command, licenses, exclusives):
    """Returns the processor time that a report on a series takes, and the report."""
    made_up.save({
        "territories": CODES,
        "regions": {"abroad": CODES},
        "outlets": made_up.OUTLETS,
        "ingredients": [{"id": "theme", "kind": "music", "licenses": licenses, "exclusives": exclusives}],
        "programs": [{"id": f"e{n}", "title": "Episode", "ingredients": ["theme"]} for n in range(100)],
    })
    before = resource.getrusage(resource.RUSAGE_CHILDREN)
    report = made_up.run(command, *[f"--territory={code}" for code in CODES[:10]])
    after = resource.getrusage(resource.RUSAGE_CHILDREN)
    return after.ru_utime + after.ru_stime - before.ru_utime - before.ru_stime, report


def renewed(scope):
    return yearly("L", 364, scope), []


def lapsing(scope):
    return yearly("L", 300, scope), []


def sold(scope):
    return yearly("L", 365 * 20, {})[:1], yearly("X", 30, scope)


slow = []
for command, contracts in itertools.product(["windows", "compare"], [renewed, lapsing, sold]):
    short, expected = seconds(command, *contracts({"territories": ["abroad"]}))
    long, report = seconds(command, *contracts({"territories": CODES}))
    assert report == expected
    # Reading and searching the lists costs a little. Copying them for each market costs far more.
    if long > 3 * short + 0.3:
        slow.append(f"{command}, {contracts.__name__}: {long / short:.0f} times as long")
assert not slow, slow
