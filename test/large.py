#!/usr/bin/env python3
"""Runs the built program on a large archive, and on one program with a long history."""
import random

import made_up
from made_up import date, entry


def plan():
    result = made_up.attempt("plan", "--from", date(0), "--through", "forever")
    assert (result.returncode, result.stderr) == (1, ""), (result.returncode, result.stderr)
    return result.stdout.splitlines()


def save_weekly(licenses, exclusives):
    made_up.save({
        "territories": ["GB"],
        "outlets": ["broadcast"],
        "ingredients": [{"id": "reel", "kind": "footage", "licenses": licenses}],
        "programs": [{"id": "weekly", "title": "Weekly", "ingredients": ["reel"], "exclusives": exclusives}],
    })


made_up.save(made_up.catalog(random.Random(2), programs=10_000, territories=30, days=7000))
assert sum(not line.startswith(" ") for line in made_up.run("windows")) == 10_000
assert sum(not line.startswith(" ") for line in made_up.run("windows", "--from", date(6000))) == 10_000
assert " of 10,000 programs changed" in made_up.run("compare")[-1]
assert " of 10,000 programs cleared throughout" in plan()[-1]

# A license is renewed every week, and the last day of each week is sold.
WEEKS = 5000
licenses = [entry(f"L-{n}", date(7 * n), date(7 * n + 6)) for n in range(WEEKS)]
exclusives = [entry(f"X-{n}", date(7 * n + 6), date(7 * n + 6)) for n in range(WEEKS)]
save_weekly(licenses, exclusives)
windows = [f"    {date(7 * n)} to {date(7 * n + 5)}" for n in range(WEEKS)]
assert made_up.run("windows")[2::3] == windows
assert made_up.run("windows", "--from", date(7 * 4000 + 5))[2::3] == windows[4000:]

# Once it's all over, only the last of the licenses is named.
assert made_up.run("windows", "--from", date(7 * WEEKS))[2:] == [
    "    never",
    f"      license L-{WEEKS - 1} from Somebody for footage reel runs {licenses[-1]['from']} to {licenses[-1]['through']}",
]
assert made_up.run("compare")[-1].endswith(f" {WEEKS:,} windows opened and 0 closed.")
assert plan()[-1] == f"0 of 1 program cleared throughout. 1 ingredient to license and {WEEKS:,} exclusives to release."

# Only every other one of the days that are sold is licensed, so half of the exclusives are to blame.
save_weekly([{**sold, "id": f"L-{n}"} for n, sold in enumerate(exclusives[::2])], exclusives)
assert made_up.run("windows")[2:] == ["    never"] + [
    f"      exclusive {sold['id']} sold to Somebody for program weekly runs {sold['from']} to {sold['through']}"
    for sold in exclusives[::2]
]

# Each renewal is a day late, so there are as many gaps as licenses. Each names the two beside it.
licenses = [entry(f"L-{n}", date(7 * n), date(7 * n + 5)) for n in range(10 * WEEKS)]
save_weekly(licenses, [])
runs = [f"      license {each['id']} from Somebody for footage reel runs {each['from']} to {each['through']}" for each in licenses]
gaps = [f"    {date(7 * n + 6)} to {date(7 * n + 6)}" for n in range(len(licenses) - 1)]
expected = [line for n, gap in enumerate(gaps) for line in (gap, runs[n], runs[n + 1])]
assert plan()[len(licenses) + 3 : -3] == expected
