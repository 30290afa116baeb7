#!/usr/bin/env python3
"""Checks that reports on a series are quick in many territories, when its theme has many entries."""
import datetime
import re

import made_up
from made_up import entry, series

CODES = [f"T{n}" for n in range(249)]
# Each report should take a few seconds of processor time. This leaves room for a slower machine.
LIMIT = 15
slow = []


def day(number):
    return str(datetime.date(1997, 1, 6) + datetime.timedelta(number))


def report(catalog, command, *options):
    """Returns what the command prints, or None if it's stopped at the limit."""
    made_up.save(catalog)
    result = made_up.attempt(command, *options, seconds=LIMIT)
    if result.returncode < 0:
        return None
    assert result.returncode in (0, 1) and not result.stderr, (result.args, result.returncode, result.stderr)
    return result.stdout


def expect(case, printed, expected):
    if printed is None:
        slow.append(case)
    else:
        assert printed == expected, case


def expect_as_in_one_territory(case, catalog, *command):
    codes = catalog["territories"]
    expected = report(catalog, *command, "-t", "T0").replace(" in T0\n", f" in {', '.join(codes)}\n")
    body, words, totals = expected.partition("Counting each territory")
    expected = body + words + re.sub(r"\d[\d,]*", lambda count: f"{int(count[0].replace(',', '')) * len(codes):,}", totals)
    expect(f"{command[0]}, {case}", report(catalog, *command), expected)


def yearly(places):
    return [entry("L", f"{year}-01-01", f"{year}-12-31", [place]) for place in places for year in range(2010, 2030)]


def varied(licenses, episodes):
    """Returns a series in which each episode also has its own footage and its own exclusive."""
    catalog = series(CODES, episodes, licenses)
    for n, episode in enumerate(catalog["programs"]):
        footage = [entry(f"F{n}", day(n), "forever")]
        catalog["ingredients"].append({"id": f"reel{n}", "kind": "footage", "licenses": footage})
        episode["ingredients"].append(f"reel{n}")
        episode["exclusives"] = [entry(f"X{n}", day(6000 + n), day(6030 + n), [CODES[n % len(CODES)]])]
    return catalog


weeks = [entry(f"L{n}", day(7 * n), day(7 * n + 4)) for n in range(1560)]
expect_as_in_one_territory("weekly licenses", series(CODES, 3000, weeks), "plan", "--from=2026-06-01", "--through=2026-06-05")
for command in ["windows", "compare"]:
    expect_as_in_one_territory("weekly entries", series(CODES[:200], 26, [{**each, "id": "L"} for each in weeks]), command)

expect(
    "windows, an entry for each territory",
    report(series(CODES, 1000, yearly(CODES)), "windows"),
    report(series(CODES, 1000, yearly(["world"])), "windows"),
)

# However the same rights are written, every report is the same and is quick, even one that says "never".
COMMANDS = [["windows"], ["windows", "--from=2031-01-01"], ["compare"], ["plan", "--from=2013-01-01", "--through=forever"]]
WRITINGS = {
    "an entry for each territory": yearly(CODES),
    "every territory in each entry": [{**each, "territories": CODES} for each in yearly(["world"])],
}
for command in COMMANDS:
    expected = report(varied(yearly(["world"]), 1000), *command)
    for case, licenses in WRITINGS.items():
        expect(f"{' '.join(command)}, varied episodes, {case}", report(varied(licenses, 1000), *command), expected)

# No two territories have the same entries here, since each is renewed on a day of its own. Only the reports
# that don't give the entries' dates are the same as for one entry.
staggered = [
    entry("L", day(max(1000, 365 * year + n)), day(min(8000, 365 * year + n + 364)), [code])
    for n, code in enumerate(CODES)
    for year in range(2, 22)
]
for command in [["windows"], ["plan", "--from=2013-01-01", "--through=2016-12-31"]]:
    expected = report(varied([entry("L", day(1000), day(8000))], 1000), *command)
    expect(f"{command[0]}, staggered renewals", report(varied(staggered, 1000), *command), expected)

assert not slow, slow
