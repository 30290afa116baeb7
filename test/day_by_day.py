#!/usr/bin/env python3
"""Compares the built program's reports with a slow reading of the spec, one day at a time.

This covers what the proofs don't: reading the catalog, calling Python, and printing.
"""
import collections
import itertools
import random

import made_up

LAST = 24
# One day before any contract starts, and two after the last one that ends.
DAYS = [made_up.date(day) for day in range(-1, LAST + 3)]
catalog = made_up.catalog(random.Random(1), programs=600, territories=4, days=LAST)
ingredients = {each["id"]: each for each in catalog["ingredients"]}


def read_report(lines):
    """Returns, for each program, outlet and territory, its windows and the ids named under each."""
    report = collections.defaultdict(list)
    for line in lines:
        words = line.replace(",", "").split()
        depth = len(line) - len(line.lstrip())
        if depth == 0:
            program = words[0].rstrip(":")
        elif depth == 2 and words[1] == "in":
            markets = [(program, words[0], code) for code in words[2:]]
        elif depth == 4 and words != ["never"]:
            named = set()
            for market in markets:
                report[market].append((line.strip(), named))
        elif depth == 6 and words[0] in ("opens", "closes"):
            named.add((words[0], words[3]))
        elif depth == 6:
            named.add(words[1])
    return report


def is_running(contract, day):
    return contract["from"] <= day and (contract["through"] == "forever" or day <= contract["through"])


def in_force(contracts, outlet, territory, day):
    def is_listed(places):
        return any(place in ("world", territory) or territory in catalog["regions"].get(place, []) for place in places)

    return {
        contract["id"]
        for contract in contracts
        if is_listed(contract["territories"])
        and not is_listed(contract["except"])
        and (contract["outlets"] == ["all"] or outlet in contract["outlets"])
        and is_running(contract, day)
    }


def runs(label):
    """Yields each run of days that have the same label, unless that's false, with its printed form."""
    for key, group in itertools.groupby(DAYS, label):
        days = list(group)
        if key:
            yield key, days, f"{days[0]} onward" if days[-1] == DAYS[-1] else f"{days[0]} to {days[-1]}"


def expected(program, outlet, territory):
    parts = [ingredients[id] for id in program["ingredients"]]
    licenses = [each for part in parts for each in part["licenses"]]
    exclusives = program["exclusives"] + [each for part in parts for each in part["exclusives"]]

    def active(contracts, day):
        return in_force(contracts, outlet, territory, day)

    def uncovered(day):
        return [part for part in parts if not active(part["licenses"], day)]

    def is_cleared(day):
        return not uncovered(day) and not active(exclusives, day)

    def change(day):
        was_cleared = bool(licenses) and all(is_running(each, day) for each in licenses)
        return {(False, True): "opened", (True, False): "closed"}.get((was_cleared, is_cleared(day)))

    def edge(verb, inside, step):
        outside = DAYS[DAYS.index(inside) + step]
        ids = active(exclusives, outside).union(*(active(part["licenses"], inside) for part in uncovered(outside)))
        return {(verb, id) for id in ids}

    def causes(verb, day):
        if verb == "opened":
            renewed = [part for part in parts if not all(is_running(each, day) for each in part["licenses"])]
            return set().union(*(active(part["licenses"], day) for part in renewed))
        short = {each["id"] for part in uncovered(day) for each in part["licenses"] or [part]}
        return short | active(exclusives, day)

    windows = [
        (text, edge("opens", days[0], -1) | (set() if days[-1] == DAYS[-1] else edge("closes", days[-1], 1)))
        for _, days, text in runs(is_cleared)
    ]
    changes = [
        (f"{verb} {text}", set().union(*(causes(verb, day) for day in days))) for verb, days, text in runs(change)
    ]
    return windows, changes


made_up.save(catalog)
printed_windows = read_report(made_up.run("windows"))
printed_changes = read_report(made_up.run("compare"))
seen = collections.Counter()
for program, outlet, territory in itertools.product(catalog["programs"], catalog["outlets"], catalog["territories"]):
    market = (program["id"], outlet, territory)
    windows, changes = expected(program, outlet, territory)
    assert printed_windows[market] == windows, (market, printed_windows[market], windows)
    assert printed_changes[market] == changes, (market, printed_changes[market], changes)
    seen.update(text.split()[0] for text, _ in changes)
    seen["several windows"] += len(windows) > 1

assert len(seen) == 3 and min(seen.values()) > 100, f"the made-up catalog is too dull: {seen}"
