#!/usr/bin/env python3
"""Compares all that the built program prints with model.py's answers.

This covers what the proofs don't: decoding the JSON, calling Python, and the reports' words.
"""
import copy
import itertools
import random

import made_up
from model import DAYS, LAST, Archive, Model, comparison_report, plan_report, runs, seen, windows_report


def begin(catalog):
    """Saves the catalog for the program to read, and starts counting the harder cases afresh."""
    made_up.save(catalog)
    seen.clear()
    return Archive(catalog)


def expect_lines(command, options, printed_lines, expected_lines):
    for number, (printed, expected) in enumerate(itertools.zip_longest(printed_lines, expected_lines), 1):
        assert printed == expected, (command, options, number, printed, expected)


def expect_report(command, options, report):
    expect_lines(command, options, made_up.run(command, *options), report)


def compare_reports_and_showings(catalog, rng):
    archive = begin(catalog)
    programs, territories, outlets = catalog["programs"], catalog["territories"], catalog["outlets"]

    def expect_reports(options, *selection):
        expect_report("windows", options, windows_report(archive, *selection))
        expect_report("compare", options, comparison_report(archive, *selection))

    expect_reports([], programs, territories, outlets)

    # A selection is reported in the catalog's order, and once, however it was asked for.
    options = [f"--program={each['id']}" for each in programs[::-10]] + "-t T3 -t T1 -t T3 -o cinema -o broadcast".split()
    expect_reports(options, programs[9::10], ["T1", "T3"], ["broadcast", "cinema"])

    for program in programs[:150]:
        territory, outlet, day = rng.choice(territories), rng.choice(outlets), rng.choice(DAYS)
        result = made_up.attempt("check", "-p", program["id"], "-t", territory, "-o", outlet, "-d", day)
        expected = Model(archive, program, territory, outlet).check(day)
        assert (result.returncode, result.stdout.splitlines()) == expected and not result.stderr, (result, expected)
        seen[f"check exits with {result.returncode}"] += 1

    checks = [seen.pop(f"check exits with {code}") for code in (0, 1)]
    assert len(seen) == 10 and min(seen.values()) > 100 and min(checks) > 10, f"the made-up catalog is too dull: {seen}"


def compare_windows_from_each_day(catalog):
    archive = begin(catalog)
    programs = catalog["programs"]
    assert made_up.run("windows", "--from", "0001-01-01") == made_up.run("windows")

    def lapses(program):
        model = Model(archive, program, "T1", "broadcast")
        return any(not model.uncovered([day]) for day in DAYS) and any(
            len(list(runs(lambda day: bool(model.in_force(part["licenses"], [day]))))) > 1 for part in model.parts
        )

    # Start from every day in turn. Few programs have a gap between two licenses, so take all that do.
    sample = [each for at, each in enumerate(programs) if at % 15 == 0 or lapses(each)]
    options = [f"--program={each['id']}" for each in sample] + "-t T1 -t T2 -o broadcast".split()
    for start in DAYS:
        report = windows_report(archive, sample, ["T1", "T2"], ["broadcast"], start)
        expect_report("windows", [*options, "--from", start], report)
    never_again = [count for case, count in seen.items() if case.startswith("never again")]
    assert len(never_again) == 3 and min(never_again) > 50, f"the dates are too dull: {seen}"


def owners(catalog):
    return catalog["programs"] + catalog["ingredients"]


def with_more_entries(catalog, all_sold, rng):
    """Returns a copy whose exclusives have more entries, under ids that programs, ingredients and parties all reuse."""
    altered = copy.deepcopy(catalog)
    for owner in owners(altered):
        if owner["exclusives"]:
            entries = owner["exclusives"] + rng.sample(all_sold, rng.randint(0, 4))
            owner["exclusives"] = [{**sold, "id": rng.choice(["X-1", "X-2"])} for sold in entries]
    return altered


def compare_plans(original, rng):
    all_sold = [sold for owner in owners(original) for sold in owner["exclusives"]]
    catalog = with_more_entries(original, all_sold, rng)
    archive = begin(catalog)
    programs, territories, outlets = catalog["programs"], catalog["territories"], catalog["outlets"]

    for size in [0] * 2 + [1] * 40 + [30] * 40:
        # A request is written as a contract is, so it borrows one's territories and outlets, or is small.
        small = {"territories": [rng.choice(territories)], "except": [], "outlets": [rng.choice(outlets)]}
        scope, buyer = rng.choice([rng.choice(all_sold), small]), rng.choice([None, None, "Nordlicht", "nordlicht"])
        codes = [each for each in territories if not Model(archive, programs[0], each, "all").misses({**scope, "outlets": ["all"]})]
        means = [each for each in outlets if {"all", each} & set(scope["outlets"])]
        first = rng.randrange(len(DAYS))
        period = DAYS[first : first + rng.choice([1, 3, 10, len(DAYS)])]

        # Few programs are cleared on any given day, so favor those that start well.
        weights = [30 if Model(archive, each, codes[0], means[0]).is_cleared(period[0]) else 1 for each in programs]
        named = [each["id"] for each in rng.choices(programs, weights, k=size)]
        wanted = [each for each in programs if each["id"] in named or not named]

        options = [f"--from={period[0]}", f"--through={'forever' if period[-1] == DAYS[-1] else period[-1]}"]
        options += [f"--program={id}" for id in named] + [f"--buyer={buyer}"] * bool(buyer)
        for option, field, default in [("-t", "territories", ["world"]), ("--except", "except", []), ("-o", "outlets", ["all"])]:
            if scope[field] != default or rng.random() < 0.5:
                options += [word for name in scope[field] for word in (option, name)]

        result = made_up.attempt("plan", *options)
        exit_code, lines = plan_report(archive, wanted, codes, means, period, buyer)
        assert (result.returncode, result.stderr) == (exit_code, ""), (options, result.returncode, result.stderr)
        expect_lines("plan", options, result.stdout.splitlines(), lines)
        seen[f"plan exits with {exit_code}"] += 1

    plans = [seen.pop(f"plan exits with {code}") for code in (0, 1)]
    assert len(seen) == 8 and min(seen.values()) > 20 and min(plans) > 3, f"the requests are too dull: {seen}"


def main():
    rng = random.Random(1)
    catalog = made_up.catalog(rng, programs=600, territories=4, days=LAST)
    compare_reports_and_showings(catalog, rng)
    compare_windows_from_each_day(catalog)
    compare_plans(catalog, rng)


main()
