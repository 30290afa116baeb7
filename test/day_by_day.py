#!/usr/bin/env python3
"""Compares all that the built program prints with a slow reading of the spec, one day at a time.

This covers what the proofs don't: decoding the JSON, calling Python, and the reports' words.
"""
import collections
import itertools
import random

import made_up

LAST = 24
# One day before any contract starts, and two after the last one that ends.
DAYS = [made_up.date(day) for day in range(-1, LAST + 3)]
rng = random.Random(1)
catalog = made_up.catalog(rng, programs=600, territories=4, days=LAST)
ingredients = {each["id"]: each for each in catalog["ingredients"]}
seen = collections.Counter()  # How often each of the harder cases came up.


def takes_in(place, territory):
    return place in ("world", territory) or territory in catalog["regions"].get(place, [])


def is_running(contract, day):
    return contract["from"] <= day and (contract["through"] == "forever" or day <= contract["through"])


def runs(label):
    """Yields each run of days that have the same label, unless that's false, with its printed form."""
    for key, group in itertools.groupby(DAYS, label):
        days = list(group)
        if key:
            yield key, days, f"{days[0]} onward" if days[-1] == DAYS[-1] else f"{days[0]} to {days[-1]}"


def term(contract):
    [(_, _, text)] = runs(lambda day: is_running(contract, day))
    return text


def indented(depth, lines):
    return ["  " * depth + line for line in dict.fromkeys(lines)]


def subject(part):
    return f"{part['kind']} {part['id']}"


def license_name(license, part):
    return f"license {license['id']} from {license['party']} for {subject(part)}"


def parts_of(program):
    return [ingredients[id] for id in program["ingredients"]]


def was_cleared(program, day):
    licenses = [each for part in parts_of(program) for each in part["licenses"]]
    return bool(licenses) and all(is_running(each, day) for each in licenses)


class Model:
    """What's true of one program in one territory and outlet."""

    def __init__(self, program, territory, outlet):
        self.program, self.territory, self.outlet = program, territory, outlet
        self.parts = parts_of(program)

    def misses(self, contract):
        """Says why the contract isn't for this territory and outlet, or returns None if it is."""
        if not any(takes_in(place, self.territory) for place in contract["territories"]):
            return "is only for " + ", ".join(contract["territories"])
        for place in contract["except"]:
            if takes_in(place, self.territory):
                return f"excepts {place}"
        if not {"all", self.outlet} & set(contract["outlets"]):
            return "is only for " + ", ".join(contract["outlets"])
        return None

    def in_force(self, contracts, days):
        return [each for each in contracts if not self.misses(each) and any(is_running(each, day) for day in days)]

    def uncovered(self, days):
        return [part for part in self.parts if not all(self.in_force(part["licenses"], [day]) for day in days)]

    def exclusives(self, days):
        owners = [(f"program {self.program['id']}", self.program)] + [(subject(part), part) for part in self.parts]
        return [
            (sold, f"exclusive {sold['id']} sold to {sold['party']} for {name}")
            for name, owner in owners
            for sold in self.in_force(owner["exclusives"], days)
        ]

    def is_cleared(self, day):
        return not self.uncovered([day]) and not self.exclusives([day])

    def edge(self, inside, step, of_license, of_exclusive):
        outside = DAYS[DAYS.index(inside) + step]
        return [
            f"{of_license} {license_name(license, part)}"
            for part in self.uncovered([outside])
            for license in self.in_force(part["licenses"], [inside])
        ] + [f"{of_exclusive} {name}" for _, name in self.exclusives([outside])]

    def windows(self):
        lines, windows = [], list(runs(self.is_cleared))
        seen["several windows"] += len(windows) > 1
        for _, days, text in windows:
            ends = self.edge(days[0], -1, "opens with", "opens after")
            if days[-1] != DAYS[-1]:
                ends += self.edge(days[-1], 1, "closes with", "closes before")
            lines += indented(2, [text]) + indented(3, ends)
        return lines or indented(2, ["never"]) + indented(3, self.never())

    def never(self):
        if unlicensed := [part for part in self.parts if not self.in_force(part["licenses"], DAYS)]:
            seen["never, for want of a license"] += 1
            return self.unlicensed(unlicensed)
        if licensed_days := [day for day in DAYS if not self.uncovered([day])]:
            seen["never, for what's sold"] += 1
            return self.sold(licensed_days)
        seen["never, for want of a common day"] += 1
        runs_lines = [line for line in self.unlicensed(self.parts) if " runs " in line]
        return ["no day has every ingredient licensed", *runs_lines]

    def shortfalls(self, entries):
        """Says why one contract, with all of these entries, isn't enough."""
        def names(some, field):
            return ", ".join(dict.fromkeys(name for each in some for name in each[field]))

        if reaching := [each for each in entries if not self.misses(each)]:
            return [f"runs {term(each)}" for each in reaching]
        if here := [each for each in entries if not self.misses({**each, "outlets": ["all"]})]:
            return ["is only for " + names(here, "outlets") + (" here" if here != entries else "")]
        exceptions = [reason for reason in map(self.misses, entries) if reason.startswith("excepts")]
        return exceptions[:1] or ["is only for " + names(entries, "territories")]

    def unlicensed(self, parts):
        for part in parts:
            if not part["licenses"]:
                yield f"{subject(part)} has no license at all"
            contracts = collections.defaultdict(list)
            for license in part["licenses"]:
                contracts[license_name(license, part)].append(license)
            for name, entries in contracts.items():
                seen["entries that fall short differently"] += len(set(map(self.misses, entries))) > 1
                for reason in self.shortfalls(entries):
                    seen["a later exception"] += reason in [f"excepts {place}" for place in entries[0]["except"][1:]]
                    yield f"{name} {reason}"

    def sold(self, days):
        return [f"{name} runs {term(sold)}" for sold, name in self.exclusives(days)]

    def obstacles(self, days):
        return [*self.unlicensed(self.uncovered(days)), *self.sold(days)]

    def overlooked(self, days):
        for part in self.parts:
            for license in self.in_force(part["licenses"], days):
                own_days = [day for day in days if is_running(license, day)]
                needed = [each for each in part["licenses"] if not all(is_running(each, day) for day in own_days)]
                if needed:
                    seen["an innocent third license"] += len(part["licenses"]) > len(needed) + 1
                    name, other = license_name(license, part), needed[0]["id"]
                    if other == license["id"]:
                        seen["another entry was needed"] += 1
                        other += f"'s entry for {term(needed[0])}"
                    yield f"{name} runs {term(license)}, but the old check also needed {other}"

    def changes(self):
        verbs, lines = {(False, True): "opened", (True, False): "closed"}, []
        for verb, days, text in runs(lambda day: verbs.get((was_cleared(self.program, day), self.is_cleared(day)))):
            seen[verb] += 1
            causes = self.overlooked(days) if verb == "opened" else self.obstacles(days)
            lines += indented(2, [f"{verb} {text}"]) + indented(3, causes)
        return lines

    def check(self, day):
        for _, days, text in runs(self.is_cleared):
            if day in days:
                return 0, [f"cleared, in the window {text}"]
        return 1, ["not cleared"] + indented(1, self.obstacles([day]))


def by_market(program, territories, outlets, answer):
    lines = []
    for outlet in outlets:
        groups = collections.defaultdict(list)
        for territory in territories:
            groups[tuple(answer(Model(program, territory, outlet)))].append(territory)
        for body, codes in groups.items():
            if body:
                lines += [f"  {outlet} in {', '.join(codes)}", *body]
    return lines


def windows_report(programs, territories, outlets):
    for program in programs:
        yield f"{program['id']}: {program['title']}"
        yield from by_market(program, territories, outlets, Model.windows)


def comparison_report(programs, territories, outlets):
    earlier, changed = seen.copy(), 0
    for program in programs:
        old_answers = [text for _, _, text in runs(lambda day: was_cleared(program, day))]
        lines = by_market(program, territories, outlets, Model.changes)
        changed += bool(lines)
        yield f"{program['id']}: {program['title']}"
        yield f"  old answer: {', '.join(old_answers) or 'never'}"
        yield from lines or ["  no change"]
    totals = seen - earlier
    yield (
        f"{changed:,} of {len(programs):,} programs changed. Counting each territory and outlet, "
        f"{totals['opened']:,} windows opened and {totals['closed']:,} closed."
    )


def expect_reports(options, *selection):
    for command, report in [("windows", windows_report), ("compare", comparison_report)]:
        lines = itertools.zip_longest(made_up.run(command, *options), report(*selection))
        for number, (printed, expected) in enumerate(lines, 1):
            assert printed == expected, (command, options, number, printed, expected)


made_up.save(catalog)
programs, territories, outlets = catalog["programs"], catalog["territories"], catalog["outlets"]
expect_reports([], programs, territories, outlets)

# A selection is reported in the catalog's order, and once, however it was asked for.
options = [f"--program={each['id']}" for each in programs[::-10]] + "-t T3 -t T1 -t T3 -o cinema -o broadcast".split()
expect_reports(options, programs[9::10], ["T1", "T3"], ["broadcast", "cinema"])

for program in programs[:150]:
    territory, outlet, day = rng.choice(territories), rng.choice(outlets), rng.choice(DAYS)
    result = made_up.attempt("check", "-p", program["id"], "-t", territory, "-o", outlet, "-d", day)
    expected = Model(program, territory, outlet).check(day)
    assert (result.returncode, result.stdout.splitlines()) == expected and not result.stderr, (result, expected)
    seen[f"check exits with {result.returncode}"] += 1

checks = [seen.pop(f"check exits with {code}") for code in (0, 1)]
assert len(seen) == 10 and min(seen.values()) > 100 and min(checks) > 10, f"the made-up catalog is too dull: {seen}"
