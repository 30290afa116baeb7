"""A slow reading of the spec, one day at a time, which shares no code with the program.

It writes out what each command should print. day_by_day.py compares the two.
"""
import collections
import itertools

import made_up

LAST = 24
# One day before any contract starts, and two after the last one that ends.
DAYS = [made_up.date(day) for day in range(-1, LAST + 3)]
seen = collections.Counter()  # How often each of the harder cases came up.


def is_running(contract, day):
    return contract["from"] <= day and (contract["through"] == "forever" or day <= contract["through"])


def running_on(contracts, days):
    return [each for each in contracts if any(is_running(each, day) for day in days)]


def runs(label):
    """Yields each run of days that have the same label, unless that's false, with its printed form."""
    for key, group in itertools.groupby(DAYS, label):
        days = list(group)
        if key:
            yield key, days, f"{days[0]} onward" if days[-1] == DAYS[-1] else f"{days[0]} to {days[-1]}"


def term(contract):
    [(_, _, text)] = runs(lambda day: is_running(contract, day))
    return text


def indented(depth, lines):
    return ["  " * depth + line for line in dict.fromkeys(lines)]


def subject(part):
    return f"{part['kind']} {part['id']}"


def license_name(license, part):
    return f"license {license['id']} from {license['party']} for {subject(part)}"


class Archive:
    """What the names in one catalog stand for."""

    def __init__(self, catalog):
        self.regions = catalog["regions"]
        self.ingredients = {each["id"]: each for each in catalog["ingredients"]}

    def takes_in(self, place, territory):
        return place in ("world", territory) or territory in self.regions.get(place, [])

    def parts_of(self, program):
        return [self.ingredients[id] for id in program["ingredients"]]


def was_cleared(parts, day):
    licenses = [each for part in parts for each in part["licenses"]]
    return bool(licenses) and all(is_running(each, day) for each in licenses)


class Model:
    """What's true of one program in one territory and outlet."""

    def __init__(self, archive, program, territory, outlet):
        self.archive, self.program, self.territory, self.outlet = archive, program, territory, outlet
        self.parts = archive.parts_of(program)

    def misses(self, contract):
        """Says why the contract isn't for this territory and outlet, or returns None if it is."""
        if not any(self.archive.takes_in(place, self.territory) for place in contract["territories"]):
            return "is only for " + ", ".join(contract["territories"])
        for place in contract["except"]:
            if self.archive.takes_in(place, self.territory):
                return f"excepts {place}"
        if not {"all", self.outlet} & set(contract["outlets"]):
            return "is only for " + ", ".join(contract["outlets"])
        return None

    def in_force(self, contracts, days):
        return [each for each in running_on(contracts, days) if not self.misses(each)]

    def uncovered(self, days):
        return [part for part in self.parts if not all(self.in_force(part["licenses"], [day]) for day in days)]

    def exclusives(self, days):
        owners = [(f"program {self.program['id']}", self.program)] + [(subject(part), part) for part in self.parts]
        return [
            (sold, f"exclusive {sold['id']} sold to {sold['party']} for {name}")
            for name, owner in owners
            for sold in self.in_force(owner["exclusives"], days)
        ]

    def is_cleared(self, day):
        return not self.uncovered([day]) and not self.exclusives([day])

    def edge(self, inside, step, of_license, of_exclusive):
        outside = DAYS[DAYS.index(inside) + step]
        return [
            f"{of_license} {license_name(license, part)}"
            for part in self.uncovered([outside])
            for license in self.in_force(part["licenses"], [inside])
        ] + [f"{of_exclusive} {name}" for _, name in self.exclusives([outside])]

    def windows(self, start=None):
        lines = []
        windows = [window for window in runs(self.is_cleared) if not start or window[1][-1] >= start]
        seen["several windows"] += len(windows) > 1
        for _, days, text in windows:
            ends = self.edge(days[0], -1, "opens with", "opens after")
            if days[-1] != DAYS[-1]:
                ends += self.edge(days[-1], 1, "closes with", "closes before")
            lines += indented(2, [text]) + indented(3, ends)
        return lines or indented(2, ["never"]) + indented(3, self.never(start))

    def never(self, start):
        is_dated = start and any(not self.uncovered([day]) for day in DAYS)
        days = DAYS[DAYS.index(start) :] if is_dated else DAYS
        case = "never again" if is_dated else "never"
        if unlicensed := [part for part in self.parts if not self.in_force(part["licenses"], days)]:
            seen[f"{case}, for want of a license"] += 1
            return self.unlicensed([self.without_past(part, days) for part in unlicensed])
        if licensed_days := [day for day in days if not self.uncovered([day])]:
            seen[f"{case}, for what's sold"] += 1
            return self.sold(licensed_days)
        seen[f"{case}, for want of a common day"] += 1
        current = [{**part, "licenses": running_on(part["licenses"], days)} for part in self.parts]
        runs_lines = [line for line in self.unlicensed(current) if " runs " in line]
        return [f"no day {f'from {start} on ' if is_dated else ''}has every ingredient licensed", *runs_lines]

    def without_past(self, part, days):
        """Returns the ingredient with the entries that ended last here, and the other licenses that still run."""
        here = self.in_force(part["licenses"], DAYS)
        last = [each for each in here if all(each["through"] >= other["through"] for other in here)]
        others = {license_name(each, part) for each in running_on(part["licenses"], days)}
        others -= {license_name(each, part) for each in last}
        kept = [each for each in part["licenses"] if each in last or license_name(each, part) in others]
        return {**part, "licenses": kept}

    def shortfalls(self, entries):
        """Says why one contract, with all of these entries, isn't enough."""
        def names(some, field):
            return ", ".join(dict.fromkeys(name for each in some for name in each[field]))

        if reaching := [each for each in entries if not self.misses(each)]:
            return [f"runs {term(each)}" for each in reaching]
        if here := [each for each in entries if not self.misses({**each, "outlets": ["all"]})]:
            return ["is only for " + names(here, "outlets") + (" here" if here != entries else "")]
        exceptions = [reason for reason in map(self.misses, entries) if reason.startswith("excepts")]
        return exceptions[:1] or ["is only for " + names(entries, "territories")]

    def unlicensed(self, parts):
        for part in parts:
            if not part["licenses"]:
                yield f"{subject(part)} has no license at all"
            contracts = collections.defaultdict(list)
            for license in part["licenses"]:
                contracts[license_name(license, part)].append(license)
            for name, entries in contracts.items():
                seen["entries that fall short differently"] += len(set(map(self.misses, entries))) > 1
                for reason in self.shortfalls(entries):
                    seen["a later exception"] += reason in [f"excepts {place}" for place in entries[0]["except"][1:]]
                    yield f"{name} {reason}"

    def sold(self, days):
        return [f"{name} runs {term(sold)}" for sold, name in self.exclusives(days)]

    def obstacles(self, days):
        return [*self.unlicensed(self.uncovered(days)), *self.sold(days)]

    def overlooked(self, days):
        for part in self.parts:
            for license in self.in_force(part["licenses"], days):
                own_days = [day for day in days if is_running(license, day)]
                needed = [each for each in part["licenses"] if not all(is_running(each, day) for day in own_days)]
                if needed:
                    seen["an innocent third license"] += len(part["licenses"]) > len(needed) + 1
                    name, other = license_name(license, part), needed[0]["id"]
                    if (other, needed[0]["party"]) == (license["id"], license["party"]):
                        seen["another entry was needed"] += 1
                        other += f"'s entry for {term(needed[0])}"
                    else:
                        other += f" from {needed[0]['party']}"
                    yield f"{name} runs {term(license)}, but the old check also needed {other}"

    def changes(self):
        verbs, lines = {(False, True): "opened", (True, False): "closed"}, []
        for verb, days, text in runs(lambda day: verbs.get((was_cleared(self.parts, day), self.is_cleared(day)))):
            seen[verb] += 1
            causes = self.overlooked(days) if verb == "opened" else self.obstacles(days)
            lines += indented(2, [f"{verb} {text}"]) + indented(3, causes)
        return lines

    def check(self, day):
        for _, days, text in runs(self.is_cleared):
            if day in days:
                return 0, [f"cleared, in the window {text}"]
        return 1, ["not cleared"] + indented(1, self.obstacles([day]))


def by_market(archive, program, territories, outlets, answer):
    lines = []
    for outlet in outlets:
        groups = collections.defaultdict(list)
        for territory in territories:
            groups[tuple(answer(Model(archive, program, territory, outlet)))].append(territory)
        for body, codes in groups.items():
            if body:
                lines += [f"  {outlet} in {', '.join(codes)}", *body]
    return lines


def windows_report(archive, programs, territories, outlets, start=None):
    for program in programs:
        yield f"{program['id']}: {program['title']}"
        yield from by_market(archive, program, territories, outlets, lambda model: model.windows(start))


def comparison_report(archive, programs, territories, outlets):
    earlier, changed = seen.copy(), 0
    for program in programs:
        old_answers = [text for _, _, text in runs(lambda day: was_cleared(archive.parts_of(program), day))]
        lines = by_market(archive, program, territories, outlets, Model.changes)
        changed += bool(lines)
        yield f"{program['id']}: {program['title']}"
        yield f"  old answer: {', '.join(old_answers) or 'never'}"
        yield from lines or ["  no change"]
    totals = seen - earlier
    yield (
        f"{changed:,} of {len(programs):,} programs changed. Counting each territory and outlet, "
        f"{totals['opened']:,} windows opened and {totals['closed']:,} closed."
    )


def counted(number, noun):
    return f"{number:,} {noun}{'' if number == 1 else 's'}"


def bearing(model, part, gap):
    """Returns the ingredient with just the licenses that bear on the gap, or as it is if none does."""
    here = model.in_force(part["licenses"], DAYS)
    before = [each for each in here if each["through"] != "forever" and each["through"] < gap[0]]
    after = [each for each in here if each["from"] > gap[-1]]
    last = [each for each in before if all(each["through"] >= other["through"] for other in before)]
    first = [each for each in after if all(each["from"] <= other["from"] for other in after)]
    during = [each for each in part["licenses"] if any(is_running(each, day) for day in gap)]
    names = {license_name(each, part) for each in last + first + during}
    kept = [each for each in part["licenses"] if license_name(each, part) in names]
    seen["a tie"] += len(last) > 1 or len(first) > 1
    seen["a license that doesn't bear on a gap"] += 0 < len(kept) < len(part["licenses"])
    seen["none that does"] += len(kept) == 0 < len(part["licenses"])
    return {**part, "licenses": kept or part["licenses"]}


def plan_report(archive, programs, territories, outlets, period, buyer):
    """Returns the exit code and the lines."""
    lines, ready = [], 0
    for program in programs:
        models = [Model(archive, program, territory, outlet) for territory in territories for outlet in outlets]
        cleared = list(runs(lambda day: day in period and all(
            not model.uncovered([day]) and all(sold["party"] == buyer for sold, _ in model.exclusives([day]))
            for model in models
        )))
        lines.append(f"{program['id']}: {program['title']}")
        if [days for _, days, _ in cleared] == [period]:
            ready += 1
            lines.append("  cleared throughout")
        else:
            lines += [f"  cleared everywhere {text}" for _, _, text in cleared] or ["  no day is cleared everywhere"]
            seen["several spans cleared everywhere"] += len(cleared) > 1

    parts, exclusives, users = {}, {}, collections.defaultdict(list)
    for program in programs:
        parts.update((subject(part), part) for part in archive.parts_of(program))
        for name, owner in [(f"program {program['id']}", program)] + [(subject(part), part) for part in archive.parts_of(program)]:
            users[name].append(program["id"])
            for sold in owner["exclusives"]:
                exclusives[sold["id"], sold["party"], name] = [
                    each for each in owner["exclusives"] if (each["id"], each["party"]) == (sold["id"], sold["party"])
                ]

    def section(title, name, answer):
        body = by_market(archive, programs[0], territories, outlets, answer)
        lines.extend([f"{title} {name} ({', '.join(users[name])})", *body] if body else [])
        seen["a need that programs share"] += bool(body) and len(users[name]) > 1
        return bool(body)

    def gaps(model, part):
        for _, days, text in runs(lambda day: day in period and not model.in_force(part["licenses"], [day])):
            yield from indented(2, [text]) + indented(3, model.unlicensed([bearing(model, part, days)]))

    def closed(model, entries):
        seen["an exclusive with several entries in the way"] += len(model.in_force(entries, period)) > 1
        return indented(2, [text for _, _, text in runs(lambda day: day in period and bool(model.in_force(entries, [day])))])

    to_license = sum(section("to license:", name, lambda model: gaps(model, part)) for name, part in parts.items())
    to_release = sum(
        section(f"to release: exclusive {id} sold to {party} for", name, lambda model: closed(model, entries))
        for (id, party, name), entries in exclusives.items()
        if party != buyer
    )
    return int(ready < len(programs)), lines + [
        f"{ready:,} of {counted(len(programs), 'program')} cleared throughout. "
        f"{counted(to_license, 'ingredient')} to license and {counted(to_release, 'exclusive')} to release."
    ]
