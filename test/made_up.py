"""Makes up catalogs for the scripts beside this file, and runs the built program on them."""
import datetime
import itertools
import json
import os
import resource
import subprocess

FIRST_DAY = datetime.date(2027, 12, 20)
OUTLETS = ["broadcast", "streaming", "cinema"]


def date(day):
    return (FIRST_DAY + datetime.timedelta(days=day)).isoformat()


def entry(id, first, through, places=("world",)):
    """Returns a contract's entry for every outlet, with its dates as they're to be written."""
    return {"id": id, "party": "Somebody", "territories": list(places), "outlets": ["all"], "from": first, "through": through}


def series(territories, episodes, licenses, exclusives=()):
    """Returns a catalog of episodes whose only ingredient is a theme with these contracts."""
    return {
        "territories": territories,
        "outlets": OUTLETS,
        "ingredients": [{"id": "theme", "kind": "music", "licenses": licenses, "exclusives": list(exclusives)}],
        "programs": [{"id": f"e{n}", "title": "Episode", "ingredients": ["theme"]} for n in range(episodes)],
    }


def catalog(rng, programs, territories, days):
    """Every contract starts within `days` of FIRST_DAY, and ends within it or never."""
    codes = [f"T{n}" for n in range(territories)]
    regions = {"north": codes[: territories // 2 + 1], "south": codes[territories // 2 :]}
    numbers = itertools.count(1)

    members = {"world": codes, **regions, **{code: [code] for code in codes}}

    def places_and_exceptions():
        places = rng.choice([["world"], ["world"], ["world"], ["north"], ["south"], rng.sample([*codes, *regions], 2)])
        exceptions = rng.sample([*codes, *regions], rng.choice([0, 0, 0, 1, 2, 2, 3]))
        # A contract may not except all of a place that it grants.
        while any(set(members[place]) <= {code for name in exceptions for code in members[name]} for place in places):
            exceptions.pop()
        # Nor may it except a place that it grants none of.
        granted = {code for place in places for code in members[place]}
        return places, [name for name in exceptions if granted & set(members[name])]

    def contract(prefix, first):
        last = rng.randint(first, days)
        places, exceptions = places_and_exceptions()
        return last, {
            "id": f"{prefix}-{next(numbers)}",
            "party": rng.choice(["Tern Films", "Gull Music", "Nordlicht"]),
            "territories": places,
            "except": exceptions,
            "outlets": rng.choice([["all"]] * 4 + [rng.sample(OUTLETS, 2), rng.sample([*OUTLETS, "all"], 2), OUTLETS[:1]]),
            "from": date(first),
            "through": "forever" if rng.random() < 0.2 else date(last),
        }

    def licenses():
        found, first = [], rng.randint(0, days // 4)
        for _ in range(rng.choice([0] + [1, 2, 3, 4] * 5)):
            last, license = contract("L", first)
            found.append(license)
            # The next one may overlap this, follow it at once, leave a day's gap or be unrelated.
            first = min(days, rng.choice([last, last + 1, last + 1, last + 2, rng.randint(0, days)]))
        if found and rng.random() < 0.1:
            # One contract may be listed twice, with different terms.
            found.append({**found[0], "outlets": [rng.choice(OUTLETS)]})
        if found and rng.random() < 0.4:
            # Or for other territories too, and perhaps other dates.
            _, other = contract("L", rng.randint(0, days))
            shared = ["id", "party"] + rng.choice([[], ["from", "through"], ["from", "through"]])
            found.append({**other, "outlets": [rng.choice(OUTLETS)], **{key: found[0][key] for key in shared}})
        rng.shuffle(found)
        return found

    def exclusives(counts):
        return [contract("X", rng.randint(0, days))[1] for _ in range(rng.choice(counts))]

    ids = [f"i{n}" for n in range(programs * 2)]
    return {
        "territories": codes,
        "regions": regions,
        "outlets": OUTLETS,
        "ingredients": [
            {
                "id": id,
                "kind": rng.choice(["footage", "music", "performance"]),
                "licenses": licenses(),
                "exclusives": exclusives([0] * 8 + [1, 2]),
            }
            for id in ids
        ],
        "programs": [
            {
                "id": f"p{n}",
                "title": f"Part {n}",
                "ingredients": rng.sample(ids, rng.randint(1, 3)),
                "exclusives": exclusives([0, 0, 1, 2]),
            }
            for n in range(programs)
        ],
    }


def save(contents):
    with open("catalog.json", "w") as file:
        json.dump(contents, file)


def attempt(command, *options, stdout=subprocess.PIPE, seconds=None):
    """Runs a command on the saved catalog, and returns how it ended. It's killed after `seconds` of processor time."""
    def limit():
        resource.setrlimit(resource.RLIMIT_CPU, (seconds, seconds))

    arguments = [os.environ["PROGRAM"], command, "catalog.json", *options]
    return subprocess.run(arguments, stdout=stdout, stderr=subprocess.PIPE, text=True, preexec_fn=limit if seconds else None)


def run(command, *options):
    """Returns the lines that a command prints for the saved catalog."""
    result = attempt(command, *options)
    assert (result.returncode, result.stderr) == (0, ""), (result.args, result.returncode, result.stderr)
    return result.stdout.splitlines()
