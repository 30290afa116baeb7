# Reviews

## 2027-01-08, of commit 4380697

I found three bugs: two of speed and one of layout. I found no wrong window, verdict or plan.

What I tried, on the built program:

- 300 random catalogs against a day-by-day model of my own, with many shared ids, ties and a leap day.
  It checked the days of `windows`, what `--from` keeps, and `plan`'s gaps, releases and licenses.
- The ends of the calendar, 20 spellings of a date, odd titles and ids, and repeated or misplaced options.
- Catalogs that were empty, cut short, doubled, deeply nested, in other encodings or had a key twice,
  and ones read through a link or a pipe. A full or closed output, eight runs at once, and a stray
  availability.py in the current folder.
- 200,000 programs, 249 territories, and 50,000 licenses on one ingredient.

### Bugs

This Python script writes their catalogs.

```python
import datetime, json
T = [f"T{n}" for n in range(200)]
def day(n): return str(datetime.date(1997, 1, 6) + datetime.timedelta(n))
def entry(id, place, first, last):
    return {"id": id, "party": "P", "territories": [place], "outlets": ["all"], "from": first, "through": last}
def save(name, licenses, programs):
    json.dump({"territories": T, "outlets": ["tv", "web", "cinema"],
        "ingredients": [{"id": "theme", "kind": "music", "licenses": licenses}],
        "programs": [{"id": f"p{n}", "title": "T", "ingredients": ["theme"]} for n in range(programs)],
    }, open(name, "w"))
save("weekdays.json", [entry("L", "world", day(7 * n), day(7 * n + 4)) for n in range(1560)], 26)
save("renewed.json", [entry("W", "world", "2000-01-01", "2020-12-31")]
    + [entry(f"L{t}", t, "2021-01-01", "2030-12-31") for t in T[:100]], 1000)
save("local.json", [entry(f"L{t}", t, "2000-01-01", ["2020-12-31", "2030-12-31"][n % 2]) for n, t in enumerate(T)], 200)
save("order.json", [entry(id, place, "2020-01-01", "2025-12-31")
    for id, place in [("A", "T0"), ("B", "world"), ("A", "T1")]], 1)
```

**1. `windows` takes minutes on a long history in many territories.**

- Input: `windows weekdays.json` (190 kB). 26 episodes share a theme that has been licensed worldwide
  on weekdays for 30 years, in 200 territories and 3 outlets.
- Right: a few seconds. Every territory has the same answer, and with `-t T0` the same windows are
  printed in 0.8 s. README.md warns of long licenses only for `plan`.
- Seen: the right report after 144 s. `compare` takes 45 s. Twice the history takes four times as
  long: for one episode, 780, 1,560 and 3,120 weeks take 1.7, 5.6 and 24 s.

**2. `windows --from` can take eight times as long as `windows`.**

- Input: `windows renewed.json --from 2027-01-08`. A worldwide license ended in 2020, and was renewed
  territory by territory in 100 of 200 territories. 1,000 programs use it.
- Right: about 1.7 s, which is what it takes without `--from`. The ticket says that it "takes about as
  long as `windows` does without it".
- Seen: 14.6 s. With local.json, where each territory has its own license and half have ended, it's
  3.6 s against 0.8 s, and the report grows from 18 MB to 368 MB.

**3. Territories with the same answer and reasons can get separate headings.** This one is cosmetic.

- Input: `windows order.json -t T0 -t T1 -o tv`, with or without `--from 2027-01-08`. License A has an
  entry for each territory, and license B stands between them in the catalog.
- Right: one heading, `tv in T0, T1`. NOTES.md says that "territories with the same answer and reasons
  share a heading", and both have the same dates and the same two contracts.
- Seen: `tv in T0` with A's lines before B's, and then `tv in T1` with B's before A's.

### For the owner to decide

NOTES.md describes each of these, so they aren't counted as bugs.

- **`--from` can print more of the past than `windows` does without it.** License A had 30 yearly
  entries for T0, through 2019, and still runs elsewhere. B covered T0 in 2020. `windows -t T0` prints
  5 lines. With `--from 2027-01-08` it prints 34, which list all 30 old entries. Also, a lapsed
  territory gets a line for every other territory's running license, which makes bug 2's 368 MB.
- **A "never" under `--from` can leave out an ingredient that has lapsed.** If the footage's license
  ended in 2010 and the music never had one, `--from 2027-01-08` names just the music. Someone could
  pay for that and still have no window. `plan` lists both.
- **`compare` doesn't say whose contract "the old check also needed".** Gull and Tern each number a
  license 1 for the same music. It prints "license 1 from Gull … but the old check also needed 1's
  entry for 2025-01-01 to 2030-12-31". That reads as a part of Gull's contract, but it's Tern's. Where
  the ids differ it gives just the id, which several parties may share.

## 2027-01-08, of commit 54f215a

This second review looked where the first didn't. I found three more bugs, all of speed, and no wrong
answer. The code hasn't changed since the first review, so its three bugs are still open too.

What I tried, on the built program:

- 400 random catalogs against a model of my own, which read the printed reports. It checked `compare`'s
  days, reasons and totals, the contracts at each end of a window, and `plan`'s cleared days, with and
  without `--buyer`. It then carried out each plan and asked again, and the request was always cleared.
- Signals, a pause and a slow reader during a report, and the catalog and the program's folder
  replaced or removed during `compare`.
- Starting it through a link, from another folder, with no environment or a misleading PYTHONPATH, and
  with each standard stream closed. Python on 500,000 licenses, and on 200,000 programs.
- Names with commas, dashes, joiners, unseen characters or the report's own words, an outlet named
  `world`, a territory named `all`, and options with a missing value.
- The time that `windows`, `compare` and `plan` take when the same rights are written in different ways.

### Bugs

This Python script writes their catalogs. Each has 249 territories and 3 outlets, and is under 700 kB.

```python
import datetime, json
T = [f"T{n}" for n in range(249)]
def day(n): return str(datetime.date(1997, 1, 6) + datetime.timedelta(n))
def entry(id, places, first, last):
    return {"id": id, "party": "P", "territories": places, "outlets": ["all"], "from": first, "through": last}
def save(name, licenses, ingredients, programs):
    json.dump({"territories": T, "regions": {"abroad": T}, "outlets": ["tv", "web", "cinema"],
        "ingredients": [{"id": id, "kind": "music", "licenses": licenses} for id in ingredients],
        "programs": [{"id": f"p{n}", "title": "T", "ingredients": ingredients} for n in range(programs)],
    }, open(name, "w"))
weeks = [entry(f"L{n}", ["world"], day(7 * n), day(7 * n + 4)) for n in range(1560)]
save("history.json", weeks, ["theme"], 3000)
save("recent.json", weeks[-52:], ["theme"], 3000)
for name, places in [("listed.json", T), ("region.json", ["abroad"])]:
    years = [entry(f"L{y}", places, f"{y}-01-01", f"{y}-12-31") for y in range(2010, 2030)]
    save(name, years, ["theme", "sting", "credits"], 3000)
for name, places in [("rows.json", T), ("world.json", ["world"])]:
    years = [entry("L", [t], f"{y}-01-01", f"{y}-12-31") for t in places for y in range(2010, 2030)]
    save(name, years, ["theme"], 1000)
```

**1. `plan` takes minutes to clear five days, if the licenses have a long history.**

- Input: `plan history.json --from 2026-06-01 --through 2026-06-05`. The 3,000 episodes of a daily show
  share a theme that has had a worldwide license each week for 30 years. One license covers the request.
- Right: a few seconds. recent.json has just the last year's licenses, and gets the same report in
  2.8 s. README.md warns only of a long plan, and this one has no gap and lists no license.
- Seen: the right report after 210 s. With `-t T0 -o tv` the same report takes 0.1 s.

**2. `windows` takes a minute and a half when a license has an entry for each territory.**

- Input: `windows rows.json`. 1,000 episodes share a theme whose license has an entry for each
  territory and year, for 20 years. Each episode has just one window, so unlike in the first review's
  bug 1, there's no long history to print.
- Right: a few seconds. world.json has the same rights with one entry a year, and gets the same report
  in 1.2 s.
- Seen: the right report after 93 s.

**3. Reports are 3 to 17 times slower when contracts list their territories.**

- Input: `plan listed.json --from 2027-01-01 --through 2028-12-31`, `windows listed.json` and
  `compare listed.json`. 3,000 episodes share three ingredients, with 20 yearly licenses each.
- Right: about as long as for region.json, which names a region in place of the list and gets the same
  reports. That's 2.3 s for `plan`, 5.6 s for `windows` and 33 s for `compare`.
- Seen: the right reports after 39 s, 46 s and 112 s. test/long_lists.py is meant to rule this out, but
  it asks about only the first ten territories of the list, and doesn't run `plan`.

### For the owner to decide

An owner could fairly want each of these, so they aren't counted as bugs.

- **An exception that removes nothing is accepted.** In examples/catalog.json, give L-101 the
  territories `["EU"]` and, as a slip for DE, the exception `["GB"]`. GB isn't in EU, but nothing is
  said, and `check` clears harbor for broadcast in DE on 2027-01-08. Rule 7 in NOTES.md says that a slip
  is never read as a right. Should this one be refused?
- **A `--buyer` that matches no party gets no warning.** With `--buyer nordlicht` for Nordlicht, `plan`
  says to release the buyer's own exclusive. An accent that's encoded in another way does the same,
  though the two names look alike. A new buyer matches no party either, so it can't just be refused.
- **A comma in a territory's name makes a list misleading.** With the territories "Congo" and "Congo,
  Democratic Republic of the", a license for the second is said to be "only for Congo, Democratic
  Republic of the, FR" under the "never" for Congo. Headings are joined in the same way.
- **The long plan that README.md warns of also takes a lot of memory.** One license with 1,560 weekly
  entries, planned over its whole history for one territory, prints 475 MB and uses 1 GB.
