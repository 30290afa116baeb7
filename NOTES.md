# Notes

## Open questions

- Should an id or a party be allowed to contain " from "? Today it may, so license `1 from A` of party
  `B` and license `1` of party `A from B` are both printed as "license 1 from A from B". That falls
  short of rule 5. Refusing such a name would settle it, but would refuse catalogs that load today.

## Rules that must always hold

1. A program is cleared on a day, in a territory and outlet, exactly when every ingredient is licensed
   there and nobody else holds an exclusive on it there. We never show it on any other day, and never
   lose a day that we have the rights to. `check`, `windows` and `plan` all go by this: `windows --from`
   from its date on, and `plan` without `--buyer` in every territory and outlet asked for.
2. Back-to-back renewals leave no gap.
3. Adding someone else's exclusive never makes a program more available.
4. Whenever a window opens or closes, we're told which contract did it. Every "never" in `windows`
   comes with at least one contract or ingredient, and what's listed is enough to account for it.
5. The comparison shows every day on which the old and the new answers differ, and no other. No license
   that it names can be taken for another party's.
6. If we obtain every license and release that `plan` lists, for just the days, territories and outlets
   listed, the whole request is cleared. None can be left out: we're never sent to pay for a day that
   we already hold or didn't ask about.
7. A slip in the catalog is refused, and never read as a right. That includes a misspelled territory, a
   name that's repeated in one list, and an exception that names nothing granted.

## Other rules

### The catalog

- Days are calendar days, with no time of day or time zone, in the years 1 to 9999. A contract through
  9999-12-31 is the same as one that runs forever. The year 0 is refused, here and in every option.
- An exception limits only its own entry. Another may cover the excepted territory.
- "World except EU" excepts all that it grants, and so is refused, if every territory is in EU.
- An exclusive on a program closes only that program, even if others share its ingredients.
- One contract may cover several ingredients, and different parties' contracts may share an id. Other
  ids and names can be declared only once, and their case and spaces matter.
- A program with no ingredients is refused. An ingredient with no licenses is accepted, and its
  programs are never cleared. It has no contract to name, so it's named itself.
- One mistake anywhere refuses the whole catalog, even if it isn't in the program that's asked about.

### Every report

- `-t` takes a region only in `plan`. `-p` may name a program twice, except in `check`.
- Reports follow the catalog's order. Territories share a heading when they have the same lines in the
  same order.
- When several contracts open or close a window on the same day, all of them are named.
- A license that falls short in several ways is given one reason: its territories, or else its first
  exception that applies, or else its outlets, or else its dates. The reason is about all of its entries
  for that ingredient, and those of any other license that's printed under the same name. If some of
  them are for other territories, its outlets are given as in "is only for broadcast here".

### `windows`

- The reasons under "never" are in the words and the order of `check`, with no line repeated. Each of
  the three kinds gives these lines:
  1. Why each license falls short, for the ingredients that have no license there on any day.
  2. "no day has every ingredient licensed", and the dates of each license entry for that territory
     and outlet.
  3. The dates of each exclusive that closes a day on which every ingredient is licensed there.
- With `--from`, a "never" keeps those reasons if no day, past or future, has every ingredient
  licensed there. Otherwise the same three are tried on just the days from that date on. Contracts that
  have ended are then left out, except as in the first, and the order is the catalog's, of what's left.
  1. An ingredient that has no license there any more gets the dates of the entry that ended last
     there, or of all that tie. Any other license of its that hasn't ended, for whatever territory or
     outlet, gets its lines from `check`.
  2. The words are "no day from 2027-01-08 on has every ingredient licensed".
  3. An exclusive has to close a licensed day from that date on.

### `compare`

- The old function sees all of a program's licenses, whatever their territory or outlet, and no
  exclusives.
- If the old check needed several other licenses, the first of them in the catalog is named, by its id
  and party. If both are those of the license that begins the line, it's named by its id and dates.
- If the old function misbehaves, `compare` stops at that program, and prints no summary.
- `compare` exits with 0 whether or not the answers differ.

### `plan`

- A request is refused for whatever a contract would be, which includes a `--buyer` that's blank or
  unprintable. With no `-t` it's for `world`, so `--except` can be given alone, but can't except every
  territory.
- The buyer's exclusives don't stand in for a license, or lift anyone else's exclusive.
- `plan` lists a gap even where another gap or an exclusive closes the same days, and an exclusive's
  days whether or not they're licensed. Every span is as long as it can be within the period.
- A license bears on a gap if one of its entries runs on a day of the gap, for any territory or
  outlet, or if it has the entry for this territory and outlet that ends last before the gap or starts
  first after it. Ties all count, and so do entries outside the period. If none bears on the gap, all
  of the ingredient's licenses are listed.
- Ingredients are listed in the order of their first use by a requested program. Exclusives go program
  by program, the program's own and then its ingredients'. Each is listed once for the program or
  ingredient that it's on, in the place of its first entry, even if only a later entry is in the way.
