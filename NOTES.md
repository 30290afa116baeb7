# Notes

## Open questions

None.

## Rules that must always hold

1. We never show a program on a day when one of its ingredients isn't licensed for that territory
   and outlet, or when someone else holds an exclusive on it there.
2. We never lose a day that we have the rights to.
3. Back-to-back renewals leave no gap.
4. Adding someone else's exclusive never makes a program more available.
5. Whenever a window opens or closes, we're told which contract did it.
6. The comparison shows every day on which the old and the new answers differ, and no other.
7. A slip in the catalog, such as a misspelled territory, is refused, and never read as a right.
8. A name that's repeated in one of the catalog's lists is refused, and never read as a right.
9. Every "never" in `windows` comes with at least one contract or ingredient, and what's listed is
   enough to account for it.
10. If we obtain every license and release that `plan` lists, for just the days, territories and
    outlets listed, the whole request is cleared.
11. Nothing that `plan` lists can be left out: we're never sent to pay for a day that we already
    hold or didn't ask about.
12. Without `--buyer`, `plan` calls a day cleared everywhere exactly when `check` clears it in every
    territory and outlet asked for.
13. From the date of `windows --from` on, a day is in a listed window exactly when `check` clears it.
14. An exception that names nothing granted is refused, and never read as a right.
15. No license that `compare` names can be taken for another party's.

## Other rules

- Days are calendar days, with no time of day or time zone, in the years 1 to 9999. A contract
  through 9999-12-31 is the same as one that runs forever. A date in the year 0 is refused, in the
  catalog and in every option.
- An exception limits only its own contract. Another license may cover the excepted territory.
- A contract that grants a territory or a region and also excepts all of it is refused. That includes
  "world except EU" in a catalog that has only EU territories.
- An exclusive may be sold on a program or on an ingredient. One on a program closes only that
  program, even if others share its ingredients.
- A contract's id may appear more than once, since one contract can cover several ingredients, or
  have different terms for different outlets. Different contracts may share an id too, since each
  party numbers its own. Other ids and names can be declared only once, and their case and spaces
  matter.
- A program with no ingredients is refused. An ingredient with no licenses is accepted, and its
  programs are never cleared. It has no contract to name, so it's named itself.
- One mistake anywhere refuses the whole catalog, even if it isn't in the program that's asked about.
- A region holds territories, and not other regions. `-t` takes a territory, and not a region, except
  in `plan`.
- Contracts are named for both ends of a window, and for the days that a comparison opens or closes.
  When several open or close a window on the same day, all of them are named.
- A license that falls short in several ways is given one reason: its territories, or else its first
  exception that applies, or else its outlets, or else its dates. An ingredient's entries with the
  same id and party are one license, and the reason is about all of them. If some of them are for
  other territories, its outlets are given as in "is only for broadcast here".
- Under "never", `windows` gives the first of these that applies, in the words and the order of
  `check`, and with no line repeated:
  1. The ingredients that have no license there on any day, with why each of their licenses falls
     short.
  2. "no day has every ingredient licensed", and the dates of each license entry for that territory
     and outlet.
  3. The dates of each exclusive that closes a day on which every ingredient is licensed there.
- With `--from`, a "never" keeps those reasons if no day, past or future, has every ingredient
  licensed there. Otherwise the same three are tried on just the days from that date on. Contracts that
  have ended are then left out, except as in the first, and the order is the catalog's, of what's left.
  1. An ingredient that has no license there any more gets the dates of the entry that ended last
     there, or of all that tie. Any other license of its that hasn't ended, for whatever territory or
     outlet, gets its lines from `check`.
  2. The words are "no day from 2027-01-08 on has every ingredient licensed".
  3. An exclusive has to close a licensed day from that date on.
- The old function sees all of a program's licenses, whatever their territory or outlet, and no
  exclusives. It has no time limit, so `compare` waits if it hangs.
- If the old check needed several other licenses, the first of them in the catalog is named, by its id
  and party. If both are those of the license that begins the line, it's named by its id and dates.
- If the old function misbehaves, `compare` stops at that program, and prints no summary.
- Reports follow the catalog's order, and territories with the same answer and reasons share a heading.
- `compare` exits with 0 whether or not the answers differ.
- A request to `plan` is refused for whatever a contract would be, which includes a date in the year
  0 and a `--buyer` that's blank or unprintable. With no `-t` it's for `world`, so `--except` can be
  given alone, but can't except every territory. `-p` may name a program twice, as in `windows`.
- The buyer's name has to match a party exactly, in its case and spaces too. The buyer's exclusives
  don't stand in for a license, or lift anyone else's exclusive.
- `plan` lists a gap even where another gap or an exclusive closes the same days, and an exclusive's
  days whether or not they're licensed. Every span is as long as it can be within the period.
- A license bears on a gap if one of its entries runs on a day of the gap, for any territory or
  outlet, or if it has the entry for this territory and outlet that ends last before the gap or starts
  first after it. Ties all count, and so do entries outside the period. Such a license gets all of
  its lines from `check`, even those for its other entries. If none bears on the gap, all get theirs.
- In `plan`, entries with the same id and party, on the same program or ingredient, are one exclusive.
  Ingredients are listed in the order of their first use by a requested program. Exclusives go program
  by program, the program's own and then its ingredients', each in the place of its first entry in
  the catalog, even if only a later entry is in the way.
