# Notes

## Open questions about the spec

- **What does an exclusive apply to?** The spec doesn't say, so it may be sold on a program or on an
  ingredient. One on an ingredient closes every program that uses it. One on a program closes only
  that program, even if others share its ingredients.
- **What does "every opened or closed window" mean?** It could be the two ends of each window, or
  the days that the new answer opens or closes compared with the old one. Contracts are named for
  both.
- **Which contracts does the old function see?** All the licenses of a program's ingredients,
  whatever their territory or outlet, and no exclusives. So it gives one window for everywhere.
- **Which contract is behind an ingredient that was never licensed?** There's none to name, so the
  ingredient is named.
- **Should `windows` say why a program is never cleared?** It prints just "never", and `compare`
  says nothing if the old answer agrees. Only `check` gives the reason, for one day.
- **Is a repeat inside a list a slip?** A region or a contract that lists `["FR", "FR"]` is accepted
  as FR alone. If DE was meant, an exclusive or an exception misses DE. It could be refused, as a
  program's repeated ingredient is.
- **May different parties' contracts share an id?** They may, and so may a license and an exclusive,
  so an id that was pasted by mistake goes unnoticed.
- **Is "world except EU" a slip if the catalog has only EU territories?** It's refused, and the whole
  catalog with it, since it grants nothing. It could be kept as a license that covers nothing.
- **Should a title be allowed a text direction mark?** Hebrew and Arabic titles may have one. It's
  refused, since it can reorder a report's line.
- **How long may the old function take?** There's no limit, so `compare` waits if it hangs.

## Rules that must always hold

1. We never show a program on a day when one of its ingredients isn't licensed for that territory
   and outlet, or when someone else holds an exclusive on it there.
2. We never lose a day that we have the rights to.
3. Back-to-back renewals leave no gap.
4. Adding someone else's exclusive never makes a program more available.
5. Whenever a window opens or closes, we're told which contract did it.
6. The comparison shows every day on which the old and the new answers differ, and no other.
7. A slip in the catalog, such as a misspelled territory, is refused, and never read as a right.

## Other rules

- Days are calendar days, with no time of day or time zone, in the years 1 to 9999. A contract
  through 9999-12-31 is the same as one that runs forever.
- An exception limits only its own contract. Another license may cover the excepted territory.
- A contract that grants a territory or a region and also excepts all of it is refused.
- A contract's id may appear more than once, since one contract can cover several ingredients, or
  have different terms for different outlets. Other ids and names can be declared only once, and
  their case and spaces matter.
- A program with no ingredients is refused. An ingredient with no licenses is accepted, and its
  programs are never cleared.
- One mistake anywhere refuses the whole catalog, even if it isn't in the program that's asked about.
- A region holds territories, and not other regions. `-t` takes a territory, and not a region.
- When several contracts open or close a window on the same day, all of them are named.
- A license that falls short in several ways is given one reason: its territories, or else its first
  exception that applies, or else its outlets, or else its dates. An ingredient's entries with the
  same id and party are one license, and the reason is about all of them. If some of them are for
  other territories, its outlets are given as in "is only for broadcast here".
- If the old check needed several other licenses, the first of them in the catalog is named. If that
  has the same id, its dates are given too.
- If the old function misbehaves, `compare` stops at that program, and prints no summary.
- Reports follow the catalog's order, and territories with the same answer share a heading.
- `compare` exits with 0 whether or not the answers differ.
