// Works out what a run or a sale still needs.
import time { DayNumber }
import ./catalog { Catalog }
import ./causes { is_exclusive_on }
import ./contracts
import ./rights {
  Entry, Ingredient, Market, Program, agree_on_ids, any_in_force, in_force, is_licensed, is_used,
  terms,
}
import ./spans { Span, are_apart, complement, has_day, without }

// Where and when some programs are wanted, and by whom.
pub data Request { markets: List<Market>, period: Span, buyer: Text? }

// Every ingredient is licensed, and any exclusive that's in force is the buyer's own.
pub spec fn is_cleared_for(buyer: Text?, program: Program, market: Market, day: Int) -> Bool {
  is_licensed(program, market, day)
    and not any_rival(buyer, program.exclusives, market, day)
    and every ingredient in program.ingredients {
      not any_rival(buyer, ingredient.exclusives, market, day)
    }
}

spec fn any_rival(buyer: Text?, exclusives: [Frozen<Entry>], market: Market, day: Int) -> Bool {
  any sold in exclusives { in_force(sold, market, day) and buyer != sold.party }
}

// Returns spans that cover the days that are sold in any of the markets. They may overlap. The
// buyer's own exclusives are no obstacle.
fn Request.rival_terms(self, exclusives: [Frozen<Entry>]) -> List<Span> {
  claim every day: DayNumber {
    has_day(result, day) == any market in @markets { any_rival(@buyer, exclusives, market, day) }
  }

  exclusives.filter_map(sold => {
    if @buyer != sold.party and @markets.any(market => sold.reaches(market)) {
      sold.term
    } else {
      none
    }
  })
}

// These are the days of the period on which the ingredient can't be used in one of the markets.
spec fn are_unusable_days(request: Request, ingredient: Ingredient, days: [Span]) -> Bool {
  every day: DayNumber {
    has_day(days, day)
      == (request.period.has(day) and any market in request.markets {
        not any_in_force(ingredient.licenses, market, day)
          or any_rival(request.buyer, ingredient.exclusives, market, day)
      })
  }
}

fn Request.unusable_days(self, ingredient: Ingredient) -> List<Span> {
  claim are_unusable_days(self, ingredient, result)

  unlicensed = @markets.flat_map(market => ingredient.unlicensed(market))
  without([@period], complement(unlicensed + @rival_terms(ingredient.exclusives)))
}

pub spec fn has_unusable_days(
  request: Request,
  unusable: Map<Text, List<Span>>,
  program: Program,
) -> Bool {
  every ingredient in program.ingredients {
    unusable.get(ingredient.id) is some(days) and are_unusable_days(request, ingredient.value, days)
  }
}

// Lists each ingredient's unusable days under its id. Thousands of episodes may share an
// ingredient, so they're worked out just once.
pub fn Request.unusable_days_by_id(self, programs: [Program]) -> Map<Text, List<Span>> {
  proved require agree_on_ids(programs)
  claim every program in programs { has_unusable_days(self, result, program) }

  used = programs.flat_map(program => program.ingredients)
  var found = Map<Text, List<Span>>()
  for at, ingredient in used {
    invariant every done in used[..at] { found.has(done.id) }
    invariant every each in used {
      if found.get(each.id) is some(days) { are_unusable_days(self, each.value, days) }
    }

    if not found.has(ingredient.id) { found[ingredient.id] = @unusable_days(ingredient.value) }
  }

  found
}

pub spec fn is_cleared_throughout(request: Request, program: Program) -> Bool {
  every day in request.period.first..=request.period.last {
    every market in request.markets { is_cleared_for(request.buyer, program, market, day) }
  }
}

// All that's in the catalog is cleared for the buyer, on every day from `first` to `last`.
pub spec fn is_met(loaded: Catalog, first: Int, last: Int, buyer: Text?) -> Bool {
  every program in loaded.programs {
    every day in first..=last {
      every territory in loaded.territories {
        every outlet in loaded.outlets {
          is_cleared_for(buyer, program, Market { territory, outlet }, day)
        }
      }
    }
  }
}

pub proof fn met_when_all_are_cleared(loaded: Catalog, request: Request) {
  require every market: Market {
    request.markets.has(market)
      == (loaded.territories.has(market.territory) and loaded.outlets.has(market.outlet))
  }

  claim is_met(loaded, request.period.first, request.period.last, request.buyer)
    == every program in loaded.programs { is_cleared_throughout(request, program) }

  prove every territory in loaded.territories {
    every outlet in loaded.outlets { request.markets.has(Market { territory, outlet }) }
  }
}

// Returns the days of the period on which the program is cleared in all of the markets.
pub fn Request.cleared(self, program: Program, unusable: Map<Text, List<Span>>) -> List<Span> {
  proved require has_unusable_days(self, unusable, program)
  claim every day: DayNumber {
    has_day(result, day)
      == (@period.has(day)
        and every market in @markets { is_cleared_for(@buyer, program, market, day) })
  }

  claim are_apart(result)
  claim (result == [@period]) == is_cleared_throughout(self, program)

  of_ingredients = program.ingredients.flat_map(ingredient => unusable[ingredient.id])
  found = without([@period], of_ingredients + @rival_terms(program.exclusives))
  proof spans.one_span(found, @period)
  found
}

// An ingredient, and the ids of the requested programs that use it.
pub data Use { ingredient: Frozen<Ingredient>, programs: List<Text> }

// Lists each ingredient under its id, in the order of first use.
fn uses_of(programs: [Program]) -> Map<Text, Use> {
  proved require agree_on_ids(programs)
  claim every id, use in result {
    use.ingredient.id == id and is_used(use.ingredient, programs)
  }

  claim every program in programs {
    every ingredient in program.ingredients {
      result.get(ingredient.id) is some(use) and use.ingredient == ingredient
    }
  }

  var found = Map<Text, Use>()
  for at, program in programs {
    invariant every id, use in found {
      use.ingredient.id == id and is_used(use.ingredient, programs)
    }

    invariant every done in programs[..at] {
      every each in done.ingredients { found.has(each.id) }
    }

    for next, ingredient in program.ingredients {
      invariant every id, use in found {
        use.ingredient.id == id and is_used(use.ingredient, programs)
      }

      invariant every done in programs[..at] {
        every each in done.ingredients { found.has(each.id) }
      }

      invariant every each in program.ingredients[..next] { found.has(each.id) }

      edit use = found.get_or_insert(ingredient.id, Use { ingredient, programs: [] })
      use.programs.push(program.id)
    }
  }

  found
}

// Some days of the period that have no license. `whole` runs on past the period, as far as the
// licenses on either side.
pub data Gap { days: Span, whole: Span }

pub fn Request.gaps(self, ingredient: Ingredient, market: Market) -> List<Gap> {
  claim every day: DayNumber {
    (any gap in result { gap.days.has(day) })
      == (@period.has(day) and not any_in_force(ingredient.licenses, market, day))
  }

  // No gap could be longer within the period.
  claim every gap in result {
    (gap.days.first == @period.first
        or any_in_force(ingredient.licenses, market, gap.days.first - 1))
      and (gap.days.last == @period.last
        or any_in_force(ingredient.licenses, market, gap.days.last + 1))
  }

  ingredient.unlicensed(market).filter_map(whole => {
    first = max(whole.first, @period.first)
    last = min(whole.last, @period.last)
    if first <= last { Gap { days: Span { first, last }, whole } } else { none }
  })
}

// The entry runs somewhere during the gap, or is the nearest one to it in this market.
fn bears_on(entry: Frozen<Entry>, gap: Gap, market: Market) -> Bool {
  (entry.term.first <= gap.days.last and gap.days.first <= entry.term.last)
    or ((entry.term.last + 1 == gap.whole.first or entry.term.first - 1 == gap.whole.last)
      and entry.reaches(market))
}

// Returns the positions of the gaps that a license with these entries bears on. A long history has
// as many gaps as licenses, so each entry tries only those that it touches.
pub fn borne_on(entries: [Frozen<Entry>], found: [Gap], market: Market) -> Set<Int> {
  var positions = Set<Int>()
  for entry in entries {
    start = found.partition_point(gap => gap.whole.last < entry.term.first - 1)
    end = found.partition_point(gap => gap.whole.first <= entry.term.last + 1)
    for at in start..end {
      if bears_on(entry, found[at], market) { positions.add(at) }
    }
  }

  positions
}

// The ingredient has no license on some day, in some market, that's asked for.
pub spec fn is_lacking(request: Request, ingredient: Ingredient) -> Bool {
  any market in request.markets {
    any day: DayNumber {
      request.period.has(day) and not any_in_force(ingredient.licenses, market, day)
    }
  }
}

fn Request.lacks(self, ingredient: Ingredient) -> Bool {
  claim result == is_lacking(self, ingredient)

  @markets.any(market => spans.overlaps(ingredient.unlicensed(market), @period))
}

pub fn Request.to_license(self, programs: [Program]) -> List<Use> {
  proved require agree_on_ids(programs)
  claim every ingredient: Frozen<Ingredient> {
    (any use in result { use.ingredient == ingredient })
      == (is_used(ingredient, programs) and is_lacking(self, ingredient.value))
  }

  uses_of(programs).values().filter(use => @lacks(use.ingredient.value))
}

// The entries of one exclusive, and the ids of the requested programs that it closes.
pub data Release { entries: List<Frozen<Entry>>, programs: List<Text> } where entries.size > 0

// Returns the days of the period that an exclusive's entries close, whether or not they're
// licensed.
pub fn Request.closed(self, entries: [Frozen<Entry>], market: Market) -> List<Span> {
  claim every day: DayNumber {
    has_day(result, day) == (@period.has(day) and any_in_force(entries, market, day))
  }

  claim are_apart(result)

  without([@period], complement(terms(entries, market)))
}

// The entry is someone else's, and closes some day, in some market, that's asked for.
pub spec fn is_in_the_way(request: Request, sold: Frozen<Entry>) -> Bool {
  request.buyer != sold.party and any market in request.markets {
    any day: DayNumber { request.period.has(day) and in_force(sold, market, day) }
  }
}

// The entries are one party's, under one id, and at least one is in the way.
pub spec fn is_needed(request: Request, entries: [Frozen<Entry>]) -> Bool {
  any sold in entries {
    is_in_the_way(request, sold)
      and every other in entries { other.id == sold.id and other.party == sold.party }
  }
}

pub spec fn is_listed(sold: Frozen<Entry>, releases: [Release]) -> Bool {
  any release in releases { release.entries.has(sold) }
}

fn Request.needs_release(self, sold: Frozen<Entry>) -> Bool {
  claim result == is_in_the_way(self, sold)

  @buyer != sold.party
    and max(sold.term.first, @period.first) <= min(sold.term.last, @period.last)
    and @markets.any(market => sold.reaches(market))
}

// Finds the exclusives that are in the way, among those on one program or ingredient.
fn Request.releases(self, exclusives: [Frozen<Entry>], programs: [Text]) -> List<Release> {
  claim every sold in exclusives {
    if is_in_the_way(self, sold) { is_listed(sold, result) }
  }

  claim every release in result {
    is_needed(self, release.entries) and every sold in release.entries { exclusives.has(sold) }
  }

  grouped = exclusives.group_by(sold => contracts.key_of(sold)).values()
  needed = grouped.filter(entries => entries.any(sold => @needs_release(sold)))
  needed.map(entries => Release { entries, programs })
}

// Each release is needed, and is of an exclusive on one of the programs or its ingredients.
pub spec fn are_needed(request: Request, releases: [Release], programs: [Program]) -> Bool {
  every release in releases {
    is_needed(request, release.entries) and any program in programs {
      every sold in release.entries { is_exclusive_on(program, sold) }
    }
  }
}

spec fn lists_all(request: Request, releases: [Release], exclusives: [Frozen<Entry>]) -> Bool {
  every sold in exclusives {
    if is_in_the_way(request, sold) { is_listed(sold, releases) }
  }
}

// Goes through the programs in `check`'s order. An ingredient's exclusives come at its first use.
pub fn Request.to_release(self, programs: [Program]) -> List<Release> {
  proved require agree_on_ids(programs)
  claim are_needed(self, result, programs)
  claim every program in programs {
    lists_all(self, result, program.exclusives)
      and every ingredient in program.ingredients { lists_all(self, result, ingredient.exclusives) }
  }

  var found = List<Release>(), unlisted = uses_of(programs)
  for at, program in programs {
    // Nothing that's been listed so far could be left out.
    invariant are_needed(self, found, programs)
    invariant every done in programs[..at] {
      lists_all(self, found, done.exclusives)
        and every each in done.ingredients { not unlisted.has(each.id) }
    }

    // An ingredient leaves the map only when its exclusives are listed.
    invariant every other in programs {
      every each in other.ingredients {
        unlisted.has(each.id) or lists_all(self, found, each.exclusives)
      }
    }

    found.append(@releases(program.exclusives, [program.id]))
    for next, ingredient in program.ingredients {
      invariant are_needed(self, found, programs)

      // The program's own exclusives were listed just above, and stay so.
      invariant lists_all(self, found, program.exclusives)
      invariant every done in programs[..at] {
        lists_all(self, found, done.exclusives)
          and every each in done.ingredients { not unlisted.has(each.id) }
      }

      invariant every each in program.ingredients[..next] { not unlisted.has(each.id) }
      invariant every other in programs {
        every each in other.ingredients {
          unlisted.has(each.id) or lists_all(self, found, each.exclusives)
        }
      }

      if unlisted.swap_remove(ingredient.id) is some(use) {
        found.append(@releases(ingredient.exclusives, use.programs))
      }
    }
  }

  found
}
