// Works out what a run or a sale still needs.
import time { DayNumber }
import ./rights {
  Contract, Ingredient, Market, Program, any_in_force, in_force, is_licensed, terms,
}
import ./spans { Span, are_apart, gaps, has_day, without }

// Where and when some programs are wanted, and by whom.
pub data Request { markets: List<Market>, period: Span, buyer: Text? }

// Every ingredient is licensed, and any exclusive that's in force is the buyer's own.
pub spec fn is_cleared_for(buyer: Text?, program: Program, market: Market, day: Int) -> Bool {
  is_licensed(program, market, day)
    and not any_rival(buyer, program.exclusives, market, day)
    and every ingredient in program.ingredients {
      not any_rival(buyer, ingredient.exclusives, market, day)
    }
}

spec fn any_rival(buyer: Text?, exclusives: [Contract], market: Market, day: Int) -> Bool {
  any sold in exclusives { in_force(sold, market, day) and buyer != sold.party }
}

// The buyer's own exclusives are no obstacle.
fn Request.sold_to_others(self, exclusives: [Contract]) -> List<Contract> {
  exclusives.filter(sold => @buyer != sold.party)
}

fn Request.rival_terms(self, exclusives: [Contract], market: Market) -> List<Span> {
  claim every day: DayNumber {
    has_day(result, day) == any_rival(@buyer, exclusives, market, day)
  }

  terms(@sold_to_others(exclusives), market)
}

// Returns spans that cover the days that aren't cleared here. They may overlap.
fn Request.blocked(self, program: Program, market: Market) -> List<Span> {
  claim every day: DayNumber {
    has_day(result, day) == not is_cleared_for(@buyer, program, market, day)
  }

  var found = @rival_terms(program.exclusives, market)
  for at, ingredient in program.ingredients {
    invariant every day: DayNumber {
      has_day(found, day)
        == (any_rival(@buyer, program.exclusives, market, day)
          or any done in program.ingredients[..at] {
            not any_in_force(done.licenses, market, day)
              or any_rival(@buyer, done.exclusives, market, day)
          })
    }

    found.append(ingredient.value.unlicensed(market))
    found.append(@rival_terms(ingredient.exclusives, market))
  }

  found
}

// Returns the days of the period on which the program is cleared in all of the markets.
pub fn Request.cleared(self, program: Program) -> List<Span> {
  claim every day: DayNumber {
    has_day(result, day)
      == (@period.has(day)
        and every market in @markets { is_cleared_for(@buyer, program, market, day) })
  }

  claim are_apart(result)

  without([@period], @markets.flat_map(market => @blocked(program, market)))
}

// An ingredient, and the ids of the requested programs that use it.
pub data Use { ingredient: Frozen<Ingredient>, programs: List<Text> }

// Lists each ingredient under its id, in the order of first use.
fn uses_of(programs: [Program]) -> Map<Text, Use> {
  var found = Map<Text, Use>()
  for program in programs {
    for ingredient in program.ingredients {
      edit use = found.get_or_insert(ingredient.id, Use { ingredient, programs: [] })
      use.programs.push(program.id)
    }
  }

  found
}

// Some days of the period that have no license. `whole` runs on past the period, as far as the
// licenses on either side.
pub data Gap { days: Span, whole: Span }

pub fn Request.gaps(self, ingredient: Ingredient, market: Market) -> List<Gap> {
  claim every day: DayNumber {
    (any gap in result { gap.days.has(day) })
      == (@period.has(day) and not any_in_force(ingredient.licenses, market, day))
  }

  ingredient.unlicensed(market).filter_map(whole => {
    first = max(whole.first, @period.first)
    last = min(whole.last, @period.last)
    if first <= last { Gap { days: Span { first, last }, whole } } else { none }
  })
}

// The entry runs somewhere during the gap, or is the nearest one to it in this market.
fn bears_on(entry: Contract, gap: Gap, market: Market) -> Bool {
  (entry.term.first <= gap.days.last and gap.days.first <= entry.term.last)
    or ((entry.term.last + 1 == gap.whole.first or entry.term.first - 1 == gap.whole.last)
      and entry.reaches(market))
}

// Returns the positions of the gaps that a license with these entries bears on. A long history has
// as many gaps as licenses, so each entry tries only those that it touches.
pub fn borne_on(entries: [Contract], found: [Gap], market: Market) -> Set<Int> {
  var positions = Set<Int>()
  for entry in entries {
    start = found.partition_point(gap => gap.whole.last < entry.term.first - 1)
    end = found.partition_point(gap => gap.whole.first <= entry.term.last + 1)
    for at in start..end {
      if bears_on(entry, found[at], market) { positions.add(at) }
    }
  }

  positions
}

pub fn Request.to_license(self, programs: [Program]) -> List<Use> {
  uses_of(programs).values().filter(use => {
    @markets.any(market => not @gaps(use.ingredient.value, market).is_empty())
  })
}

// The entries of one exclusive, and the ids of the requested programs that it closes.
pub data Release { entries: List<Contract>, programs: List<Text> } where entries.size > 0

// Returns the days of the period that an exclusive's entries close, whether or not they're
// licensed.
pub fn Request.closed(self, entries: [Contract], market: Market) -> List<Span> {
  claim every day: DayNumber {
    has_day(result, day) == (@period.has(day) and any_in_force(entries, market, day))
  }

  claim are_apart(result)

  without([@period], gaps(terms(entries, market)))
}

// Finds the exclusives that are in the way, among those on one program or ingredient.
fn Request.releases(self, exclusives: [Contract], programs: [Text]) -> List<Release> {
  grouped = @sold_to_others(exclusives).group_by(sold => (sold.id, sold.party)).values()
  grouped
    .filter(entries => @markets.any(market => not @closed(entries, market).is_empty()))
    .map(entries => Release { entries, programs })
}

pub fn Request.to_release(self, programs: [Program]) -> List<Release> {
  var found = List<Release>(), unlisted = uses_of(programs)
  for program in programs {
    found.append(@releases(program.exclusives, [program.id]))
    for ingredient in program.ingredients {
      if unlisted.swap_remove(ingredient.id) is some(use) {
        found.append(@releases(ingredient.exclusives, use.programs))
      }
    }
  }

  found
}
