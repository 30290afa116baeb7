// Works out what a run or a sale still needs.
import ./rights { Contract, Ingredient, Market, Program, terms }
import ./spans { Span, gaps, without }

// Where and when some programs are wanted, and by whom.
pub data Request { markets: List<Market>, period: Span, buyer: Text? }

// The buyer's own exclusives are no obstacle.
fn Request.sold_to_others(self, exclusives: [Contract]) -> List<Contract> {
  exclusives.filter(sold => @buyer != sold.party)
}

// Returns the days of the period on which the program is cleared in all of the markets.
pub fn Request.cleared(self, program: Program) -> List<Span> {
  exclusives = @sold_to_others(program.exclusives)
    + program.ingredients.flat_map(ingredient => @sold_to_others(ingredient.exclusives))
  closed = @markets.flat_map(market => {
    program.ingredients.flat_map(ingredient => ingredient.value.unlicensed(market))
      + terms(exclusives, market)
  })

  without([@period], closed)
}

// An ingredient, and the ids of the requested programs that use it.
pub data Use { ingredient: Frozen<Ingredient>, programs: List<Text> }

// Lists each ingredient under its id, in the order of first use.
fn uses_of(programs: [Program]) -> Map<Text, Use> {
  var found = Map<Text, Use>()
  for program in programs {
    for ingredient in program.ingredients {
      edit use = found.get_or_insert(ingredient.id, Use { ingredient, programs: [] })
      use.programs.push(program.id)
    }
  }

  found
}

// Some days of the period that have no license. `whole` runs on past the period, as far as the
// licenses on either side.
pub data Gap { days: Span, whole: Span }

pub fn Request.gaps(self, ingredient: Ingredient, market: Market) -> List<Gap> {
  ingredient.unlicensed(market).filter_map(whole => {
    first = max(whole.first, @period.first)
    last = min(whole.last, @period.last)
    if first <= last { Gap { days: Span { first, last }, whole } } else { none }
  })
}

// The entry runs somewhere during the gap, or is the nearest one to it in this market.
fn bears_on(entry: Contract, gap: Gap, market: Market) -> Bool {
  (entry.term.first <= gap.days.last and gap.days.first <= entry.term.last)
    or ((entry.term.last + 1 == gap.whole.first or entry.term.first - 1 == gap.whole.last)
      and entry.reaches(market))
}

// Returns the positions of the gaps that a license with these entries bears on. A long history has
// as many gaps as licenses, so each entry tries only those that it touches.
pub fn borne_on(entries: [Contract], found: [Gap], market: Market) -> Set<Int> {
  var positions = Set<Int>()
  for entry in entries {
    start = found.partition_point(gap => gap.whole.last < entry.term.first - 1)
    end = found.partition_point(gap => gap.whole.first <= entry.term.last + 1)
    for at in start..end {
      if bears_on(entry, found[at], market) { positions.add(at) }
    }
  }

  positions
}

pub fn Request.to_license(self, programs: [Program]) -> List<Use> {
  uses_of(programs).values().filter(use => {
    @markets.any(market => not @gaps(use.ingredient.value, market).is_empty())
  })
}

// The entries of one exclusive, and the ids of the requested programs that it closes.
pub data Release { entries: List<Contract>, programs: List<Text> } where entries.size > 0

// Returns the days of the period that an exclusive's entries close, whether or not they're
// licensed.
pub fn Request.closed(self, entries: [Contract], market: Market) -> List<Span> {
  without([@period], gaps(terms(entries, market)))
}

// Finds the exclusives that are in the way, among those on one program or ingredient.
fn Request.releases(self, exclusives: [Contract], programs: [Text]) -> List<Release> {
  grouped = @sold_to_others(exclusives).group_by(sold => (sold.id, sold.party)).values()
  grouped
    .filter(entries => @markets.any(market => not @closed(entries, market).is_empty()))
    .map(entries => Release { entries, programs })
}

pub fn Request.to_release(self, programs: [Program]) -> List<Release> {
  var found = List<Release>(), unlisted = uses_of(programs)
  for program in programs {
    found.append(@releases(program.exclusives, [program.id]))
    for ingredient in program.ingredients {
      if unlisted.swap_remove(ingredient.id) is some(use) {
        found.append(@releases(ingredient.exclusives, use.programs))
      }
    }
  }

  found
}
