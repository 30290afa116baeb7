// Finds the contracts that explain an answer.
import time { DayNumber }
import ./contracts { key_of, keys_of }
import ./rights {
  Entry, Ingredient, Market, Program, any_in_force, in_force, is_cleared, is_licensed, lists,
}
import ./spans { Span }

// Whether the entry is in force in this market on any day from `first` to `last`.
fn is_in_force_between(entry: Frozen<Entry>, market: Market, first: Int, last: Int) -> Bool {
  entry.term.first <= last and first <= entry.term.last and entry.reaches(market)
}

pub spec fn is_exclusive_on(program: Program, entry: Frozen<Entry>) -> Bool {
  program.exclusives.has(entry)
    or any ingredient in program.ingredients { ingredient.exclusives.has(entry) }
}

fn exclusives_between(
  program: Program,
  market: Market,
  first: Int,
  last: Int,
) -> List<Frozen<Entry>> {
  claim every sold: Frozen<Entry> {
    result.has(sold)
      == (is_exclusive_on(program, sold) and is_in_force_between(sold, market, first, last))
  }

  program.exclusives.filter(sold => is_in_force_between(sold, market, first, last))
    + program.ingredients.flat_map(ingredient => {
      ingredient.exclusives.filter(sold => is_in_force_between(sold, market, first, last))
    })
}

// The contracts behind one end of a window.
pub data Edge {
  // Their ingredients have no license on the day outside the window.
  licenses: List<Frozen<Entry>>,
  exclusives: List<Frozen<Entry>>,  // These are in force on that day.
}

spec fn names_a_contract(edge: Edge) -> Bool { edge.licenses.size + edge.exclusives.size > 0 }

// Explains why the program is cleared on the day `inside`, but not on the day `outside`.
fn edge(program: Program, market: Market, inside: Int, outside: Int) -> Edge {
  claim if is_cleared(program, market, inside) and not is_cleared(program, market, outside) {
    names_a_contract(result)
  }

  claim every license: Frozen<Entry> {
    result.licenses.has(license)
      == (in_force(license, market, inside) and any ingredient in program.ingredients {
        ingredient.licenses.has(license) and not any_in_force(ingredient.licenses, market, outside)
      })
  }

  claim every sold: Frozen<Entry> {
    result.exclusives.has(sold)
      == (is_exclusive_on(program, sold) and in_force(sold, market, outside))
  }

  licenses = program.ingredients.flat_map(ingredient => {
    if ingredient.licenses.any(license => is_in_force_between(license, market, outside, outside)) {
      List<Frozen<Entry>>()
    } else {
      ingredient.licenses.filter(license => is_in_force_between(license, market, inside, inside))
    }
  })

  Edge { licenses, exclusives: exclusives_between(program, market, outside, outside) }
}

pub fn opening(program: Program, market: Market, window: Span) -> Edge {
  edge(program, market, window.first, window.first - 1)
}

pub fn closing(program: Program, market: Market, window: Span) -> Edge {
  edge(program, market, window.last, window.last + 1)
}

// Each end of each window has a contract, and every one that's named starts or ends just there.
pub proof fn every_window_is_explained(program: Program, market: Market, window: Span) {
  claim if program.windows(market).has(window) {
    opens = opening(program, market, window)
    names_a_contract(opens)
      and every license in opens.licenses { license.term.first == window.first }
      and every sold in opens.exclusives { sold.term.last == window.first - 1 }
  }

  claim if program.windows(market).has(window) {
    closes = closing(program, market, window)
    names_a_contract(closes)
      and every license in closes.licenses { license.term.last == window.last }
      and every sold in closes.exclusives { sold.term.first == window.last + 1 }
  }
}

// What keeps a program from being shown on some of a span's days.
pub data Obstacles { unlicensed: List<Frozen<Ingredient>>, exclusives: List<Frozen<Entry>> }

pub fn Obstacles.is_empty(self) -> Bool { @unlicensed.is_empty() and @exclusives.is_empty() }

pub spec fn blocks(found: Obstacles, market: Market, day: Int) -> Bool {
  any_in_force(found.exclusives, market, day)
    or any ingredient in found.unlicensed { not any_in_force(ingredient.licenses, market, day) }
}

// Each obstacle is the program's, and closes at least one of the days.
pub spec fn are_to_blame(found: Obstacles, program: Program, market: Market, days: Span) -> Bool {
  (every sold in found.exclusives {
    is_exclusive_on(program, sold)
      and any day in days.first..=days.last { in_force(sold, market, day) }
  })
    and every ingredient in found.unlicensed {
      program.ingredients.has(ingredient)
        and any day in days.first..=days.last { not any_in_force(ingredient.licenses, market, day) }
    }
}

fn lapses_during(ingredient: Ingredient, market: Market, days: Span) -> Bool {
  claim result
    == any day in days.first..=days.last { not any_in_force(ingredient.licenses, market, day) }

  spans.overlaps(ingredient.unlicensed(market), days)
}

pub fn obstacles(program: Program, market: Market, days: Span) -> Obstacles {
  claim every day in days.first..=days.last {
    blocks(result, market, day) == not is_cleared(program, market, day)
  }

  claim are_to_blame(result, program, market, days)
  claim result.is_empty()
    == every day in days.first..=days.last { is_cleared(program, market, day) }

  found = Obstacles {
    unlicensed: program.ingredients.filter(each => lapses_during(each.value, market, days)),
    exclusives: exclusives_between(program, market, days.first, days.last),
  }

  // An exclusive that was found closes some day of the span.
  prove every sold in found.exclusives { in_force(sold, market, max(sold.term.first, days.first)) }
  prove if found.exclusives.first() is some(sold) {
    not is_cleared(program, market, max(sold.term.first, days.first))
  }

  found
}

// Why a program is never cleared in some market, counting only the days from some day on. The first
// case that applies is the one given.
pub type Impasse =
  | unlicensed(List<Frozen<Ingredient>>)  // These have no license here on any of the days.
  | no_common_day
  | sold(List<Frozen<Entry>>)  // Each closes one of the days on which every ingredient is licensed.

pub spec fn is_ever_licensed(ingredient: Ingredient, market: Market, from: DayNumber) -> Bool {
  any day: DayNumber {
    from <= day and any_in_force(ingredient.licenses, market, day)
  }
}

pub spec fn has_common_day(program: Program, market: Market, from: DayNumber) -> Bool {
  any day: DayNumber { from <= day and is_licensed(program, market, day) }
}

pub spec fn closes_a_licensed_day(
  sold: Frozen<Entry>,
  program: Program,
  market: Market,
  from: DayNumber,
) -> Bool {
  is_exclusive_on(program, sold) and any day: DayNumber {
    from <= day and is_licensed(program, market, day) and in_force(sold, market, day)
  }
}

fn has_license_for(ingredient: Ingredient, market: Market, from: DayNumber) -> Bool {
  claim result == is_ever_licensed(ingredient, market, from)

  ingredient.licenses.any(license => is_in_force_between(license, market, from, spans.last_day))
}

pub fn impasse(program: Program, market: Market, from: DayNumber) -> Impasse {
  claim match result {
    :unlicensed(found) => found.size > 0 and every each: Frozen<Ingredient> {
      found.has(each)
        == (program.ingredients.has(each) and not is_ever_licensed(each.value, market, from))
    }
    :no_common_day => not has_common_day(program, market, from)
      and every each in program.ingredients { is_ever_licensed(each.value, market, from) }
    :sold(found) => has_common_day(program, market, from) and every sold: Frozen<Entry> {
      found.has(sold) == closes_a_licensed_day(sold, program, market, from)
    }
  }

  // No day that's licensed and yet closed is left without an exclusive to take up.
  claim every day: DayNumber {
    if from <= day and is_licensed(program, market, day) and not is_cleared(program, market, day) {
      result is :sold(found) and any_in_force(found, market, day)
    }
  }

  unlicensed = program.ingredients.filter(each => not has_license_for(each.value, market, from))
  if not unlicensed.is_empty() { return :unlicensed(unlicensed) }

  licensed = spans.ending_from(program.licensed(market), from)
  if licensed.is_empty() { return :no_common_day }

  prove is_licensed(program, market, licensed[0].last)
  exclusives = exclusives_between(program, market, from, spans.last_day)
  :sold(exclusives.filter(sold => {
    closes = spans.overlaps(licensed, Span { ..sold.term, first: max(sold.term.first, from) })
    prove closes == closes_a_licensed_day(sold, program, market, from)
    closes
  }))
}

// The entry is for this market, and no other that is ends after it.
spec fn ends_last(entry: Frozen<Entry>, licenses: [Frozen<Entry>], market: Market) -> Bool {
  in_force(entry, market, entry.term.last) and every other in licenses {
    if in_force(other, market, other.term.last) { other.term.last <= entry.term.last }
  }
}

// The entry's license isn't one that ends last here, and it hasn't ended everywhere before `from`.
spec fn is_other_license(
  entry: Frozen<Entry>,
  licenses: [Frozen<Entry>],
  market: Market,
  from: DayNumber,
) -> Bool {
  (any own in licenses {
    own.id == entry.id and own.party == entry.party and from <= own.term.last
  })
    and every own in licenses {
      if own.id == entry.id and own.party == entry.party { not ends_last(own, licenses, market) }
    }
}

pub spec fn is_without_past(
  kept: Ingredient,
  whole: Ingredient,
  market: Market,
  from: DayNumber,
) -> Bool {
  if not is_ever_licensed(whole, market, spans.first_day) { return kept == whole }
  kept.licenses.size > 0 and every entry: Frozen<Entry> {
    kept.licenses.has(entry)
      == (whole.licenses.has(entry)
        and (ends_last(entry, whole.licenses, market)
          or is_other_license(entry, whole.licenses, market, from)))
  }
}

fn last_licensed_day(ingredient: Ingredient, market: Market) -> DayNumber? {
  claim (result is not none) == is_ever_licensed(ingredient, market, spans.first_day)
  claim if result is some(end) {
    (any entry in ingredient.licenses { ends_last(entry, ingredient.licenses, market) })
      and every entry in ingredient.licenses {
        ends_last(entry, ingredient.licenses, market)
          == (entry.term.last == end and entry.reaches(market))
      }
  }

  here = ingredient.licenses.filter(entry => entry.reaches(market))
  here.max_by(entry => entry.term.last)?.term.last
}

// Keeps just the entries that explain why the ingredient has no license here from `from` on: those
// that ended last here, and all of any other license that hasn't ended everywhere. If it never had
// one here, all are kept.
pub fn without_past(
  ingredient: Frozen<Ingredient>,
  market: Market,
  from: DayNumber,
) -> Frozen<Ingredient> {
  claim is_without_past(result.value, ingredient.value, market, from)

  entries = ingredient.licenses
  end = last_licensed_day(ingredient.value, market) else return ingredient
  latest = entries.filter(entry => entry.term.last == end and entry.reaches(market))
  current = entries.filter(entry => from <= entry.term.last)
  others = keys_of(current).difference(keys_of(latest))
  prove every entry in entries {
    others.has(key_of(entry)) == is_other_license(entry, entries, market, from)
  }

  licenses = entries.filter(entry => {
    (entry.term.last == end and entry.reaches(market))
      or (not others.is_empty() and others.has(key_of(entry)))
  })

  Frozen.of(Ingredient { ..ingredient.value, licenses })
}

// Why a contract leaves its ingredient uncovered in some market.
pub type Shortfall =
  | other_territories(List<Text>)  // The places that it does grant.
  | excepted(Text)
  | other_outlets(List<Text>)  // The outlets that it does grant in this territory.
  | other_days(List<Span>)

// The entry is for the market's territory, whatever its outlets and dates.
pub spec fn is_granted_in(entry: Frozen<Entry>, market: Market) -> Bool {
  lists(entry.places, market.territory) and not lists(entry.exceptions, market.territory)
}

// A contract may have several entries, with different terms, so a reason is about all of them.
pub fn shortfall(entries: [Frozen<Entry>], market: Market) -> Shortfall {
  // The reason is a true one, and the dates are blamed only if nothing else is wrong.
  claim match result {
    :other_territories(places) => not lists(places, market.territory) and every place: Text {
      places.has(place) == any entry in entries { entry.places.has(place) }
    }
    :excepted(place) => lists([place], market.territory)
      and (any entry in entries { entry.exceptions.has(place) })
      and every entry in entries { not is_granted_in(entry, market) }
    :other_outlets(outlets) => not outlets.has(market.outlet)
      and (any entry in entries { is_granted_in(entry, market) })
      and every outlet: Text {
        outlets.has(outlet)
          == any entry in entries { is_granted_in(entry, market) and entry.outlets.has(outlet) }
      }
    :other_days(terms) => terms.size > 0 and every term: Span {
      terms.has(term)
        == any entry in entries { entry.term == term and in_force(entry, market, term.first) }
    }
  }

  territory = market.territory
  granting = entries.first_where(entry => territory.is_in(entry.places))
    else return :other_territories(entries.flat_map(entry => entry.places))

  here = entries.filter(entry => entry.is_for(territory))
  if here.is_empty() {
    place = granting.exceptions.first_where(each => territory.is_in([each]))
      else panic("only an exception keeps an entry from a territory that it grants")
    return :excepted(place)
  }

  reaching = here.filter(entry => entry.outlets.has(market.outlet))
  if reaching.is_empty() { return :other_outlets(here.flat_map(entry => entry.outlets)) }
  :other_days(reaching.map(entry => entry.term))
}

// A license that covers its ingredient at a time when `other`, a license for the same ingredient,
// isn't running. The old function needed them both.
pub data Overlooked { license: Frozen<Entry>, other: Frozen<Entry> }

// Both are among `licenses`, and on one of the days the first is in force while the other isn't
// running.
pub spec fn is_to_blame(
  found: Overlooked,
  licenses: [Frozen<Entry>],
  market: Market,
  days: Span,
) -> Bool {
  licenses.has(found.license) and licenses.has(found.other) and any day in days.first..=days.last {
    in_force(found.license, market, day)
      and (day < found.other.term.first or found.other.term.last < day)
  }
}

fn overlooked_among(licenses: [Frozen<Entry>], market: Market, days: Span) -> List<Overlooked> {
  claim every each in result { is_to_blame(each, licenses, market, days) }
  claim every day in days.first..=days.last {
    if any_in_force(licenses, market, day) and licenses.any(other => not other.term.has(day)) {
      any each in result { in_force(each.license, market, day) }
    }
  }

  licenses.filter_map(license => {
    if not is_in_force_between(license, market, days.first, days.last) { return none }
    first = max(license.term.first, days.first)
    last = min(license.term.last, days.last)
    other = try licenses.first_where(each => first < each.term.first or each.term.last < last)
    prove in_force(license, market, first) and in_force(license, market, last)
    Overlooked { license, other }
  })
}

// Finds the renewals, and the licenses for other markets, that the old function tripped over.
pub fn overlooked(program: Program, market: Market, days: Span) -> List<Overlooked> {
  claim every each in result {
    any ingredient in program.ingredients { is_to_blame(each, ingredient.licenses, market, days) }
  }

  claim every day in days.first..=days.last {
    if is_cleared(program, market, day)
        and program.ingredients.any(each => each.licenses.any(other => not other.term.has(day))) {
      any each in result { in_force(each.license, market, day) }
    }
  }

  program.ingredients.flat_map(ingredient => overlooked_among(ingredient.licenses, market, days))
}
