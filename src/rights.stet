// Programs, their contracts, and the windows in which they may be shown.
import time { DayNumber }
import ./spans { Span, are_apart, complement, has_day }

pub data Territory { code: Text, regions: List<Text> }

// Where a program is shown, and by what means.
pub data Market { territory: Territory, outlet: Text }

// One set of terms from a contract, which is a license that the archive holds or an exclusive that
// it has sold. A contract may have several entries. They're passed around frozen, since each
// market's answer holds its own, and one may list hundreds of territories.
pub data Entry {
  id: Text,
  party: Text,
  subject: Text,           // What it's for, in a report's words, such as "music tide-song".
  places: List<Text>,      // Territories and regions.
  exceptions: List<Text>,  // The same. An exception wins over a place.
  outlets: List<Text>,
  term: Span,
}

pub data Ingredient {
  id: Text,
  name: Text,
  licenses: List<Frozen<Entry>>,
  exclusives: List<Frozen<Entry>>,
}

// With no ingredients, a program would be cleared everywhere and forever.
pub data Program {
  id: Text,
  title: Text,
  ingredients: List<Frozen<Ingredient>>,  // Programs may share these.
  exclusives: List<Frozen<Entry>>,
} where ingredients.size > 0

// The rule, one day at a time.

pub spec fn lists(places: [Text], territory: Territory) -> Bool {
  places.has(territory.code) or any region in territory.regions { places.has(region) }
}

pub spec fn in_force(entry: Frozen<Entry>, market: Market, day: Int) -> Bool {
  lists(entry.places, market.territory)
    and not lists(entry.exceptions, market.territory)
    and entry.outlets.has(market.outlet)
    and entry.term.first <= day <= entry.term.last
}

pub spec fn any_in_force(entries: [Frozen<Entry>], market: Market, day: Int) -> Bool {
  any entry in entries { in_force(entry, market, day) }
}

pub spec fn is_usable(ingredient: Ingredient, market: Market, day: Int) -> Bool {
  any_in_force(ingredient.licenses, market, day)
    and not any_in_force(ingredient.exclusives, market, day)
}

// Every ingredient has a license, whatever has been sold.
pub spec fn is_licensed(program: Program, market: Market, day: Int) -> Bool {
  every ingredient in program.ingredients { any_in_force(ingredient.licenses, market, day) }
}

pub spec fn is_cleared(program: Program, market: Market, day: Int) -> Bool {
  not any_in_force(program.exclusives, market, day)
    and every ingredient in program.ingredients { is_usable(ingredient.value, market, day) }
}

// The same rule, a window at a time.

pub fn Territory.is_in(self, places: [Text]) -> Bool {
  claim result == lists(places, self)

  places.has(@code) or @regions.any(region => places.has(region))
}

pub fn Entry.is_for(self, territory: Territory) -> Bool {
  territory.is_in(@places) and not territory.is_in(@exceptions)
}

pub fn Entry.reaches(self, market: Market) -> Bool {
  @outlets.has(market.outlet) and @is_for(market.territory)
}

pub fn terms(entries: [Frozen<Entry>], market: Market) -> List<Span> {
  claim every day: DayNumber { has_day(result, day) == any_in_force(entries, market, day) }

  entries.filter_map(entry => if entry.reaches(market) { entry.term } else { none })
}

pub fn Ingredient.unlicensed(self, market: Market) -> List<Span> {
  claim every day: DayNumber {
    has_day(result, day) == not any_in_force(@licenses, market, day)
  }

  complement(terms(@licenses, market))
}

pub fn Program.licensed(self, market: Market) -> List<Span> {
  claim every day: DayNumber { has_day(result, day) == is_licensed(self, market, day) }

  complement(@ingredients.flat_map(ingredient => ingredient.value.unlicensed(market)))
}

// Returns the days on which the program may be shown, as the fewest windows, in order.
pub fn Program.windows(self, market: Market) -> List<Span> {
  claim every day: DayNumber { has_day(result, day) == is_cleared(self, market, day) }
  claim are_apart(result)

  var blocked = terms(@exclusives, market)
  for at, ingredient in @ingredients {
    invariant every day: DayNumber {
      has_day(blocked, day)
        == (any_in_force(@exclusives, market, day)
          or any done in @ingredients[..at] { not is_usable(done.value, market, day) })
    }

    blocked.append(ingredient.value.unlicensed(market))
    blocked.append(terms(ingredient.exclusives, market))
  }

  complement(blocked)
}

// Returns the window that includes this day, or none if the program may not be shown then.
pub fn Program.window_on(self, market: Market, day: DayNumber) -> Span? {
  claim (result is not none) == is_cleared(self, market, day)

  @windows(market).first_where(window => window.has(day))
}

pub spec fn is_used(ingredient: Frozen<Ingredient>, programs: [Program]) -> Bool {
  any program in programs { program.ingredients.has(ingredient) }
}

// Programs that use the same id use the same ingredient.
pub spec fn agree_on_ids(programs: [Program]) -> Bool {
  every program in programs {
    every other in programs {
      every a in program.ingredients {
        every b in other.ingredients {
          if a.id == b.id { a == b }
        }
      }
    }
  }
}
