// Small programs for tests, whose days are plain numbers.
import random
import time { DayNumber }
import ./rights { Contract, Grant, Ingredient, Market, Program, Territory }
import ./spans { Span }

pub const france = Territory { code: "FR", regions: ["EU", "world"] }
pub const britain = Territory { code: "GB", regions: ["world"] }

pub const four_territories: List<Territory> = [
  britain,
  france,
  Territory { ..france, code: "DE" },
  Territory { ..britain, code: "US" },
]

pub const french_tv = Market { territory: france, outlet: "tv" }
pub const french_web = Market { territory: france, outlet: "web" }
pub const british_tv = Market { territory: britain, outlet: "tv" }

pub fn span(first: DayNumber, last: DayNumber) -> Span { Span { first, last } }

// A contract for both outlets, all over the world.
pub fn contract(id: Str, first: DayNumber, last: DayNumber) -> Grant {
  Grant {
    id,
    party: "Tern Films",
    subject: "a clip",
    places: ["world"],
    exceptions: [],
    outlets: ["tv", "web"],
    term: span(first, last),
  }
}

pub fn only_in(place: Str, entry: Grant) -> Grant { Grant { ..entry, places: [place] } }

pub fn frozen(grants: [Grant]) -> List<Contract> { grants.map(each => Frozen.of(each)) }

pub fn ingredient(licenses: [Grant], exclusives: [Grant] = []) -> Ingredient {
  Ingredient {
    id: "clip",
    name: "a clip",
    licenses: frozen(licenses),
    exclusives: frozen(exclusives),
  }
}

pub fn program(ingredients: [Ingredient], exclusives: [Grant] = []) -> Program {
  shared_ingredients = ingredients.map(each => Frozen.of(each))
  Program { id: "p", title: "P", ingredients: shared_ingredients, exclusives: frozen(exclusives) }
}

const outlet_lists: List<List<Text>> = [["tv"], ["web"], ["radio", "disc"]]

// Changes one thing that a report could say of the entry.
fn altered(entry: Grant, edit rng: random.Rng) -> Grant {
  first = rng.below(8)
  match rng.below(6) {
    0 => Grant { ..entry, id: "B" }
    1 => Grant { ..entry, party: "Nordlicht" }
    2 => Grant { ..entry, outlets: outlet_lists[rng.below(3)] }
    3 => Grant { ..entry, term: span(first, first + rng.below(4)) }
    4 => Grant { ..entry, places: ["world"], exceptions: ["FR", "EU", "US"] }
    else => Grant { ..entry, places: ["world"], exceptions: entry.places }
  }
}

// Writes a few contracts out place by place, in any order, and alters some of the entries.
pub fn nearly_alike(count: Int, edit rng: random.Rng) -> List<Grant> {
  var entries = List<Grant>()
  for _ in 0..count {
    first = rng.below(8)
    whole = contract("L{rng.below(3)}", first, first + rng.below(4))
    for place in ["GB FR DE US", "GB EU US", "FR DE", "US", "world"][rng.below(5)].words() {
      entry = Grant { ..whole, places: [place] }
      entries.push(if rng.below(4) == 0 { altered(entry, edit rng) } else { entry })
    }
  }

  rng.shuffle(edit entries)
  entries
}
