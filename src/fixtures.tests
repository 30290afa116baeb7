// Small programs for tests, whose days are plain numbers.
import time { DayNumber }
import ./rights { Contract, Grant, Ingredient, Market, Program, Territory }
import ./spans { Span }

pub const france = Territory { code: "FR", regions: ["EU", "world"] }
pub const britain = Territory { code: "GB", regions: ["world"] }

pub const four_territories: List<Territory> = [
  britain,
  france,
  Territory { ..france, code: "DE" },
  Territory { ..britain, code: "US" },
]

pub const french_tv = Market { territory: france, outlet: "tv" }
pub const french_web = Market { territory: france, outlet: "web" }
pub const british_tv = Market { territory: britain, outlet: "tv" }

pub fn span(first: DayNumber, last: DayNumber) -> Span { Span { first, last } }

// A contract for both outlets, all over the world.
pub fn contract(id: Str, first: DayNumber, last: DayNumber) -> Grant {
  Grant {
    id,
    party: "Tern Films",
    subject: "a clip",
    places: ["world"],
    exceptions: [],
    outlets: ["tv", "web"],
    term: span(first, last),
  }
}

pub fn only_in(place: Str, entry: Grant) -> Grant { Grant { ..entry, places: [place] } }

pub fn frozen(grants: [Grant]) -> List<Contract> { grants.map(each => Frozen.of(each)) }

pub fn ingredient(licenses: [Grant], exclusives: [Grant] = []) -> Ingredient {
  Ingredient {
    id: "clip",
    name: "a clip",
    licenses: frozen(licenses),
    exclusives: frozen(exclusives),
  }
}

pub fn program(ingredients: [Ingredient], exclusives: [Grant] = []) -> Program {
  shared_ingredients = ingredients.map(each => Frozen.of(each))
  Program { id: "p", title: "P", ingredients: shared_ingredients, exclusives: frozen(exclusives) }
}
