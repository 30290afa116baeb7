// Small programs for tests, whose days are plain numbers.
import random
import time { DayNumber }
import ./rights { Entry, Ingredient, Market, Program, Territory }
import ./spans { Span }

pub const france = Territory { code: "FR", regions: ["EU", "world"] }
pub const britain = Territory { code: "GB", regions: ["world"] }

pub const four_territories: List<Territory> = [
  britain,
  france,
  Territory { ..france, code: "DE" },
  Territory { ..britain, code: "US" },
]

pub const french_tv = Market { territory: france, outlet: "tv" }
pub const french_web = Market { territory: france, outlet: "web" }
pub const british_tv = Market { territory: britain, outlet: "tv" }

pub fn span(first: DayNumber, last: DayNumber) -> Span { Span { first, last } }

// A contract's one entry, for both outlets, all over the world.
pub fn contract(id: Str, first: DayNumber, last: DayNumber) -> Entry {
  Entry {
    id,
    party: "Tern Films",
    subject: "a clip",
    places: ["world"],
    exceptions: [],
    outlets: ["tv", "web"],
    term: span(first, last),
  }
}

pub fn only_in(place: Str, entry: Entry) -> Entry { Entry { ..entry, places: [place] } }

pub fn frozen(entries: [Entry]) -> List<Frozen<Entry>> { entries.map(each => Frozen.of(each)) }

pub fn ingredient(licenses: [Entry], exclusives: [Entry] = []) -> Ingredient {
  Ingredient {
    id: "clip",
    name: "a clip",
    licenses: frozen(licenses),
    exclusives: frozen(exclusives),
  }
}

pub fn program(ingredients: [Ingredient], exclusives: [Entry] = []) -> Program {
  shared_ingredients = ingredients.map(each => Frozen.of(each))
  Program { id: "p", title: "P", ingredients: shared_ingredients, exclusives: frozen(exclusives) }
}

const outlet_lists: List<List<Text>> = [["tv"], ["web"], ["radio", "disc"]]

// Changes one thing that a report could say of the entry.
fn altered(entry: Entry, edit rng: random.Rng) -> Entry {
  first = rng.below(8)
  match rng.below(6) {
    0 => Entry { ..entry, id: "B" }
    1 => Entry { ..entry, party: "Nordlicht" }
    2 => Entry { ..entry, outlets: outlet_lists[rng.below(3)] }
    3 => Entry { ..entry, term: span(first, first + rng.below(4)) }
    4 => Entry { ..entry, places: ["world"], exceptions: ["FR", "EU", "US"] }
    else => Entry { ..entry, places: ["world"], exceptions: entry.places }
  }
}

// Writes a few contracts out place by place, in any order, and alters some of the entries.
pub fn nearly_alike(count: Int, edit rng: random.Rng) -> List<Entry> {
  var entries = List<Entry>()
  for _ in 0..count {
    first = rng.below(8)
    whole = contract("L{rng.below(3)}", first, first + rng.below(4))
    for place in ["GB FR DE US", "GB EU US", "FR DE", "US", "world"][rng.below(5)].words() {
      entry = Entry { ..whole, places: [place] }
      entries.push(if rng.below(4) == 0 { altered(entry, edit rng) } else { entry })
    }
  }

  rng.shuffle(edit entries)
  entries
}
