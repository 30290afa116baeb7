// What a catalog means, in terms of its file alone. This is what the reader is proved against, so
// it shares no code or constants with it.
import time { DayNumber }
import ./catalog_file { CatalogFile, ContractEntry, IngredientEntry, Name, ProgramEntry }
import ./rights { Entry, Ingredient, Program, Territory }

// Unlike `has`, this takes text that isn't a valid Name.
pub spec fn is_among(name: Str, names: [Name]) -> Bool {
  any each in names { each == name }
}

// Whether a name in a contract takes in the territory with this code.
pub spec fn stands_for(file: CatalogFile, name: Str, code: Str) -> Bool {
  name == "world"
    or name == code
    or (file.regions.get(name) is some(members) and is_among(code, members))
}

pub spec fn takes_in(file: CatalogFile, names: [Name], code: Str) -> Bool {
  any name in names { stands_for(file, name, code) }
}

// One territory and outlet on one day.
pub data Occasion { code: Text, outlet: Text, day: DayNumber }

pub spec fn applies(file: CatalogFile, entry: ContractEntry, occasion: Occasion) -> Bool {
  takes_in(file, entry.territories, occasion.code)
    and not takes_in(file, entry.except, occasion.code)
    and (entry.outlets.has("all") or is_among(occasion.outlet, entry.outlets))
    and entry.from.day_number() <= occasion.day <= entry.through.date.day_number()
}

pub spec fn any_applies(file: CatalogFile, entries: [ContractEntry], occasion: Occasion) -> Bool {
  any entry in entries { applies(file, entry, occasion) }
}

pub spec fn is_free(file: CatalogFile, entry: IngredientEntry, occasion: Occasion) -> Bool {
  any_applies(file, entry.licenses, occasion) and not any_applies(file, entry.exclusives, occasion)
}

// Every ingredient is licensed, and no exclusive on it or on the program applies.
pub spec fn allows(file: CatalogFile, program: ProgramEntry, occasion: Occasion) -> Bool {
  not any_applies(file, program.exclusives, occasion) and every id in program.ingredients {
    any entry in file.ingredients { entry.id == id and is_free(file, entry, occasion) }
  }
}

// What it takes for a value to be a true copy of its entry.

pub spec fn is_territory(file: CatalogFile, territory: Territory) -> Bool {
  every name: Text {
    (name == territory.code or territory.regions.has(name))
      == stands_for(file, name, territory.code)
  }
}

pub spec fn is_copy(file: CatalogFile, entry: ContractEntry, kept: Frozen<Entry>) -> Bool {
  kept.id == entry.id
    and kept.party == entry.party
    and kept.places == entry.territories
    and kept.exceptions == entry.except
    and kept.outlets == (if entry.outlets.has("all") { file.outlets } else { entry.outlets })
    and kept.term.first == entry.from.day_number()
    and kept.term.last == entry.through.date.day_number()
}

pub spec fn are_copies(file: CatalogFile, entries: [ContractEntry], kept: [Frozen<Entry>]) -> Bool {
  kept.size == entries.size and every at, entry in entries { is_copy(file, entry, kept[at]) }
}

pub spec fn is_ingredient(
  file: CatalogFile,
  entry: IngredientEntry,
  ingredient: Ingredient,
) -> Bool {
  are_copies(file, entry.licenses, ingredient.licenses)
    and are_copies(file, entry.exclusives, ingredient.exclusives)
}

pub spec fn is_program(file: CatalogFile, entry: ProgramEntry, program: Program) -> Bool {
  program.id == entry.id
    and program.title == entry.title
    and are_copies(file, entry.exclusives, program.exclusives)
    and program.ingredients.size == entry.ingredients.size
    and every at, id in entry.ingredients {
      any source in file.ingredients {
        source.id == id and is_ingredient(file, source, program.ingredients[at].value)
      }
    }
}
