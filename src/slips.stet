// Which catalogs have to be accepted, in terms of the file alone. Anything else has a slip in it.
// The reader is proved against this, so it shares no code or constants with it.
import ./as_written { is_among, stands_for, takes_in }
import ./catalog_file { CatalogFile, ContractEntry, IngredientEntry, Name, ProgramEntry }

pub spec fn has_no_repeats(names: [Text]) -> Bool {
  every later in 0..names.size {
    every earlier in 0..later { names[earlier] != names[later] }
  }
}

// No name means two places, and a region holds only territories, each of them once.
pub spec fn has_sound_places(file: CatalogFile) -> Bool {
  has_no_repeats(file.territories)
    and not file.territories.has("world")
    and every region, members in file.regions {
      region != "world"
        and not file.territories.has(region)
        and has_no_repeats(members)
        and every member in members { file.territories.has(member) }
    }
}

pub spec fn has_sound_outlets(file: CatalogFile) -> Bool {
  has_no_repeats(file.outlets) and not file.outlets.has("all")
}

pub spec fn is_place(file: CatalogFile, name: Str) -> Bool {
  name == "world" or is_among(name, file.territories) or file.regions.has(name)
}

// Something is left of the place once the exceptions are taken out.
pub spec fn survives(file: CatalogFile, place: Str, exceptions: [Name]) -> Bool {
  any code in file.territories {
    stands_for(file, place, code) and not takes_in(file, exceptions, code)
  }
}

// The exception takes some territory out of the places that are granted.
pub spec fn removes_something(file: CatalogFile, exception: Str, places: [Name]) -> Bool {
  any code in file.territories {
    stands_for(file, exception, code) and takes_in(file, places, code)
  }
}

// Different names may overlap, as a region and one of its territories do.
pub spec fn repeats_no_name(places: [Name], exceptions: [Name], outlets: [Name]) -> Bool {
  has_no_repeats(places) and has_no_repeats(exceptions) and has_no_repeats(outlets)
}

// The territories, exceptions and outlets of a contract's entry, or of a request.
pub spec fn is_sound_scope(
  file: CatalogFile,
  places: [Name],
  exceptions: [Name],
  outlets: [Name],
) -> Bool {
  repeats_no_name(places, exceptions, outlets)
    and (every place in exceptions {
      is_place(file, place) and removes_something(file, place, places)
    })
    and (every place in places { is_place(file, place) and survives(file, place, exceptions) })
    and every outlet in outlets { outlet == "all" or file.outlets.has(outlet) }
}

pub spec fn are_sound_contracts(file: CatalogFile, entries: [ContractEntry]) -> Bool {
  every entry in entries {
    is_sound_scope(file, entry.territories, entry.except, entry.outlets)
  }
}

pub spec fn is_sound_ingredient(file: CatalogFile, entry: IngredientEntry) -> Bool {
  are_sound_contracts(file, entry.licenses) and are_sound_contracts(file, entry.exclusives)
}

pub spec fn is_sound_program(file: CatalogFile, entry: ProgramEntry) -> Bool {
  has_no_repeats(entry.ingredients)
    and (every id in entry.ingredients {
      any source in file.ingredients { source.id == id }
    })
    and are_sound_contracts(file, entry.exclusives)
}

pub spec fn is_sound(file: CatalogFile) -> Bool {
  has_sound_places(file)
    and has_sound_outlets(file)
    and has_no_repeats(file.ingredients.map(entry => entry.id))
    and has_no_repeats(file.programs.map(entry => entry.id))
    and (every entry in file.ingredients { is_sound_ingredient(file, entry) })
    and every entry in file.programs { is_sound_program(file, entry) }
}
