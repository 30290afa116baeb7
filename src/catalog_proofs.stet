// The terms and the lemmas that the reader's helpers are proved with.
part of catalog

spec fn are_territories(file: CatalogFile, territories: [Territory]) -> Bool {
  territories.size == file.territories.size and every at, territory in territories {
    territory.code == file.territories[at] and is_territory(file, territory)
  }
}

spec fn are_ingredients(file: CatalogFile, known: Map<Text, Frozen<Ingredient>>) -> Bool {
  every id, ingredient in known {
    ingredient.id == id and any source in file.ingredients {
      source.id == id and is_ingredient(file, source, ingredient.value)
    }
  }
}

// These are the territories that the name stands for.
spec fn are_members(file: CatalogFile, name: Str, members: [Territory]) -> Bool {
  (every member in members {
    is_among(member.code, file.territories)
      and is_territory(file, member)
      and stands_for(file, name, member.code)
  })
    and every code in file.territories {
      if stands_for(file, name, code) {
        any member in members { member.code == code }
      }
    }
}

// Something is left of a place just when one of its members isn't excepted.
proof fn members_survive(file: CatalogFile, place: Str, members: [Territory], exceptions: [Name]) {
  require are_members(file, place, members)

  claim slips.survives(file, place, exceptions)
    == any member in members { not rights.lists(exceptions, member) }

  prove every member in members {
    rights.lists(exceptions, member) == as_written.takes_in(file, exceptions, member.code)
  }
}

// An exception removes something just when one of its members is granted.
proof fn members_are_granted(
  file: CatalogFile,
  exception: Str,
  members: [Territory],
  places: [Name],
) {
  require are_members(file, exception, members)

  claim slips.removes_something(file, exception, places)
    == any member in members { rights.lists(places, member) }

  prove every member in members {
    rights.lists(places, member) == as_written.takes_in(file, places, member.code)
  }
}

spec fn goes_by(territory: Territory, name: Str) -> Bool {
  name == territory.code or territory.regions.has(name)
}

spec fn is_under(places: Map<Text, List<Territory>>, name: Str, territory: Territory) -> Bool {
  places.get(name) is some(members) and members.has(territory)
}

// An index of the territories has just the names that the file declares, each with its members.
proof fn index_has_every_place(
  file: CatalogFile,
  territories: [Territory],
  places: Map<Text, List<Territory>>,
) {
  require slips.has_sound_places(file), are_territories(file, territories)
  require every _, members in places { members.size > 0 }
  require every name: Text {
    every territory: Territory {
      is_under(places, name, territory) == (territories.has(territory) and goes_by(territory, name))
    }
  }

  claim every name: Text { places.has(name) == slips.is_place(file, name) }
  claim every name, members in places { are_members(file, name, members) }

  prove every name: Text {
    every at, code in file.territories {
      if stands_for(file, name, code) { is_under(places, name, territories[at]) }
    }
  }

  prove every name: Text {
    if slips.is_place(file, name) {
      any code in file.territories { stands_for(file, name, code) }
    }
  }

  prove every name, members in places {
    every member in members { is_under(places, name, member) }
  }
}

// These are just the territories that the request takes in.
spec fn are_covered_territories(
  file: CatalogFile,
  request: Scope,
  territories: [Territory],
) -> Bool {
  (every territory in territories { is_territory(file, territory) }) and every code: Text {
    (any territory in territories { territory.code == code })
      == (is_among(code, file.territories)
        and as_written.takes_in(file, request.territories, code)
        and not as_written.takes_in(file, request.except, code))
  }
}

proof fn covered_territories(file: CatalogFile, request: Scope, territories: [Territory]) {
  require are_territories(file, territories)

  claim every territory in territories {
    territory.is_in(request.territories)
        == as_written.takes_in(file, request.territories, territory.code)
      and territory.is_in(request.except)
        == as_written.takes_in(file, request.except, territory.code)
  }

  claim every code: Text {
    is_among(code, file.territories) == any territory in territories { territory.code == code }
  }
}
