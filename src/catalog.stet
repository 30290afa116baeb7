// Reads a catalog, and refuses one whose names don't add up.
import ./as_written { are_contracts, is_ingredient, is_program, is_territory }
import ./catalog_file { CatalogFile, ContractEntry, IngredientEntry, Name, ProgramEntry }
import ./rights { Contract, Ingredient, Program, Territory }
import ./spans { Span }

const every_territory: Name = "world"
const every_outlet: Name = "all"

pub data Catalog { territories: List<Territory>, outlets: List<Text>, programs: List<Program> }

pub data Mistake { message: Text }

fn refuse_repeats(what: Str, names: [Text]) {
  var seen = Set<Text>()
  for name in names {
    if seen.has(name) { fail Mistake { message: "{what} {name} is listed twice" } }
    seen.add(name)
  }
}

// The names that a contract may use.
type Vocabulary {
  file: ProofOnly<CatalogFile>,
  places: Map<Text, List<Territory>>,
  outlets: List<Text>,
}
  claim @outlets == @file.outlets

fn read_territory(file: CatalogFile, code: Name) -> Territory {
  claim result.code == code and is_territory(file, result)

  var regions: List<Text> = [every_territory]
  for region, members in file.regions {
    invariant every name: Text {
      regions.has(name)
        == (name == "world"
          or (not _rest.has(name) and file.regions.get(name) is some(codes) and codes.has(code)))
    }

    if members.has(code) { regions.push(region) }
  }

  Territory { code, regions }
}

spec fn are_territories(file: CatalogFile, territories: [Territory]) -> Bool {
  territories.size == file.territories.size and every at, territory in territories {
    territory.code == file.territories[at] and is_territory(file, territory)
  }
}

fn read_territories(file: CatalogFile) -> List<Territory> {
  claim if succeeds { are_territories(file, result) }

  names = file.territories + file.regions.keys()
  refuse_repeats("the territory or region", names)
  if names.has(every_territory) {
    fail Mistake { message: "{every_territory} is built in, and means every territory" }
  }

  for region, members in file.regions {
    if members.first_where(member => not file.territories.has(member)) is some(unknown) {
      fail Mistake { message: "region {region}: there's no territory named {unknown}" }
    }
  }

  file.territories.map(code => read_territory(file, code))
}

fn Vocabulary.new(file: CatalogFile, territories: [Territory]) -> Vocabulary {
  claim if succeeds { identical(result.file, file) }

  outlets = file.outlets
  refuse_repeats("the outlet", outlets)
  if outlets.has(every_outlet) {
    fail Mistake { message: "{every_outlet} is built in, and means every outlet" }
  }

  var places = Map<Text, List<Territory>>()
  for territory in territories {
    places[territory.code] = [territory]
    for region in territory.regions { places.get_or_insert(region, []).push(territory) }
  }

  Vocabulary { file: proof_only(file), places, outlets }
}

fn Vocabulary.objection(self, entry: ContractEntry) -> Text? {
  for place in entry.except {
    if not @places.has(place) { return "there's no territory or region named {place}" }
  }

  for place in entry.territories {
    members = @places.get(place) else return "there's no territory or region named {place}"
    if members.all(member => member.is_in(entry.except)) {
      return "{place} is granted, but all of it is excepted"
    }
  }

  unknown = try entry.outlets.first_where(name => name != every_outlet and not @outlets.has(name))
  "there's no outlet named {unknown}"
}

fn Vocabulary.contracts(self, subject: Str, entries: [ContractEntry]) -> List<Contract> {
  claim if succeeds { are_contracts(@file, entries, result) }

  entries.map(entry => {
    if @objection(entry) is some(reason) {
      fail Mistake { message: "contract {entry.id} for {subject}: {reason}" }
    }

    Contract {
      id: entry.id,
      party: entry.party,
      subject,
      places: entry.territories,
      exceptions: entry.except,
      outlets: if entry.outlets.has(every_outlet) { @outlets } else { entry.outlets },
      term: Span { first: entry.from.day_number(), last: entry.through.date.day_number() },
    }
  })
}

fn Vocabulary.ingredient(self, entry: IngredientEntry) -> Ingredient {
  claim if succeeds { is_ingredient(@file, entry, result) }

  name = "{entry.kind.name} {entry.id}"
  Ingredient {
    name,
    licenses: @contracts(name, entry.licenses),
    exclusives: @contracts(name, entry.exclusives),
  }
}

spec fn are_ingredients(file: CatalogFile, known: Map<Text, Frozen<Ingredient>>) -> Bool {
  every id, ingredient in known {
    any source in file.ingredients {
      source.id == id and is_ingredient(file, source, ingredient.value)
    }
  }
}

fn Vocabulary.program(self, entry: ProgramEntry, known: Map<Text, Frozen<Ingredient>>) -> Program {
  proved require are_ingredients(@file, known)
  claim if succeeds { is_program(@file, entry, result) }

  name = "program {entry.id}"
  refuse_repeats("{name}: the ingredient", entry.ingredients)
  ingredients = entry.ingredients.map(id => {
    known.get(id) else fail Mistake { message: "{name}: there's no ingredient named {id}" }
  })

  exclusives = @contracts(name, entry.exclusives)
  Program { id: entry.id, title: entry.title, ingredients, exclusives }
}

// The catalog has all of the file's territories, outlets and programs, in order and as written.
pub spec fn is_reading(file: CatalogFile, loaded: Catalog) -> Bool {
  are_territories(file, loaded.territories)
    and loaded.outlets == file.outlets
    and loaded.programs.size == file.programs.size
    and every at, entry in file.programs { is_program(file, entry, loaded.programs[at]) }
}

pub fn from_file(file: CatalogFile) -> Catalog {
  claim if succeeds { is_reading(file, result) }

  refuse_repeats("the ingredient", file.ingredients.map(entry => entry.id))
  refuse_repeats("the program", file.programs.map(entry => entry.id))

  territories = read_territories(file)
  vocabulary = Vocabulary(file, territories)
  var ingredients = Map<Text, Frozen<Ingredient>>()
  for entry in file.ingredients {
    invariant are_ingredients(file, ingredients)

    ingredients[entry.id] = Frozen.of(vocabulary.ingredient(entry))
  }

  programs = file.programs.map(entry => vocabulary.program(entry, ingredients))
  Catalog { territories, outlets: file.outlets, programs }
}

pub fn read(source: [u8]) -> Catalog {
  claim if succeeds {
    catalog_file.decode(source) returns file and is_reading(file, result)
  }

  from_file(catalog_file.decode(source) catch e { fail Mistake { message: "{e}" } })
}

// Keeps the items that are named, in the catalog's order, or all of them if none is.
fn select<T>(edit items: List<T>, what: Str, wanted: [Text], name: fn(T) -> Text) {
  for each in wanted {
    if not items.any(item => name(item) == each) {
      fail Mistake { message: "there's no {what} named {each}" }
    }
  }

  if not wanted.is_empty() { items.retain(item => wanted.has(name(item))) }
}

// Narrows what's reported on. Contracts still apply as they did.
pub fn Catalog.narrow(edit self, programs: [Text], territories: [Text], outlets: [Text]) {
  select(edit @programs, "program", programs, program => program.id)
  select(edit @territories, "territory", territories, territory => territory.code)
  select(edit @outlets, "outlet", outlets, outlet => outlet)
}
