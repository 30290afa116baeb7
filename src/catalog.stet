// Reads a catalog, and refuses one whose names don't add up.
part catalog_proofs

import ./as_written { are_copies, is_among, is_ingredient, is_program, is_territory, stands_for }
import ./catalog_file { CatalogFile, ContractEntry, IngredientEntry, Name, Names, ProgramEntry }
import ./rights { Entry, Ingredient, Market, Program, Territory }
import ./slips
import ./spans { Span }

pub const every_territory: Name = "world"
pub const every_outlet: Name = "all"

pub data Catalog { territories: List<Territory>, outlets: List<Text>, programs: List<Program> }

// The territories and outlets that a request covers, written as a contract's are.
pub data Scope { territories: Names, except: List<Name>, outlets: Names }

pub data Mistake { message: Text }

fn first_repeat(names: [Text]) -> Text? {
  claim (result is none) == slips.has_no_repeats(names)

  var seen = Set<Text>()
  for at, name in names {
    invariant every each: Text { seen.has(each) == names[..at].has(each) }

    if seen.has(name) { return name }
    seen.add(name)
  }

  none
}

fn listed_twice(what: Str, name: Str) -> Text { "{what} {name} is listed twice" }

fn refuse_repeats(what: Str, names: [Text]) {
  claim succeeds == slips.has_no_repeats(names)

  if first_repeat(names) is some(name) { fail Mistake { message: listed_twice(what, name) } }
}

// A repeat does no harm by itself, but it stands where some other name was meant.
fn repeat_in(granted: [Name], excepted: [Name], outlets: [Name]) -> Text? {
  claim (result is none) == slips.repeats_no_name(granted, excepted, outlets)

  if first_repeat(granted) is some(place) { return listed_twice("the territory or region", place) }

  if first_repeat(excepted) is some(place) { return listed_twice("the exception", place) }
  listed_twice("the outlet", try first_repeat(outlets))
}

// The names that a contract may use.
type Vocabulary {
  file: ProofOnly<CatalogFile>,
  places: Map<Text, List<Territory>>,
  outlets: List<Text>,
}
  claim @outlets == @file.outlets
  claim every name: Text { @places.has(name) == slips.is_place(@file, name) }
  claim every name, members in @places { are_members(@file, name, members) }

fn read_territory(file: CatalogFile, code: Name) -> Territory {
  claim result.code == code and is_territory(file, result)

  var regions: List<Text> = [every_territory]
  for region, members in file.regions {
    invariant every name: Text {
      regions.has(name)
        == (name == "world"
          or (not _rest.has(name) and file.regions.get(name) is some(codes) and codes.has(code)))
    }

    if members.has(code) { regions.push(region) }
  }

  Territory { code, regions }
}

fn read_territories(file: CatalogFile) -> List<Territory> {
  claim succeeds == slips.has_sound_places(file)
  claim if succeeds { are_territories(file, result) }

  names = file.territories + file.regions.keys()
  refuse_repeats("the territory or region", names)
  if names.has(every_territory) {
    fail Mistake { message: "{every_territory} is built in, and means every territory" }
  }

  for region, members in file.regions {
    if members.first_where(member => not file.territories.has(member)) is some(unknown) {
      fail Mistake { message: "region {region}: there's no territory named {unknown}" }
    }

    refuse_repeats("region {region}: the territory", members)
  }

  file.territories.map(code => read_territory(file, code))
}

// Lists each territory under its code, and under each of its regions.
fn index_by_name(territories: [Territory]) -> Map<Text, List<Territory>> {
  claim every _, members in result { members.size > 0 }
  claim every name: Text {
    every territory: Territory {
      is_under(result, name, territory) == (territories.has(territory) and goes_by(territory, name))
    }
  }

  var places = Map<Text, List<Territory>>()
  for at, territory in territories {
    invariant every _, members in places { members.size > 0 }
    invariant every name: Text {
      every each: Territory {
        is_under(places, name, each) == (territories[..at].has(each) and goes_by(each, name))
      }
    }

    names = [territory.code] + territory.regions
    for done, next in names {
      invariant every _, members in places { members.size > 0 }
      invariant every name: Text {
        every each: Territory {
          is_under(places, name, each)
            == ((territories[..at].has(each) and goes_by(each, name))
              or (each == territory and names[..done].has(name)))
        }
      }

      places.get_or_insert(next, []).push(territory)
    }
  }

  places
}

fn Vocabulary.new(file: CatalogFile, territories: [Territory]) -> Vocabulary {
  proved require slips.has_sound_places(file) and are_territories(file, territories)
  claim succeeds == slips.has_sound_outlets(file)
  claim if succeeds { identical(result.file, file) }

  outlets = file.outlets
  refuse_repeats("the outlet", outlets)
  if outlets.has(every_outlet) {
    fail Mistake { message: "{every_outlet} is built in, and means every outlet" }
  }

  places = index_by_name(territories)
  proof index_has_every_place(file, territories, places)
  Vocabulary { file: proof_only(file), places, outlets }
}

// Like a repeat, an exception that removes nothing stands where some other name was meant.
fn Vocabulary.idle_exception(self, granted: [Name], excepted: [Name]) -> Text? {
  proved require every place in excepted { @places.has(place) }
  claim (result is none)
    == every place in excepted { slips.removes_something(@file, place, granted) }

  for place in excepted {
    members = @places[place]
    proof members_are_granted(@file, place, members, granted)
    if not members.any(member => member.is_in(granted)) {
      return "{place} is excepted, but none of it is granted"
    }
  }

  none
}

fn Vocabulary.objection(self, granted: [Name], excepted: [Name], outlets: [Name]) -> Text? {
  claim (result is none) == slips.is_sound_scope(@file, granted, excepted, outlets)

  for place in excepted {
    if not @places.has(place) { return "there's no territory or region named {place}" }
  }

  for at, place in granted {
    invariant every done in granted[..at] {
      @places.has(done) and slips.survives(@file, done, excepted)
    }

    members = @places.get(place) else return "there's no territory or region named {place}"
    proof members_survive(@file, place, members, excepted)
    if members.all(member => member.is_in(excepted)) {
      return "{place} is granted, but all of it is excepted"
    }
  }

  for name in outlets {
    if name != every_outlet and not @outlets.has(name) { return "there's no outlet named {name}" }
  }

  repeat_in(granted, excepted, outlets) else @idle_exception(granted, excepted)
}

fn Vocabulary.entries(self, subject: Str, entries: [ContractEntry]) -> List<Frozen<Entry>> {
  claim succeeds == slips.are_sound_contracts(@file, entries)
  claim if succeeds { are_copies(@file, entries, result) }

  entries.map(entry => {
    if @objection(entry.territories, entry.except, entry.outlets) is some(reason) {
      fail Mistake { message: "contract {entry.id} for {subject}: {reason}" }
    }

    Frozen.of(Entry {
      id: entry.id,
      party: entry.party,
      subject,
      places: entry.territories,
      exceptions: entry.except,
      outlets: if entry.outlets.has(every_outlet) { @outlets } else { entry.outlets },
      term: Span { first: entry.from.day_number(), last: entry.through.date.day_number() },
    })
  })
}

fn Vocabulary.ingredient(self, entry: IngredientEntry) -> Ingredient {
  claim succeeds == slips.is_sound_ingredient(@file, entry)
  claim if succeeds {
    result.id == entry.id and is_ingredient(@file, entry, result)
  }

  name = "{entry.kind.name} {entry.id}"
  Ingredient {
    id: entry.id,
    name,
    licenses: @entries(name, entry.licenses),
    exclusives: @entries(name, entry.exclusives),
  }
}

fn Vocabulary.program(self, entry: ProgramEntry, known: Map<Text, Frozen<Ingredient>>) -> Program {
  proved require are_ingredients(@file, known)
  proved require every source in @file.ingredients { known.has(source.id) }
  claim succeeds == slips.is_sound_program(@file, entry)
  claim if succeeds { is_program(@file, entry, result) }
  claim if succeeds {
    every ingredient in result.ingredients {
      known.get(ingredient.id) is some(same) and same == ingredient
    }
  }

  name = "program {entry.id}"
  refuse_repeats("{name}: the ingredient", entry.ingredients)
  ingredients = entry.ingredients.map(id => {
    known.get(id) else fail Mistake { message: "{name}: there's no ingredient named {id}" }
  })

  exclusives = @entries(name, entry.exclusives)
  Program { id: entry.id, title: entry.title, ingredients, exclusives }
}

// The catalog has all of the file's territories, outlets and programs, in order and as written.
pub spec fn is_reading(file: CatalogFile, loaded: Catalog) -> Bool {
  are_territories(file, loaded.territories)
    and loaded.outlets == file.outlets
    and loaded.programs.size == file.programs.size
    and every at, entry in file.programs { is_program(file, entry, loaded.programs[at]) }
}

pub fn from_file(file: CatalogFile) -> Catalog {
  claim succeeds == slips.is_sound(file)
  claim if succeeds { is_reading(file, result) }
  claim if succeeds { rights.agree_on_ids(result.programs) }

  refuse_repeats("the ingredient", file.ingredients.map(entry => entry.id))
  refuse_repeats("the program", file.programs.map(entry => entry.id))

  territories = read_territories(file)
  vocabulary = Vocabulary(file, territories)
  var ingredients = Map<Text, Frozen<Ingredient>>()
  for at, entry in file.ingredients {
    // The map is a true copy of the entries so far, which is what reading a program relies on.
    invariant are_ingredients(file, ingredients)

    // None of those was left out, or had a slip.
    invariant every done in file.ingredients[..at] {
      ingredients.has(done.id) and slips.is_sound_ingredient(file, done)
    }

    ingredients[entry.id] = Frozen.of(vocabulary.ingredient(entry))
  }

  programs = file.programs.map(entry => vocabulary.program(entry, ingredients))
  Catalog { territories, outlets: file.outlets, programs }
}

fn decode(source: [u8]) -> CatalogFile {
  catalog_file.decode(source) catch e { fail Mistake { message: "{e}" } }
}

pub fn read(source: [u8]) -> Catalog {
  claim if catalog_file.decode(source) returns file { succeeds == slips.is_sound(file) }
  claim if succeeds {
    catalog_file.decode(source) returns file and is_reading(file, result)
  }

  claim if succeeds { rights.agree_on_ids(result.programs) }

  from_file(decode(source))
}

// The catalog has all of the file's programs, and just the territories and outlets that are
// covered.
pub spec fn is_reading_for(file: CatalogFile, request: Scope, loaded: Catalog) -> Bool {
  are_covered_territories(file, request, loaded.territories)
    and (every outlet: Text {
      loaded.outlets.has(outlet)
        == (is_among(outlet, file.outlets)
          and (request.outlets.has("all") or is_among(outlet, request.outlets)))
    })
    and loaded.programs.size == file.programs.size
    and every at, entry in file.programs { is_program(file, entry, loaded.programs[at]) }
}

// Keeps just the territories and outlets that a request covers. It's refused for the same slips as
// a contract.
pub fn read_for(source: [u8], request: Scope) -> Catalog {
  claim if catalog_file.decode(source) returns file {
    succeeds
      == (slips.is_sound(file)
        and slips.is_sound_scope(file, request.territories, request.except, request.outlets))
  }

  claim if succeeds {
    catalog_file.decode(source) returns file and is_reading_for(file, request, result)
  }

  claim if succeeds { rights.agree_on_ids(result.programs) }

  file = decode(source)
  var loaded = from_file(file)
  vocabulary = Vocabulary(file, loaded.territories)
  if vocabulary.objection(request.territories, request.except, request.outlets) is some(reason) {
    fail Mistake { message: "the request: {reason}" }
  }

  proof covered_territories(file, request, loaded.territories)
  loaded.territories.retain(territory => {
    territory.is_in(request.territories) and not territory.is_in(request.except)
  })

  if not request.outlets.has(every_outlet) {
    loaded.outlets.retain(outlet => request.outlets.any(name => name == outlet))
  }

  loaded
}

pub fn Catalog.markets(self) -> List<Market> {
  claim every market: Market {
    result.has(market) == (@territories.has(market.territory) and @outlets.has(market.outlet))
  }

  @outlets.flat_map(outlet => @territories.map(territory => Market { territory, outlet }))
}

// Keeps the items that are named, in the catalog's order, or all of them if none is.
fn select<T>(edit items: List<T>, what: Str, wanted: [Text], name: fn(T) -> Text) {
  claim succeeds == every each in wanted {
    any item in old items { name(item) == each }
  }

  claim if succeeds {
    identical(items, (old items).filter(item => wanted.is_empty() or wanted.has(name(item))))
  }

  for each in wanted {
    if not items.any(item => name(item) == each) {
      fail Mistake { message: "there's no {what} named {each}" }
    }
  }

  if not wanted.is_empty() { items.retain(item => wanted.has(name(item))) }
}

// Just what's named is kept, in order. An empty list names everything.
pub spec fn is_narrowed(
  kept: Catalog,
  whole: Catalog,
  programs: [Text],
  territories: [Text],
  outlets: [Text],
) -> Bool {
  kept.programs == whole.programs.filter(program => programs.is_empty() or programs.has(program.id))
    and kept.territories == whole.territories.filter(
      territory => territories.is_empty() or territories.has(territory.code)
    )
    and kept.outlets == whole.outlets.filter(outlet => outlets.is_empty() or outlets.has(outlet))
}

// Narrows what's reported on. Contracts still apply as they did.
pub fn Catalog.narrow(edit self, programs: [Text], territories: [Text], outlets: [Text]) {
  claim succeeds
    == ((every id in programs {
      any program in old @programs { program.id == id }
    })
      and (every code in territories {
        any territory in old @territories { territory.code == code }
      })
      and every outlet in outlets { (old @outlets).has(outlet) })
  claim if succeeds { is_narrowed(self, old self, programs, territories, outlets) }

  select(edit @programs, "program", programs, program => program.id)
  select(edit @territories, "territory", territories, territory => territory.code)
  select(edit @outlets, "outlet", outlets, outlet => outlet)
}
