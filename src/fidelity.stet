// Ties the windows to the contracts as they were written.
import time { DayNumber }
import ./as_written {
  Occasion, allows, any_applies, applies, are_copies, is_copy, is_program, is_territory,
}
import ./catalog { Catalog }
import ./catalog_file { CatalogFile, ContractEntry, ProgramEntry }
import ./rights { Entry, Market, Program, any_in_force, in_force, is_cleared }
import ./slips
import ./spans { has_day }

spec fn is_market(file: CatalogFile, market: Market) -> Bool {
  is_territory(file, market.territory) and as_written.is_among(market.outlet, file.outlets)
}

spec fn occasion(market: Market, day: DayNumber) -> Occasion {
  Occasion { code: market.territory.code, outlet: market.outlet, day }
}

proof fn copy_applies(
  file: CatalogFile,
  entry: ContractEntry,
  kept: Frozen<Entry>,
  market: Market,
  day: DayNumber,
) {
  require is_market(file, market), is_copy(file, entry, kept)

  claim in_force(kept, market, day) == applies(file, entry, occasion(market, day))
}

proof fn copies_apply(
  file: CatalogFile,
  entries: [ContractEntry],
  kept: [Frozen<Entry>],
  market: Market,
  day: DayNumber,
) {
  require is_market(file, market), are_copies(file, entries, kept)

  claim any_in_force(kept, market, day) == any_applies(file, entries, occasion(market, day))

  prove every at, entry in entries {
    in_force(kept[at], market, day) == applies(file, entry, occasion(market, day))
  } by {
    copy_applies(file, entry, kept[at], market, day)
  }
}

pub proof fn clearance_follows_the_file(
  file: CatalogFile,
  entry: ProgramEntry,
  program: Program,
  market: Market,
  day: DayNumber,
) {
  require slips.has_no_repeats(file.ingredients.map(source => source.id))
  require is_market(file, market), is_program(file, entry, program)

  claim is_cleared(program, market, day) == allows(file, entry, occasion(market, day))

  copies_apply(file, entry.exclusives, program.exclusives, market, day)

  // An id leads to just one entry, so `allows` looks at the one that was read.
  prove every a in file.ingredients {
    every b in file.ingredients {
      if a.id == b.id { a == b }
    }
  }
}

// For any file that's accepted, each program's windows in each market are just the days that the
// file allows.
pub proof fn windows_follow_the_file(
  file: CatalogFile,
  at: Size,
  territory: Size,
  outlet: Text,
  day: DayNumber,
) {
  require at < file.programs.size,
    territory < file.territories.size,
    as_written.is_among(outlet, file.outlets)

  claim if catalog.from_file(file) returns loaded {
    market = Market { territory: loaded.territories[territory], outlet }
    asked = Occasion { code: file.territories[territory], outlet, day }
    has_day(loaded.programs[at].windows(market), day) == allows(file, file.programs[at], asked)
  }

  if catalog.from_file(file) returns loaded {
    market = Market { territory: loaded.territories[territory], outlet }
    clearance_follows_the_file(file, file.programs[at], loaded.programs[at], market, day)
  }
}

// The file has no slip, and all that's in the catalog is from it, though some may be left out.
pub spec fn is_drawn_from(file: CatalogFile, loaded: Catalog) -> Bool {
  slips.is_sound(file)
    and (every territory in loaded.territories { is_territory(file, territory) })
    and (every outlet in loaded.outlets { as_written.is_among(outlet, file.outlets) })
    and every program in loaded.programs {
      any entry in file.programs { is_program(file, entry, program) }
    }
}

// The exit code is 0 if the file allows the program on this occasion, and 1 if it doesn't.
pub spec fn is_verdict(file: CatalogFile, id: Str, occasion: Occasion, exit_code: u8) -> Bool {
  any entry in file.programs {
    entry.id == id and exit_code == if allows(file, entry, occasion) { 0 } else { 1 }
  }
}

pub proof fn verdict_follows_the_file(
  file: CatalogFile,
  loaded: Catalog,
  program: Program,
  market: Market,
  day: DayNumber,
) {
  require is_drawn_from(file, loaded), loaded.programs.has(program)
  require loaded.territories.has(market.territory), loaded.outlets.has(market.outlet)

  claim is_verdict(
    file,
    program.id,
    occasion(market, day),
    if is_cleared(program, market, day) { 0 } else { 1 },
  )

  prove every entry in file.programs {
    if is_program(file, entry, program) {
      is_cleared(program, market, day) == allows(file, entry, occasion(market, day))
    }
  } by {
    clearance_follows_the_file(file, entry, program, market, day)
  }
}
