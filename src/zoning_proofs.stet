// The terms and the lemmas that zones and excerpts are proved with.
part of zoning

// Each entry's twin has the same outlets and dates.
spec fn are_twins(entries: [Contract], twins: [Size]) -> Bool {
  twins.size == entries.size and every at, twin in twins {
    twin <= at
      and entries[twin].outlets == entries[at].outlets
      and entries[twin].term == entries[at].term
  }
}

// These are the twins of just the entries that are for the territory.
spec fn are_granted(
  granted: [Size],
  entries: [Contract],
  twins: [Size],
  territory: Territory,
) -> Bool {
  entries.size <= twins.size and every twin: Size {
    granted.has(twin) == any at, entry in entries { twins[at] == twin and entry.is_for(territory) }
  }
}

spec fn are_alike(entries: [Contract], here: Territory, there: Territory) -> Bool {
  every outlet: Text {
    every day: DayNumber {
      any_in_force(entries, Market { territory: here, outlet }, day)
        == any_in_force(entries, Market { territory: there, outlet }, day)
    }
  }
}

proof fn same_twins_are_alike(
  granted: [Size],
  entries: [Contract],
  twins: [Size],
  here: Territory,
  there: Territory,
) {
  require are_twins(entries, twins)

  claim if are_granted(granted, entries, twins, here)
      and are_granted(granted, entries, twins, there) {
    are_alike(entries, here, there)
  }
}

// Territories that `coarse` keeps apart are still apart in `fine`.
spec fn refines(fine: [Size], coarse: [Size]) -> Bool {
  fine.size == coarse.size and every a in 0..fine.size {
    every b in 0..fine.size {
      if fine[a] == fine[b] { coarse[a] == coarse[b] }
    }
  }
}

// The entries are in force on the same days throughout each zone.
spec fn respects(division: [Size], entries: [Contract], territories: [Territory]) -> Bool {
  division.size == territories.size and every a, here in territories {
    every b, there in territories {
      if division[a] == division[b] { are_alike(entries, here, there) }
    }
  }
}

spec fn suits(division: [Size], ingredient: Ingredient, territories: [Territory]) -> Bool {
  respects(division, ingredient.licenses, territories)
    and respects(division, ingredient.exclusives, territories)
}

pub spec fn has_same_days(program: Program, here: Territory, there: Territory) -> Bool {
  every outlet: Text {
    every day: DayNumber {
      is_cleared(program, Market { territory: here, outlet }, day)
        == is_cleared(program, Market { territory: there, outlet }, day)
    }
  }
}

// The two have the same entries for the territory.
pub spec fn is_excerpt(kept: Ingredient, whole: Ingredient, territory: Territory) -> Bool {
  every entry: Contract {
    if entry.is_for(territory) {
      kept.licenses.has(entry) == whole.licenses.has(entry)
        and kept.exclusives.has(entry) == whole.exclusives.has(entry)
    }
  }
}

pub spec fn are_excerpts(
  kept: [Frozen<Ingredient>],
  whole: [Frozen<Ingredient>],
  territory: Territory,
) -> Bool {
  kept.size == whole.size
    and every at, each in kept { is_excerpt(each.value, whole[at].value, territory) }
}

pub spec fn is_local(local: Program, program: Program, territory: Territory) -> Bool {
  local.exclusives == program.exclusives
    and are_excerpts(local.ingredients, program.ingredients, territory)
}

// Leaving out other territories' entries neither gains nor loses a day.
pub proof fn excerpts_change_no_day(local: Program, program: Program, market: Market) {
  require is_local(local, program, market.territory)

  claim every day: DayNumber {
    is_cleared(local, market, day) == is_cleared(program, market, day)
  }
}

spec fn is_survey(found: Survey, ingredient: Ingredient, territories: [Territory]) -> Bool {
  suits(found.division, ingredient, territories)
    and every territory, kept in found.excerpts { is_excerpt(kept.value, ingredient, territory) }
}
