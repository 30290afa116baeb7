// The terms and the lemmas that zones are proved with.
part of zoning

// Each entry's twin has the same outlets and dates.
spec fn are_twins(entries: [Contract], twins: [Size]) -> Bool {
  twins.size == entries.size and every at, twin in twins {
    twin <= at
      and entries[twin].outlets == entries[at].outlets
      and entries[twin].term == entries[at].term
  }
}

// These are the twins of just the entries that are for the territory.
spec fn are_granted(
  granted: [Size],
  entries: [Contract],
  twins: [Size],
  territory: Territory,
) -> Bool {
  entries.size <= twins.size and every twin: Size {
    granted.has(twin) == any at, entry in entries { twins[at] == twin and entry.is_for(territory) }
  }
}

spec fn are_alike(entries: [Contract], here: Territory, there: Territory) -> Bool {
  every outlet: Text {
    every day: DayNumber {
      any_in_force(entries, Market { territory: here, outlet }, day)
        == any_in_force(entries, Market { territory: there, outlet }, day)
    }
  }
}

proof fn same_twins_are_alike(
  granted: [Size],
  entries: [Contract],
  twins: [Size],
  here: Territory,
  there: Territory,
) {
  require are_twins(entries, twins)

  claim if are_granted(granted, entries, twins, here)
      and are_granted(granted, entries, twins, there) {
    are_alike(entries, here, there)
  }
}

// Territories that `coarse` keeps apart are still apart in `fine`.
spec fn refines(fine: [Size], coarse: [Size]) -> Bool {
  fine.size == coarse.size and every a in 0..fine.size {
    every b in 0..fine.size {
      if fine[a] == fine[b] { coarse[a] == coarse[b] }
    }
  }
}

// The entries are in force on the same days throughout each zone.
spec fn respects(division: [Size], entries: [Contract], territories: [Territory]) -> Bool {
  division.size == territories.size and every a, here in territories {
    every b, there in territories {
      if division[a] == division[b] { are_alike(entries, here, there) }
    }
  }
}

spec fn suits(division: [Size], ingredient: Ingredient, territories: [Territory]) -> Bool {
  respects(division, ingredient.licenses, territories)
    and respects(division, ingredient.exclusives, territories)
}

pub spec fn has_same_days(program: Program, here: Territory, there: Territory) -> Bool {
  every outlet: Text {
    every day: DayNumber {
      is_cleared(program, Market { territory: here, outlet }, day)
        == is_cleared(program, Market { territory: there, outlet }, day)
    }
  }
}
